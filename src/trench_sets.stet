// The sets of trenches that the budget and the either lines allow. There may be far too many to
// list, so they're handled in branches, which are split only as far as is needed.
import ./campus { Campus, Euros, Trench }

// `rivals` has the positions in `trenches` that each either line names.
pub data Offer { trenches: List<Trench>, rivals: List<Set<Size>>, budget: Euros }

// `is_dug` has an entry for each trench, in the map's order.
pub data TrenchSet { is_dug: List<Bool>, cost: Euros }

// The allowed sets that add one or more of `options` to `base`. Any one of them alone may be added.
pub data Branch { base: TrenchSet, options: List<Size> } where options.size > 0

// `first` is a branch's base with its first option, and `rest` holds its other sets.
pub data Split { first: TrenchSet, rest: List<Branch> }

// `count` leaves out the empty set. Of the sets with the most trenches, `largest` is the earliest.
pub data Survey { count: Int, largest: TrenchSet }

pub fn TrenchSet.size(self) -> Size { @is_dug.count(is_dug => is_dug) }

pub fn Offer.empty_set(self) -> TrenchSet {
  TrenchSet { is_dug: List.filled(@trenches.size, false), cost: Euros.units(0) }
}

pub fn Offer.positions(self) -> List<Size> {
  List.filled_by(@trenches.size, trench => Size(trench))
}

// The set's trenches, in the map's order.
pub fn Offer.trenches_in(self, set: TrenchSet) -> List<Trench> {
  @positions().filter(trench => set.is_dug[trench]).map(trench => @trenches[trench])
}

pub fn Offer.dig(self, campus: Campus, set: TrenchSet) -> Campus {
  Campus {
    places: campus.places,
    ducts: campus.ducts + @trenches_in(set).map(trench => trench.duct),
  }
}

// These hold every allowed set but the empty one. The trenches will be decided in this order.
pub fn Offer.branches(self, order: [Size]) -> List<Branch> {
  branch_if_any(@empty_set(), order.filter(trench => @trenches[trench].cost <= @budget))
}

pub fn Offer.split(self, branch: Branch) -> Split {
  (added, later) = (branch.options[0], branch.options[1..])
  var first = branch.base
  first.is_dug[added] = true
  first.cost += @trenches[added].cost

  // Comparing with what's left can't overflow, as adding two costs could.
  left = @budget - first.cost
  lines = @rivals.filter(line => line.has(added))
  fitting = later.filter(trench => {
    @trenches[trench].cost <= left and not lines.any(line => line.has(trench))
  })

  Split { first, rest: branch_if_any(branch.base, later) + branch_if_any(first, fitting) }
}

// Counts the allowed sets, but stops at `limit` of them.
pub fn Offer.survey(self, limit: Int) -> Survey {
  var count = 0, largest = @empty_set(), pending = @branches(@positions())
  while count < limit and pending.pop() is some(branch) {
    split = @split(branch)
    count += 1
    if split.first.size() > largest.size() { largest = split.first }
    pending.extend(split.rest)
  }

  Survey { count, largest }
}

fn branch_if_any(base: TrenchSet, options: [Size]) -> List<Branch> {
  if options.is_empty() { [] } else { [Branch { base, options }] }
}
