// The sets of trenches that the budget and the either lines allow. There may be far too many to
// list, so they're handled in branches, which are split only as far as is needed.
part proofs/trench_sets

import ./campus { Campus, Duct, Euros, Trench }

// `rivals` has the positions in `trenches` that each either line names.
pub data Offer { trenches: List<Trench>, rivals: List<Set<Size>>, budget: Euros }
  where budget.units >= 0

// `is_dug` has an entry for each trench, in the map's order.
pub data TrenchSet { is_dug: List<Bool>, cost: Euros }

// The allowed sets that add one or more of `options` to `base`. Any one of them alone may be added.
pub data Branch { base: TrenchSet, options: List<Size> } where options.size > 0

// `first` is a branch's base with its first option, and `rest` holds its other sets.
pub data Split { first: TrenchSet, rest: List<Branch> }

// `count` leaves out the empty set. Of the sets with the most trenches, `largest` is the earliest.
pub data Survey { count: Int, largest: TrenchSet }

pub spec fn TrenchSet.has(self, trench: Int) -> Bool { @is_dug.get(trench) == true }

// The set's cost is the total of its trenches' and is within the budget, and no either line names
// two of them.
pub spec fn Offer.allows(self, set: TrenchSet) -> Bool {
  set.is_dug.size == @trenches.size
    and set.cost.units == range_list(0, @trenches.size).sum(trench => @paid_for(set, trench))
    and set.cost <= @budget
    and every a in 0..@trenches.size {
      every b in 0..@trenches.size {
        if a != b and set.has(a) and set.has(b) { not @are_rivals(a, b) }
      }
    }
}

pub spec fn Offer.paid_for(self, set: TrenchSet, trench: Int) -> Int {
  if set.has(trench) and @trenches.get(trench) is some(found) { found.cost.units } else { 0 }
}

pub spec fn Offer.are_rivals(self, a: Size, b: Size) -> Bool {
  any line in @rivals { line.has(a) and line.has(b) }
}

// `dug` has the campus's places and ducts, and then the ducts of just this set's trenches.
pub spec fn Offer.is_dug_as(self, dug: Campus, campus: Campus, set: TrenchSet) -> Bool {
  dug.places == campus.places and dug.ducts == campus.ducts + @ducts_among(set, @trenches.size)
}

// The ducts of those of the first `count` trenches that the set has.
pub spec fn Offer.ducts_among(self, set: TrenchSet, count: Int) -> [Duct] {
  decreases count

  last = @trenches.get(count - 1) else return []
  @ducts_among(set, count - 1) + if set.has(count - 1) { [last.duct] } else { [] }
}

// The set has all of the base, one or more of the options, and nothing else.
pub spec fn Branch.holds(self, set: TrenchSet) -> Bool {
  (any trench in @options { set.has(trench) }) and every trench in 0..set.is_dug.size {
    set.has(trench) == @base.has(trench) or (set.has(trench) and @options.has(trench))
  }
}

// The base is allowed, and would be with any one of the options. None of those is repeated.
pub spec fn Offer.is_sound(self, branch: Branch) -> Bool {
  @allows(branch.base)
    and (every trench in branch.options { @can_add(branch.base, trench) })
    and are_distinct(branch.options)
}

pub spec fn Offer.can_add(self, set: TrenchSet, trench: Size) -> Bool {
  trench < @trenches.size
    and not set.has(trench)
    and set.cost.units + @trenches[trench].cost.units <= @budget.units
    and every other in 0..@trenches.size {
      if set.has(other) { not @are_rivals(trench, other) }
    }
}

pub spec fn Offer.is_each_trench_once(self, order: [Size]) -> Bool {
  are_distinct(order)
    and (every trench in order { trench < @trenches.size })
    and every trench in 0..@trenches.size { order.has(trench) }
}

pub spec fn are_distinct(trenches: [Size]) -> Bool {
  every trench in trenches { trenches.count_of(trench) == 1 }
}

pub fn TrenchSet.size(self) -> Size { @is_dug.count(is_dug => is_dug) }

// The base with every option dug, as if they were free. It needn't be allowed.
pub fn Branch.fullest(self) -> TrenchSet {
  claim every trench: Size {
    result.has(trench) == (@base.has(trench) or @options.has(trench))
  }

  var set = @base
  for trench in @options { set.is_dug[trench] = true }
  set
}

pub fn Offer.empty_set(self) -> TrenchSet {
  claim @allows(result) and result.cost.units == 0 and not result.is_dug.has(true)

  TrenchSet { is_dug: List.filled(@trenches.size, false), cost: Euros.units(0) }
}

pub fn Offer.positions(self) -> List<Size> {
  claim @is_each_trench_once(result)

  List.filled_by(@trenches.size, trench => Size(trench))
}

// The set's trenches, in the map's order.
pub fn Offer.trenches_in(self, set: TrenchSet) -> List<Trench> {
  claim result.map(trench => trench.duct) == @ducts_among(set, @trenches.size)

  var chosen = List<Trench>()
  for at, trench in @trenches {
    if set.is_dug[at] { chosen.push(trench) }
  }

  chosen
}

pub fn Offer.dig(self, campus: Campus, set: TrenchSet) -> Campus {
  claim @is_dug_as(result, campus, set)

  Campus {
    places: campus.places,
    ducts: campus.ducts + @trenches_in(set).map(trench => trench.duct),
  }
}

// These hold every allowed set but the empty one. The trenches will be decided in this order.
pub fn Offer.branches(self, order: [Size]) -> List<Branch> {
  proved require @is_each_trench_once(order)
  claim every branch in result { @is_sound(branch) }
  claim every set: TrenchSet {
    if @allows(set) and set.is_dug.has(true) {
      any branch in result { branch.holds(set) }
    }
  }

  proof each_costs_at_most_its_set(self)
  branch_if_any(@empty_set(), order.filter(trench => @trenches[trench].cost <= @budget))
}

// The cost of the branch's cheapest set.
pub fn Offer.least_cost(self, branch: Branch) -> Euros {
  claim every set: TrenchSet {
    if @is_sound(branch) and @allows(set) and branch.holds(set) { result <= set.cost }
  } by {
    pays_for_an_option(self, branch, set)
  }

  cheapest =
    branch.options.map(trench => @trenches[trench].cost).min() else panic("a branch has options")
  branch.base.cost + cheapest
}

pub fn Offer.split(self, branch: Branch) -> Split {
  proved require @is_sound(branch)
  claim @allows(result.first) and every other in result.rest { @is_sound(other) }
  claim every set: TrenchSet {
    if @allows(set) and branch.holds(set) {
      set == result.first or any other in result.rest { other.holds(set) }
    }
  }

  (added, later) = (branch.options[0], branch.options[1..])
  var first = branch.base
  first.is_dug[added] = true
  first.cost += @trenches[added].cost

  // Comparing with what's left can't overflow, as adding two costs could.
  left = @budget - first.cost
  lines = @rivals.filter(line => line.has(added))
  fitting = later.filter(trench => {
    @trenches[trench].cost <= left and not lines.any(line => line.has(trench))
  })

  proof {
    adding_is_allowed(self, branch.base, added, first)
    split_loses_nothing(self, branch, first, fitting)
    prove are_distinct(later) and not later.has(added)
    prove are_distinct(fitting)
    prove every trench in later { @can_add(branch.base, trench) }
  }

  Split { first, rest: branch_if_any(branch.base, later) + branch_if_any(first, fitting) }
}

// Counts the allowed sets, but stops at `limit` of them.
pub fn Offer.survey(self, limit: Int) -> Survey { @survey_of(@branches(@positions()), limit) }

// The same for the sets of just these branches.
pub fn Offer.survey_of(self, take pending: List<Branch>, limit: Int) -> Survey {
  proved require every branch in pending { @is_sound(branch) }

  var count = 0, largest = @empty_set()
  while count < limit and pending.pop() is some(branch) {
    invariant every other in pending { @is_sound(other) }

    split = @split(branch)
    count += 1
    if split.first.size() > largest.size() { largest = split.first }
    pending.extend(split.rest)
  }

  Survey { count, largest }
}

fn branch_if_any(base: TrenchSet, options: [Size]) -> List<Branch> {
  if options.is_empty() { [] } else { [Branch { base, options }] }
}
