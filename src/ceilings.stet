// Chances that no set in a branch can exceed. One sweep can so rule out the whole branch.
//
// A rough ceiling merges the ends of all the branch's options into one place, so it's quick to
// find. A tight one digs them all. That gives a lower chance, which rules out more, but may take
// far longer.
part proofs/ceilings

import ./campus { Campus }
import ./chance { Chance, exceeds }
import ./connectivity { is_connection_chance }
import ./dead_ends
import ./merging
import ./ordering
import ./reliability
import ./sweep
import ./trench_sets { Branch, Offer, TrenchSet }

// A branch's sets are counted only this far, to see whether a tight ceiling would pay.
const max_counted_sets = 4096

// A tight ceiling may take this much more effort than one set does, which keeps its memory modest.
const max_extra_effort = 1e8

// A tight ceiling, and its branch with the options in the order that suits it.
pub data Tight { ceiling: Chance, branch: Branch }

// `site` has a branch's fullest set dug. `hubs` are its dead ends, and `merged` is left without
// them.
data Fullest { set: TrenchSet, site: Campus, hubs: List<Size>, merged: Campus }

// The campus with this set dug has no higher a chance than the ceiling.
pub spec fn is_within(ceiling: Chance, campus: Campus, offer: Offer, set: TrenchSet) -> Bool {
  every dug: Campus, chance: Chance {
    if offer.is_dug_as(dug, campus, set) and is_connection_chance(dug, chance) {
      not exceeds(chance, ceiling)
    }
  }
}

// It bounds every set in the branch. That's all it takes to rule the branch out.
pub spec fn bounds(ceiling: Chance, campus: Campus, offer: Offer, branch: Branch) -> Bool {
  every set: TrenchSet {
    if branch.holds(set) { is_within(ceiling, campus, offer, set) }
  }
}

// It bounds every set that's made from the branch's base and options, even one that lacks some of
// the base. This says more than `bounds`, and doesn't depend on which trenches are in the base and
// which are options. So it stays true when an option is dug, which lets the search hand a tight
// ceiling down.
pub spec fn bounds_subsets(ceiling: Chance, campus: Campus, offer: Offer, branch: Branch) -> Bool {
  every set: TrenchSet {
    if (every trench in 0..set.is_dug.size {
      if set.has(trench) { branch.base.has(trench) or branch.options.has(trench) }
    }) {
      is_within(ceiling, campus, offer, set)
    }
  }
}

pub spec fn is_reordering(a: Branch, b: Branch) -> Bool {
  a.base == b.base and is_permutation(a.options, b.options)
}

// The chance if the ends of all the options were one place. It takes about as long as trying one
// set, however many options there are. Returns none if it would be certainty.
pub fn rough(campus: Campus, offer: Offer, branch: Branch) -> Chance? {
  claim if result is some(ceiling) { bounds(ceiling, campus, offer, branch) }

  options = branch.options.map(trench => offer.trenches[trench])
  ends = options.map(trench => trench.duct.from) + options.map(trench => trench.duct.to)
  base = offer.dig(campus, branch.base)
  hubs = merging.one_hub(base, ends)
  ceiling = try merged_chance(base, hubs)
  proof covered_sets_are_bounded(campus, offer, branch.base, base, hubs, ceiling)
  ceiling
}

// A connection chance that the campus can't exceed, whichever ducts are added inside the groups.
// Returns none if one group has every kept place, since the ceiling would then be certainty.
fn merged_chance(campus: Campus, hubs: [Size]) -> Chance? {
  claim if result is some(limit) { merging.is_ceiling(limit, campus, hubs) }

  merged = merging.merge(campus, hubs)
  if merged.kept_count() < 2 { return none }

  // In the campus's own order, each group adds at most one boundary point. An order that's chosen
  // for the merged campus can be far wider, since a hub makes distant places neighbors.
  remaining = List
    .filled_by(campus.ducts.size, duct => Size(duct))
    .filter(duct => not merging.vanishes(campus.ducts[duct], hubs))
  order = ordering.choose(campus).ducts.filter_map(duct => Size(try remaining.find(duct)))
  reliability.connection_chance(sweep.build(merged, order))
}

// The chance with every option dug. That sweep can be far wider than any allowed set's, so this
// returns none if it would take longer than trying them all, or too much memory.
pub fn tight(campus: Campus, offer: Offer, branch: Branch) -> Tight? {
  proved require offer.is_sound(branch)
  claim if result is some(found) { bounds_subsets(found.ceiling, campus, offer, branch) }
  claim if result is some(found) { is_reordering(found.branch, branch) }

  // Each option that's left out may need a new ceiling, so one is worth only its share of the sets.
  survey = offer.survey_of([branch], max_counted_sets)
  share = F64(survey.count) / F64(branch.options.size)
  if share < 2.0 { return none }

  fullest = dig_fullest(campus, offer, branch)
  effort = ordering.estimated_effort(fullest.merged)
  set_effort = ordering.estimated_effort(offer.dig(campus, survey.largest))
  if effort > min(share * set_effort, set_effort + max_extra_effort) { return none }

  ceiling = reliability.connection_chance(sweep.diagram_of(fullest.merged))
  proof covered_sets_are_bounded(campus, offer, fullest.set, fullest.site, fullest.hubs, ceiling)
  Tight { ceiling, branch: reordered(offer, branch, fullest.hubs) }
}

// Roughly the effort of the branch's tight ceiling.
pub fn tight_effort(campus: Campus, offer: Offer, branch: Branch) -> F64 {
  ordering.estimated_effort(dig_fullest(campus, offer, branch).merged)
}

fn dig_fullest(campus: Campus, offer: Offer, branch: Branch) -> Fullest {
  set = branch.fullest()
  site = offer.dig(campus, set)
  hubs = dead_ends.hubs(site)
  merged = merging.merge(site, hubs)
  Fullest { set, site, hubs, merged }
}

// Orders the options to suit a tight ceiling. That ignores the either lines and the costs, so
// rivals and dear trenches are decided first. Those in dead ends go last, to be ruled out together.
fn reordered(offer: Offer, branch: Branch, hubs: [Size]) -> Branch {
  claim is_reordering(result, branch)

  options = branch.options.sorted_by(option => {
    trench = offer.trenches[option]
    has_no_rival = not offer.rivals.any(line => line.has(option))
    (merging.vanishes(trench.duct, hubs), has_no_rival, -trench.cost.units)
  })

  Branch { ..branch, options }
}
