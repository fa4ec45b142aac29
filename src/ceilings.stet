// Chances that no set in a branch can exceed. One sweep can so rule out the whole branch.
part proofs/ceilings

import ./campus { Campus }
import ./chance { Chance, exceeds }
import ./connectivity { is_connection_chance }
import ./dead_ends
import ./merging
import ./ordering
import ./reliability
import ./sweep
import ./trench_sets { Branch, Offer, TrenchSet }

// A branch's sets are counted only this far, to see whether a tight ceiling would pay.
const max_counted_sets = 4096

// A tight ceiling may take this much more effort than one set does, which keeps its memory modest.
const max_extra_effort = 1e8

// The campus with this set dug has no higher a chance than the ceiling.
pub spec fn is_within(ceiling: Chance, campus: Campus, offer: Offer, set: TrenchSet) -> Bool {
  every dug: Campus, chance: Chance {
    if offer.is_dug_as(dug, campus, set) and is_connection_chance(dug, chance) {
      not exceeds(chance, ceiling)
    }
  }
}

pub spec fn bounds(ceiling: Chance, campus: Campus, offer: Offer, branch: Branch) -> Bool {
  every set: TrenchSet {
    if branch.holds(set) { is_within(ceiling, campus, offer, set) }
  }
}

// It bounds every set that's made from the branch's base and options.
pub spec fn bounds_subsets(ceiling: Chance, campus: Campus, offer: Offer, branch: Branch) -> Bool {
  every set: TrenchSet {
    if (every trench in 0..set.is_dug.size {
      if set.has(trench) { branch.base.has(trench) or branch.options.has(trench) }
    }) {
      is_within(ceiling, campus, offer, set)
    }
  }
}

// The chance if the ends of all the options were one place. It takes about as long as trying one
// set, however many options there are. Returns none if it would be certainty.
pub fn rough(campus: Campus, offer: Offer, branch: Branch) -> Chance? {
  claim if result is some(ceiling) { bounds(ceiling, campus, offer, branch) }

  options = branch.options.map(trench => offer.trenches[trench])
  ends = options.map(trench => trench.duct.from) + options.map(trench => trench.duct.to)
  base = offer.dig(campus, branch.base)
  hubs = merging.one_hub(base, ends)
  ceiling = try merging.ceiling(base, hubs)
  proof covered_sets_are_bounded(campus, offer, branch.base, base, hubs, ceiling)
  ceiling
}

// The chance with every option dug. That sweep can be far wider than any allowed set's, so this
// returns none if it would take longer than trying them all, or too much memory.
pub fn tight(campus: Campus, offer: Offer, branch: Branch) -> Chance? {
  proved require offer.is_sound(branch)
  claim if result is some(ceiling) { bounds_subsets(ceiling, campus, offer, branch) }

  // Each option that's left out may need a new ceiling, so one is worth only its share of the sets.
  survey = offer.survey_of([branch], max_counted_sets)
  share = F64(survey.count) / F64(branch.options.size)
  if share < 2.0 { return none }

  fullest = branch.fullest()
  site = offer.dig(campus, fullest)
  hubs = dead_ends.hubs(site)
  merged = merging.merge(site, hubs)
  effort = ordering.estimated_effort(merged)
  set_effort = ordering.estimated_effort(offer.dig(campus, survey.largest))
  if effort > min(share * set_effort, set_effort + max_extra_effort) { return none }

  ceiling = reliability.connection_chance(sweep.diagram_of(merged))
  proof covered_sets_are_bounded(campus, offer, fullest, site, hubs, ceiling)
  ceiling
}

// Roughly the effort of the branch's tight ceiling.
pub fn tight_effort(campus: Campus, offer: Offer, branch: Branch) -> F64 {
  site = offer.dig(campus, branch.fullest())
  ordering.estimated_effort(merging.merge(site, dead_ends.hubs(site)))
}

// Orders the options to suit a tight ceiling. That ignores the either lines and the costs, so
// rivals and dear trenches are decided first. Those in dead ends go last, to be ruled out together.
pub fn reordered(campus: Campus, offer: Offer, branch: Branch) -> Branch {
  claim result.base == branch.base and is_permutation(result.options, branch.options)

  hubs = dead_ends.hubs(offer.dig(campus, branch.fullest()))
  options = branch.options.sorted_by(option => {
    trench = offer.trenches[option]
    has_no_rival = not offer.rivals.any(line => line.has(option))
    (merging.vanishes(trench.duct, hubs), has_no_rival, -trench.cost.units)
  })

  Branch { ..branch, options }
}
