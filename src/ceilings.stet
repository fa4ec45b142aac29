// Chances that no set in a branch can exceed. One sweep can so rule out the whole branch.
part proofs/ceilings

import ./campus { Campus }
import ./chance { Chance, exceeds }
import ./connectivity { is_connection_chance }
import ./merging
import ./trench_sets { Branch, Offer, TrenchSet }

// The campus with this set dug has no higher a chance than the ceiling.
pub spec fn is_within(ceiling: Chance, campus: Campus, offer: Offer, set: TrenchSet) -> Bool {
  every dug: Campus, chance: Chance {
    if offer.is_dug_as(dug, campus, set) and is_connection_chance(dug, chance) {
      not exceeds(chance, ceiling)
    }
  }
}

pub spec fn bounds(ceiling: Chance, campus: Campus, offer: Offer, branch: Branch) -> Bool {
  every set: TrenchSet {
    if branch.holds(set) { is_within(ceiling, campus, offer, set) }
  }
}

// The chance if the ends of all the options were one place. It takes about as long as trying one
// set, however many options there are. Returns none if it would be certainty.
pub fn rough(campus: Campus, offer: Offer, branch: Branch) -> Chance? {
  claim if result is some(ceiling) { bounds(ceiling, campus, offer, branch) }

  options = branch.options.map(trench => offer.trenches[trench])
  ends = options.map(trench => trench.duct.from) + options.map(trench => trench.duct.to)
  base = offer.dig(campus, branch.base)
  hubs = merging.one_hub(base, ends)
  ceiling = try merging.ceiling(base, hubs)
  proof covered_sets_are_bounded(campus, offer, branch.base, base, hubs, ceiling)
  ceiling
}
