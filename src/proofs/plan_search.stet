// Why the search loses no set that's the plan at some budget.
part of plan_search

spec fn is_held(buy: Buy, leads: [Lead]) -> Bool {
  any lead in leads { lead.branch.holds(buy.set) }
}

spec fn is_found(buy: Buy, found: Finding?) -> Bool {
  found is some(finding) and (is_matched_by(buy, finding.buy) or is_held(buy, finding.rest))
}

spec fn loses_nothing(
  campus: Campus,
  offer: Offer,
  buys: [Buy],
  pending: [Lead],
  findings: [Finding?],
) -> Bool {
  every buy: Buy {
    if is_possible(campus, offer, buy) {
      is_matched(buy, buys)
        or is_held(buy, pending)
        or any found in findings { is_found(buy, found) }
    }
  }
}

spec fn is_sound_lead(campus: Campus, offer: Offer, lead: Lead) -> Bool {
  offer.is_sound(lead.branch)
    and if lead.tight_ceiling is some(ceiling) {
      ceilings.bounds_subsets(ceiling, campus, offer, lead.branch)
    } else {
      true
    }
}

spec fn is_sound_finding(campus: Campus, offer: Offer, found: Finding?) -> Bool {
  finding = found else return true
  is_possible(campus, offer, finding.buy)
    and every lead in finding.rest { is_sound_lead(campus, offer, lead) }
}

spec fn accounts_for(
  campus: Campus,
  offer: Offer,
  buys: [Buy],
  branch: Branch,
  found: Finding?,
) -> Bool {
  is_sound_finding(campus, offer, found) and every buy: Buy {
    if is_possible(campus, offer, buy) and branch.holds(buy.set) {
      is_matched(buy, buys) or is_found(buy, found)
    }
  }
}

proof fn set_has_one_chance(campus: Campus, offer: Offer, buy: Buy) {
  require is_possible(campus, offer, buy)
  claim every other: Buy {
    if is_possible(campus, offer, other) and other.set == buy.set { is_matched_by(other, buy) }
  }
}

proof fn cost_is_not_negative(campus: Campus, offer: Offer, buy: Buy) {
  require is_possible(campus, offer, buy)
  claim buy.set.cost.units >= 0
}

proof fn empty_set_adds_nothing(offer: Offer, set: TrenchSet, count: Int) {
  require not set.is_dug.has(true)
  decreases count
  claim offer.ducts_among(set, count).size == 0

  if count > 0 { empty_set_adds_nothing(offer, set, count - 1) }
}

proof fn search_begins(campus: Campus, offer: Offer, buys: [Buy], pending: [Lead]) {
  require buys.size == 1, is_connection_chance(campus, buys[0].connection)
  require offer.allows(buys[0].set), not buys[0].set.is_dug.has(true), buys[0].set.cost.units == 0
  require every set: TrenchSet {
    if offer.allows(set) and set.is_dug.has(true) {
      any lead in pending { lead.branch.holds(set) }
    }
  }

  claim is_ladder(campus, offer, buys) and loses_nothing(campus, offer, buys, pending, [])

  empty_set_adds_nothing(offer, buys[0].set, offer.trenches.size)
  prove is_possible(campus, offer, buys[0])
}

proof fn batch_loses_nothing(
  campus: Campus,
  offer: Offer,
  buys: [Buy],
  before: [Lead],
  pending: [Lead],
  batch: [Lead],
  findings: [Finding?],
) {
  require loses_nothing(campus, offer, buys, before, []), is_permutation(pending + batch, before)
  require findings.size == batch.size
  require every at, lead in batch { accounts_for(campus, offer, buys, lead.branch, findings[at]) }
  claim loses_nothing(campus, offer, buys, pending, findings)
  claim every found in findings { is_sound_finding(campus, offer, found) }
}

proof fn finding_is_absorbed(
  campus: Campus,
  offer: Offer,
  before: [Buy],
  after: [Buy],
  pending: [Lead],
  findings: [Finding?],
  finding: Finding,
) {
  require loses_nothing(campus, offer, before, pending, findings), findings.size > 0
  require findings[0] is some(first) and identical(first, finding)
  require ladder.keeps_the_best(before, finding.buy, after)
  claim loses_nothing(campus, offer, after, pending + finding.rest, findings[1..])

  prove every buy: Buy {
    if is_matched_by(buy, finding.buy) { is_matched(buy, after) }
  } by {
    ladder.match_carries_over(buy, finding.buy, after)
  }
}

proof fn falls_short(offer: Offer, branch: Branch, best: Buy, ceiling: Chance, price: Euros) {
  require offer.is_sound(branch), best.set.cost <= price

  spec wins_ties =
    best.set.cost < price or best.set.is_dug.count_of(true) <= branch.base.is_dug.count_of(true)
  spec is_enough =
    exceeds(best.connection, ceiling) or (wins_ties and not exceeds(ceiling, best.connection))
  claim every buy: Buy {
    if is_enough
        and offer.allows(buy.set)
        and branch.holds(buy.set)
        and price <= buy.set.cost
        and not exceeds(buy.connection, ceiling) {
      not is_preferred(buy, best)
    }
  } by {
    trench_sets.is_larger_than_base(offer, branch, buy.set)
  }
}

proof fn search_ends(campus: Campus, offer: Offer, buys: [Buy]) {
  require is_ladder(campus, offer, buys), loses_nothing(campus, offer, buys, [], [])
  claim are_best_buys(campus, offer, buys)
  claim is_unbeaten(buys[buys.size - 1].connection, campus, offer)

  prove every at in 0..buys.size {
    every other: Buy {
      if is_possible(campus, offer, other) and other.set.cost.units < end_of_turn(offer, buys, at) {
        not is_preferred(other, buys[at])
      }
    }
  } by {
    ladder.rung_is_the_plan(campus, offer, buys, at, other)
  }
}
