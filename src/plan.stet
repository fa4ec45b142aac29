// What it means for a set of trenches to be the plan. plan_search.stet finds it.
part proofs/plan

import ./campus { Campus }
import ./chance { Chance, exceeds, is_difference }
import ./connectivity { is_connection_chance }
import ./trench_sets { Offer, TrenchSet }

// `connection` is the campus's chance once the whole set is dug.
pub data Buy { set: TrenchSet, connection: Chance }

pub fn Buy.improvement(self, today: Chance) -> Chance {
  claim is_difference(result, @connection, today)

  @connection.minus(today) else panic("more ducts can't lower the chance")
}

// The set is allowed, and the chance is that of the campus with just its trenches dug.
pub spec fn is_possible(campus: Campus, offer: Offer, buy: Buy) -> Bool {
  opaque
  offer.allows(buy.set) and any dug: Campus {
    offer.is_dug_as(dug, campus, buy.set) and is_connection_chance(dug, buy.connection)
  }
}

// The higher chance is preferred, then the lower cost, then fewer trenches, then the earlier one.
pub spec fn is_preferred(a: Buy, b: Buy) -> Bool {
  opaque
  if exceeds(a.connection, b.connection) { return true }
  if exceeds(b.connection, a.connection) { return false }
  (a_count, b_count) = (a.set.is_dug.count_of(true), b.set.is_dug.count_of(true))
  a.set.cost < b.set.cost
    or (a.set.cost == b.set.cost and a_count < b_count)
    or (a.set.cost == b.set.cost and a_count == b_count and has_earlier_trench(a.set, b.set))
}

// The earliest trench that only one of the sets has is in the first.
pub spec fn has_earlier_trench(a: TrenchSet, b: TrenchSet) -> Bool {
  any trench in 0..a.is_dug.size {
    a.has(trench)
      and not b.has(trench)
      and every earlier in 0..trench { a.has(earlier) == b.has(earlier) }
  }
}

// The buy costs at most this many cents, and no other that does is preferred to it.
pub spec fn is_plan_within(cents: Int, campus: Campus, offer: Offer, buy: Buy) -> Bool {
  is_possible(campus, offer, buy) and buy.set.cost.units <= cents and every other: Buy {
    if is_possible(campus, offer, other) and other.set.cost.units <= cents {
      not is_preferred(other, buy)
    }
  }
}

// The costs rise from zero. Each buy is the plan at every budget from its own cost until the next
// one's, and the last is the plan at the offer's budget.
pub spec fn are_best_buys(campus: Campus, offer: Offer, buys: [Buy]) -> Bool {
  buys.size > 0 and buys[0].set.cost.units == 0 and every at, buy in buys {
    buy.set.cost.units < end_of_turn(offer, buys, at)
      and every cents in buy.set.cost.units..end_of_turn(offer, buys, at) {
        is_plan_within(cents, campus, offer, buy)
      }
  }
}

pub spec fn end_of_turn(offer: Offer, buys: [Buy], at: Int) -> Int {
  if buys.get(at + 1) is some(next) { next.set.cost.units } else { offer.budget.units + 1 }
}

// No allowed set gives a higher chance than this.
pub spec fn is_unbeaten(chance: Chance, campus: Campus, offer: Offer) -> Bool {
  every other: Buy {
    if is_possible(campus, offer, other) { not exceeds(other.connection, chance) }
  }
}
