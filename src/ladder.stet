// The best buys that are known so far. They form a ladder: the first is free, and each later one
// costs more and is preferred to those before it.
part proofs/ladder

import ./campus { Campus, Euros }
import ./plan { Buy, end_of_turn, is_possible, is_preferred, preference_is_an_order }
import ./trench_sets { Offer }

// Adds the candidate if it's the best so far at its price, and drops the buys that it supersedes.
pub fn consider(edit buys: List<Buy>, candidate: Buy) {
  proved require is_rising(buys), candidate.set.cost.units >= 0
  claim is_rising(buys) and keeps_the_best(old buys, candidate, buys)

  cost = candidate.set.cost
  best = best_within(buys, cost)
  if not beats(candidate, best) { return }

  cheaper = buys.filter(buy => buy.set.cost < cost)
  dearer = buys.filter(buy => buy.set.cost > cost and beats(buy, candidate))
  proof insertion_is_right(buys, candidate, best, cheaper, dearer)
  buys = cheaper + [candidate] + dearer
}

pub fn best_within(buys: [Buy], budget: Euros) -> read Buy {
  buys.last_where(buy => buy.set.cost <= budget) else panic("the first buy costs nothing")
}

fn beats(a: Buy, b: Buy) -> Bool {
  claim result == is_preferred(a, b)

  if a.connection.is_above(b.connection) { return true }
  if b.connection.is_above(a.connection) { return false }
  if a.set.cost != b.set.cost { return a.set.cost < b.set.cost }
  if a.set.size() != b.set.size() { return a.set.size() < b.set.size() }

  // Of the trenches that only one of them has, the earliest decides.
  for trench, is_dug in a.set.is_dug {
    invariant every earlier in 0..trench { a.set.has(earlier) == b.set.has(earlier) }

    if is_dug != b.set.is_dug[trench] { return is_dug }
  }

  false
}
