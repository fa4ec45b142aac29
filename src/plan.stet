// Finds the best set of trenches at each budget up to the planner's.
//
// Each set that's tried gets a sweep of its own. Most are never tried, because one sweep can show
// that a whole branch of them does no better than a set that's already known and costs no more.
part proofs/plan

import parallel
import ./campus { Campus, Euros }
import ./ceilings
import ./chance { Chance, exceeds, is_difference }
import ./connectivity { is_connection_chance }
import ./reliability
import ./sweep
import ./trench_sets { Branch, Offer, TrenchSet }
import ./trenches { Appraisal }

// How many branches are explored at once. It keeps the cores busy, and the search's memory small.
const batch_size = 256

// `connection` is the campus's chance once the whole set is dug.
pub data Buy { set: TrenchSet, connection: Chance }

// What a branch's first set buys, and the branches that hold its other sets.
data Finding { buy: Buy, rest: List<Branch> }

// The set is allowed, and the chance is that of the campus with just its trenches dug.
pub spec fn is_possible(campus: Campus, offer: Offer, buy: Buy) -> Bool {
  opaque
  offer.allows(buy.set) and any dug: Campus {
    offer.is_dug_as(dug, campus, buy.set) and is_connection_chance(dug, buy.connection)
  }
}

// The higher chance is preferred, then the lower cost, then fewer trenches, then the earlier one.
pub spec fn is_preferred(a: Buy, b: Buy) -> Bool {
  opaque
  if exceeds(a.connection, b.connection) { return true }
  if exceeds(b.connection, a.connection) { return false }
  (a_count, b_count) = (a.set.is_dug.count_of(true), b.set.is_dug.count_of(true))
  a.set.cost < b.set.cost
    or (a.set.cost == b.set.cost and a_count < b_count)
    or (a.set.cost == b.set.cost and a_count == b_count and has_earlier_trench(a.set, b.set))
}

// The earliest trench that only one of the sets has is in the first.
pub spec fn has_earlier_trench(a: TrenchSet, b: TrenchSet) -> Bool {
  any trench in 0..a.is_dug.size {
    a.has(trench)
      and not b.has(trench)
      and every earlier in 0..trench { a.has(earlier) == b.has(earlier) }
  }
}

// The buy costs at most this many cents, and no other that does is preferred to it.
pub spec fn is_plan_within(cents: Int, campus: Campus, offer: Offer, buy: Buy) -> Bool {
  is_possible(campus, offer, buy) and buy.set.cost.units <= cents and every other: Buy {
    if is_possible(campus, offer, other) and other.set.cost.units <= cents {
      not is_preferred(other, buy)
    }
  }
}

// The costs rise from zero. Each buy is the plan at every budget from its own cost until the next
// one's, and the last is the plan at the offer's budget.
pub spec fn are_best_buys(campus: Campus, offer: Offer, buys: [Buy]) -> Bool {
  buys.size > 0 and buys[0].set.cost.units == 0 and every at, buy in buys {
    buy.set.cost.units < end_of_turn(offer, buys, at)
      and every cents in buy.set.cost.units..end_of_turn(offer, buys, at) {
        is_plan_within(cents, campus, offer, buy)
      }
  }
}

pub spec fn end_of_turn(offer: Offer, buys: [Buy], at: Int) -> Int {
  if buys.get(at + 1) is some(next) { next.set.cost.units } else { offer.budget.units + 1 }
}

// No allowed set gives a higher chance than this.
pub spec fn is_unbeaten(chance: Chance, campus: Campus, offer: Offer) -> Bool {
  every other: Buy {
    if is_possible(campus, offer, other) { not exceeds(other.connection, chance) }
  }
}

// Returns each set that's the plan at some budget from zero up to the offer's, cheapest first. So
// the last is the plan. The first is the empty set, unless some free trenches help. `ranking` only
// affects how long it takes.
pub fn best_buys(campus: Campus, today: Chance, offer: Offer, ranking: [Appraisal]) -> List<Buy> {
  proved require is_connection_chance(campus, today)
  claim are_best_buys(campus, offer, result)
  claim is_unbeaten(result[result.size - 1].connection, campus, offer)

  var buys: List<Buy> = [Buy { set: offer.empty_set(), connection: today }]
  var pending = offer.branches(best_first(offer, ranking))
  proof search_begins(campus, offer, buys, pending)
  while not pending.is_empty() {
    invariant is_ladder(campus, offer, buys) and every branch in pending { offer.is_sound(branch) }
    invariant loses_nothing(campus, offer, buys, pending, [])

    spec before = pending
    batch = pending.split_off(max(pending.size - batch_size, 0))
    findings = parallel.map(batch, branch => explore(campus, offer, buys, branch))
    proof batch_loses_nothing(campus, offer, buys, before, pending, batch, findings)
    for done, found in findings {
      invariant is_ladder(campus, offer, buys)
        and every branch in pending { offer.is_sound(branch) }
      invariant loses_nothing(campus, offer, buys, pending, findings[done..])

      finding = found else continue
      spec earlier = buys
      consider(edit buys, finding.buy)
      proof finding_is_absorbed(campus, offer, earlier, buys, pending, findings[done..], finding)
      pending.extend(finding.rest)
    }
  }

  proof search_ends(campus, offer, buys)
  buys
}

// Deciding the most helpful trenches first finds good sets early, and leaves branches low ceilings.
fn best_first(offer: Offer, ranking: [Appraisal]) -> List<Size> {
  claim offer.is_each_trench_once(result)

  var order = offer.positions()
  order.sort_by_int(trench => {
    ranking.find_where(appraisal => appraisal.trench == offer.trenches[trench])
      else panic("every trench is ranked")
  })

  order
}

// Returns none if no set in the branch can be the plan at any budget.
fn explore(campus: Campus, offer: Offer, buys: [Buy], branch: Branch) -> Finding? {
  proved require offer.is_sound(branch)
  claim accounts_for(campus, offer, buys, branch, result)

  // A branch of one set is as quick to try as to rule out.
  if branch.options.size == 1 { return try_first(campus, offer, branch) }
  if ceilings.rough(campus, offer, branch) is some(ceiling)
      and is_hopeless(offer, buys, branch, ceiling) {
    return none
  }

  ceiling = ceilings.tight(campus, offer, branch) else return try_first(campus, offer, branch)
  if is_hopeless(offer, buys, branch, ceiling) { return none }
  try_first(campus, offer, ceilings.reordered(campus, offer, branch))
}

fn try_first(campus: Campus, offer: Offer, branch: Branch) -> Finding {
  proved require offer.is_sound(branch)
  claim accounts_for(campus, offer, [], branch, result)

  split = offer.split(branch)
  connection = reliability.connection_chance(sweep.diagram_of(offer.dig(campus, split.first)))
  buy = Buy { set: split.first, connection }
  proof set_has_one_chance(campus, offer, buy)
  Finding { buy, rest: split.rest }
}

// Says whether the price of the branch's cheapest set already buys one that none of them can beat.
fn is_hopeless(offer: Offer, buys: [Buy], branch: Branch, ceiling: Chance) -> Bool {
  proved require offer.is_sound(branch)
  claim every campus: Campus {
    if result and ceilings.bounds(ceiling, campus, offer, branch) {
      accounts_for(campus, offer, buys, branch, none)
    }
  }

  price = offer.least_cost(branch)
  best = best_within(buys, price)
  proof falls_short(offer, branch, best, ceiling, price)
  if ceiling.is_above(best.connection) { return false }

  // A set that only equals its chance loses by costing more, or else by having more trenches.
  best.connection.is_above(ceiling)
    or best.set.cost < price
    or best.set.size() <= branch.base.size()
}

// Adds the candidate if it's the best so far at its price, and drops the buys that it supersedes.
fn consider(edit buys: List<Buy>, candidate: Buy) {
  proved require is_rising(buys), candidate.set.cost.units >= 0
  claim is_rising(buys) and keeps_the_best(old buys, candidate, buys)

  cost = candidate.set.cost
  best = best_within(buys, cost)
  if not beats(candidate, best) { return }

  cheaper = buys.filter(buy => buy.set.cost < cost)
  dearer = buys.filter(buy => buy.set.cost > cost and beats(buy, candidate))
  proof insertion_is_right(buys, candidate, best, cheaper, dearer)
  buys = cheaper + [candidate] + dearer
}

fn best_within(buys: [Buy], budget: Euros) -> read Buy {
  buys.last_where(buy => buy.set.cost <= budget) else panic("the first buy costs nothing")
}

fn beats(a: Buy, b: Buy) -> Bool {
  claim result == is_preferred(a, b)

  if a.connection.is_above(b.connection) { return true }
  if b.connection.is_above(a.connection) { return false }
  if a.set.cost != b.set.cost { return a.set.cost < b.set.cost }
  if a.set.size() != b.set.size() { return a.set.size() < b.set.size() }

  // Of the trenches that only one of them has, the earliest decides.
  for trench, is_dug in a.set.is_dug {
    invariant every earlier in 0..trench { a.set.has(earlier) == b.set.has(earlier) }

    if is_dug != b.set.is_dug[trench] { return is_dug }
  }

  false
}

pub fn Buy.improvement(self, today: Chance) -> Chance {
  claim is_difference(result, @connection, today)

  @connection.minus(today) else panic("more ducts can't lower the chance")
}
