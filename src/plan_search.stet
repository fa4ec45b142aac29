// Finds the best set of trenches at each budget up to the planner's.
//
// Each set that's tried gets a sweep of its own, and the best so far are kept in a ladder. Most are
// never tried, because a ceiling can show that a whole branch of them does no better than a set
// that's already known and costs no more.
//
// There are two searches, which share one loop and give the same answer. The quick one goes first.
// It uses only rough ceilings, which are enough for most maps, and gives up if it takes too long.
// The thorough one then uses tight ceilings too. It has to start afresh, since those work best with
// the trenches decided in another order.
part proofs/plan_search

import parallel
import ./campus { Campus, Euros }
import ./ceilings
import ./chance { Chance, exceeds }
import ./connectivity { is_connection_chance }
import ./ladder { is_ladder, is_matched, is_matched_by }
import ./ordering
import ./plan { Buy, are_best_buys, end_of_turn, is_possible, is_preferred, is_unbeaten }
import ./reliability
import ./sweep
import ./trench_sets { Branch, Offer, TrenchSet }
import ./trenches { Appraisal }

// The fewest branches that are explored at once. More would keep the cores busier, but a branch
// can't be ruled out by a set that its own batch finds.
const min_batch_size = 32

// Beyond that, a batch is one in this many of the pending branches. They're all sorted again for
// each batch, so batches of a fixed size would mean ever more sorting for each branch that's
// explored. A small share still leaves most branches to be judged by what it finds. No answer
// depends on it.
const pending_per_explored = 8

// A thorough search takes roughly the effort of this many of its first tight ceiling, at most.
const ceilings_per_search = 300.0

// This effort takes four cores a few seconds.
const modest_effort = 1e8

// Which of the two searches this is. `patience` is the effort after which the quick one gives up.
type Manner = quick(patience: F64) | thorough

// A branch that's still to be explored, and its tight ceiling if that's known already.
data Lead { branch: Branch, tight_ceiling: Chance? = none }

// What a branch's first set buys, the branches that hold its other sets, and the sweep's effort.
data Finding { buy: Buy, rest: List<Lead>, effort: F64 }

// Returns each set that's the plan at some budget from zero up to the offer's, cheapest first. So
// the last is the plan. The first is the empty set, unless some free trenches help. `ranking` only
// affects how long it takes.
pub fn best_buys(campus: Campus, today: Chance, offer: Offer, ranking: [Appraisal]) -> List<Buy> {
  proved require is_connection_chance(campus, today)
  claim are_best_buys(campus, offer, result)
  claim is_unbeaten(result[result.size - 1].connection, campus, offer)

  order = best_first(offer, ranking)
  patience = patience_for(campus, offer, order)
  if search(campus, today, offer, order, :quick(patience)) is some(buys) { return buys }
  search(campus, today, offer, order, :thorough) else panic("only a quick search gives up")
}

// Deciding the most helpful trenches first finds good sets early, and lowers the rough ceilings
// soonest.
fn best_first(offer: Offer, ranking: [Appraisal]) -> List<Size> {
  claim offer.is_each_trench_once(result)

  var order = offer.positions()
  order.sort_by_int(trench => {
    ranking.find_where(appraisal => appraisal.trench == offer.trenches[trench])
      else panic("every trench is ranked")
  })

  order
}

// A quick search gets a few seconds, or less if a thorough one would be done by then. It gets
// longer where there are so many trenches that even one tight ceiling would take longer.
fn patience_for(campus: Campus, offer: Offer, order: [Size]) -> F64 {
  proved require offer.is_each_trench_once(order)

  tight_effort = offer.branches(order).sum(branch => ceilings.tight_effort(campus, offer, branch))
  min(ceilings_per_search * tight_effort, tight_effort + modest_effort)
}

// Explores the branches, a batch at a time, until none is left. Returns none if it gives up.
fn search(
  campus: Campus,
  today: Chance,
  offer: Offer,
  order: [Size],
  manner: Manner,
) -> List<Buy>? {
  proved require is_connection_chance(campus, today), offer.is_each_trench_once(order)
  claim result is not none or manner is :quick(_)
  claim if result is some(buys) {
    are_best_buys(campus, offer, buys)
      and is_unbeaten(buys[buys.size - 1].connection, campus, offer)
  }

  var buys: List<Buy> = [Buy { set: offer.empty_set(), connection: today }]
  var pending = offer.branches(order).map(branch => Lead { branch }), effort = 0.0
  proof search_begins(campus, offer, buys, pending)
  while not pending.is_empty() {
    // The buys are in order, and each pending branch is sound, as is any ceiling that it has.
    invariant is_ladder(campus, offer, buys)
      and every lead in pending { is_sound_lead(campus, offer, lead) }

    // Each allowed set is still in a pending branch, or is no better than what its price buys.
    invariant loses_nothing(campus, offer, buys, pending, [])

    if manner is :quick(patience) and effort > patience { return none }

    // Only a set that costs no more can rule a branch out, so the cheapest branches go first.
    spec before = pending
    pending.sort_by_int(lead => -offer.least_cost(lead.branch).units)
    batch_size = max(min_batch_size, pending.size / pending_per_explored)
    batch = pending.split_off(max(pending.size - batch_size, 0))
    findings = parallel.map(batch, lead => explore(campus, offer, buys, lead, manner))
    proof batch_loses_nothing(campus, offer, buys, before, pending, batch, findings)
    for done, found in findings {
      // Each finding keeps the buys in order, and adds only sound branches with true ceilings.
      invariant is_ladder(campus, offer, buys)
        and every lead in pending { is_sound_lead(campus, offer, lead) }
      invariant loses_nothing(campus, offer, buys, pending, findings[done..])

      finding = found else continue
      spec earlier = buys
      proof cost_is_not_negative(campus, offer, finding.buy)
      ladder.consider(edit buys, finding.buy)
      proof finding_is_absorbed(campus, offer, earlier, buys, pending, findings[done..], finding)
      pending.extend(finding.rest)
      effort += finding.effort
    }
  }

  proof search_ends(campus, offer, buys)
  buys
}

// Tries the branch's first set, unless a ceiling shows that none of its sets can be the plan at any
// budget. Then it returns none.
fn explore(campus: Campus, offer: Offer, buys: [Buy], lead: Lead, manner: Manner) -> Finding? {
  proved require is_sound_lead(campus, offer, lead)
  claim accounts_for(campus, offer, buys, lead.branch, result)

  if needs_ceiling(lead)
      and ceilings.rough(campus, offer, lead.branch) is some(rough)
      and is_hopeless(offer, buys, lead.branch, rough) {
    return none
  }

  bounded = if manner is :thorough and needs_ceiling(lead) {
    tightened(campus, offer, lead)
  } else {
    lead
  }

  if bounded.tight_ceiling is some(tight) and is_hopeless(offer, buys, lead.branch, tight) {
    return none
  }

  try_first(campus, offer, bounded)
}

// No new ceiling would be lower than an inherited one, and a branch of one set is as quick to try
// as to rule out.
fn needs_ceiling(lead: Lead) -> Bool { lead.tight_ceiling is none and lead.branch.options.size > 1 }

// The lead with its tight ceiling, or as it is if that ceiling isn't worth its effort.
fn tightened(campus: Campus, offer: Offer, lead: Lead) -> Lead {
  proved require is_sound_lead(campus, offer, lead)
  claim is_sound_lead(campus, offer, result) and ceilings.is_reordering(result.branch, lead.branch)

  tight = ceilings.tight(campus, offer, lead.branch) else return lead
  Lead { branch: tight.branch, tight_ceiling: tight.ceiling }
}

fn try_first(campus: Campus, offer: Offer, lead: Lead) -> Finding {
  proved require is_sound_lead(campus, offer, lead)
  claim accounts_for(campus, offer, [], lead.branch, result)

  split = offer.split(lead.branch)
  dug = offer.dig(campus, split.first)
  order = ordering.choose(dug)
  connection = reliability.connection_chance(sweep.build(dug, order.ducts))
  buy = Buy { set: split.first, connection }
  proof set_has_one_chance(campus, offer, buy)

  // A branch that has lost none of the trenches inherits the tight ceiling.
  is_dug = lead.branch.fullest().is_dug
  rest = split.rest.map(branch => {
    has_lost_none = branch.fullest().is_dug == is_dug
    Lead { branch, tight_ceiling: if has_lost_none { lead.tight_ceiling } else { none } }
  })

  Finding { buy, rest, effort: order.effort }
}

// Says whether the price of the branch's cheapest set already buys one that none of them can beat.
fn is_hopeless(offer: Offer, buys: [Buy], branch: Branch, ceiling: Chance) -> Bool {
  proved require offer.is_sound(branch)
  claim every campus: Campus {
    if result and ceilings.bounds(ceiling, campus, offer, branch) {
      accounts_for(campus, offer, buys, branch, none)
    }
  }

  price = offer.least_cost(branch)
  best = ladder.best_within(buys, price)
  proof falls_short(offer, branch, best, ceiling, price)
  if ceiling.is_above(best.connection) { return false }

  // A set that only equals its chance loses by costing more, or else by having more trenches.
  best.connection.is_above(ceiling)
    or best.set.cost < price
    or best.set.size() <= branch.base.size()
}
