// Finds the best set of trenches at each budget up to the planner's.
//
// Each set that's tried gets a sweep of its own. Most are never tried, because one sweep can show
// that a whole branch of them falls short of a set that's already known and costs no more.
import parallel
import ./campus { Campus, Euros }
import ./chance { Chance }
import ./merging
import ./reliability
import ./sweep
import ./trench_sets { Branch, Offer, TrenchSet }
import ./trenches { Appraisal }

// How many branches are explored at once. It keeps the cores busy, and the search's memory small.
const batch_size = 256

// `connection` is the campus's chance once the whole set is dug.
pub data Buy { set: TrenchSet, connection: Chance }

// What a branch's first set buys, and the branches that hold its other sets.
data Finding { buy: Buy, rest: List<Branch> }

// Returns each set that's the plan at some budget from zero up to the offer's, cheapest first. So
// the last is the plan. The first is the empty set, unless some free trenches help. `ranking` only
// affects how long it takes.
pub fn best_buys(campus: Campus, today: Chance, offer: Offer, ranking: [Appraisal]) -> List<Buy> {
  var buys: List<Buy> = [Buy { set: offer.empty_set(), connection: today }]
  var pending = offer.branches(best_first(offer, ranking))
  while not pending.is_empty() {
    batch = pending.split_off(max(pending.size - batch_size, 0))
    findings = parallel.map(batch, branch => explore(campus, offer, buys, branch))
    for found in findings {
      finding = found else continue
      consider(edit buys, finding.buy)
      pending.extend(finding.rest)
    }
  }

  buys
}

// Deciding the most helpful trenches first finds good sets early, and leaves branches low ceilings.
fn best_first(offer: Offer, ranking: [Appraisal]) -> List<Size> {
  var order = offer.positions()
  order.sort_by_int(trench => {
    ranking.find_where(appraisal => appraisal.trench == offer.trenches[trench])
      else panic("every trench is ranked")
  })

  order
}

// Returns none if no set in the branch can be the plan at any budget.
fn explore(campus: Campus, offer: Offer, buys: [Buy], branch: Branch) -> Finding? {
  // A branch of one set is as quick to try as to rule out.
  if branch.options.size > 1 and is_hopeless(campus, offer, buys, branch) { return none }

  split = offer.split(branch)
  connection = reliability.connection_chance(sweep.diagram_of(offer.dig(campus, split.first)))
  Finding { buy: Buy { set: split.first, connection }, rest: split.rest }
}

// Says whether the price of the branch's cheapest set already buys more than any of them could
// give.
fn is_hopeless(campus: Campus, offer: Offer, buys: [Buy], branch: Branch) -> Bool {
  options = branch.options.map(trench => offer.trenches[trench])
  ends = options.map(trench => trench.duct.from) + options.map(trench => trench.duct.to)
  ceiling = merging.ceiling(offer.dig(campus, branch.base), ends) else return false
  cheapest = options.map(trench => trench.cost).min() else panic("a branch has options")
  best_within(buys, branch.base.cost + cheapest).connection.is_above(ceiling)
}

// Adds the candidate if it's the best so far at its price, and drops the buys that it supersedes.
fn consider(edit buys: List<Buy>, candidate: Buy) {
  cost = candidate.set.cost
  if not beats(candidate, best_within(buys, cost)) { return }

  cheaper = buys.filter(buy => buy.set.cost < cost)
  dearer = buys.filter(buy => buy.set.cost > cost and beats(buy, candidate))
  buys = cheaper + [candidate] + dearer
}

fn best_within(buys: [Buy], budget: Euros) -> read Buy {
  buys.last_where(buy => buy.set.cost <= budget) else panic("the first buy costs nothing")
}

fn beats(a: Buy, b: Buy) -> Bool {
  if a.connection.is_above(b.connection) { return true }
  if b.connection.is_above(a.connection) { return false }
  if a.set.cost != b.set.cost { return a.set.cost < b.set.cost }
  if a.set.size() != b.set.size() { return a.set.size() < b.set.size() }

  // Of the trenches that only one of them has, the earliest decides.
  for trench, is_dug in a.set.is_dug {
    if is_dug != b.set.is_dug[trench] { return is_dug }
  }

  false
}

pub fn Buy.improvement(self, today: Chance) -> Chance {
  @connection.minus(today) else panic("more ducts can't lower the chance")
}
