// The rule for when a run gets the warning of a costly map. It's a guess, made before any sweep,
// and README.md gives it to the planner with these same figures.
import parallel
import ./campus { Campus, Trench }
import ./ordering { Order }
import ./trench_sets { Offer }
import ./trenches { with_trench }

// From about this many boundary points, a run can take a minute and gigabytes of memory.
const costly_width = 11

// From about this guess at memory, a run can take a gigabyte, even if its boundary is narrower.
const costly_memory = 20e9

// This many allowed sets are taken to be costly on any map, so that counting them can stop early.
const costly_set_count = 100_000

// From about this sum of the sets' guesses at memory, a plan can take a minute if few are ruled
// out.
const costly_plan_total = 5e12

pub type Concern = large_sweep(width: Int) | many_sets(count: Int)

data SweepSize { duct_count: Int, width: Int }

// The sweeps that are judged are today's, which has this order, and each trench's. `planned` is
// none unless a plan will be made, whose sweeps are judged by that of its largest set.
pub fn concern(campus: Campus, order: Order, trenches: [Trench], planned: Offer?) -> Concern? {
  var sweeps = parallel.map(trenches, trench => size_of_sweep(with_trench(campus, trench)))
  sweeps.push(SweepSize { duct_count: campus.ducts.size, width: order.width })
  var set_count = 0
  if planned is some(offer) {
    survey = offer.survey(costly_set_count)
    sweeps.push(size_of_sweep(offer.dig(campus, survey.largest)))
    set_count = survey.count
  }

  var width = 0, memory = 0.0
  for sweep in sweeps {
    width = max(width, sweep.width)
    memory = max(memory, sweep.estimated_memory())
  }

  if width >= costly_width or memory >= costly_memory { return :large_sweep(width) }
  if set_count >= costly_set_count or F64(set_count) * memory >= costly_plan_total {
    return :many_sets(set_count)
  }

  none
}

fn size_of_sweep(campus: Campus) -> SweepSize {
  SweepSize { duct_count: campus.ducts.size, width: ordering.choose(campus).width }
}

// Each boundary point makes about four times as many situations. Each of those has a count for each
// number of cuts, and each count has a bit for each duct.
fn SweepSize.estimated_memory(self) -> F64 { F64(4).powi(@width) * F64(@duct_count).powi(2) }

pub fn Concern.text(self) -> Text {
  reason = match self {
    :large_sweep(width) => "the sweep has to track {width} boundary points at once"
    :many_sets(count) =>
      "the plan has to choose among at least {count.with_commas()} sets of trenches"
  }

  "{reason}, which on a map of this size may take a lot of time and memory"
}
