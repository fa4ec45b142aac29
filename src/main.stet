// Reads the command line and the map, and prints the report.
import cli
import io
import system
import ./campus { Campus, Euros, parse_euros }
import ./chance { Chance, exceeds }
import ./connectivity { is_connection_chance }
import ./costly
import ./counts
import ./keep { UnknownPlace }
import ./map_file { MapFile, Mistake }
import ./ordering
import ./plan
import ./plan_search
import ./reliability
import ./report
import ./smallest_cuts
import ./sweep
import ./trench_sets { Offer }
import ./trenches { Appraisal }

// Counts the combinations of duct cuts that separate a campus, and ranks proposed trenches.
data Options {
  map: cli.FileOrDash,      // the map, or - for standard input
  keep: List<cli.AnyText>,  // keep just the named places connected, at least two
  budget: Budget?,          // the most that may be spent, in place of the map's budget
  plan: Bool,               // also find the best set of trenches for the budget
  max_cuts: Size?,          // list at most N of the smallest cuts, and not all of them
}

Options is cli.Cli {
  map as "MAP", keep as "--keep NAME", budget as "--budget EUROS", max_cuts as "--max-cuts N"
}

type Budget = Text
  where parse_euros(it) is not none, "has to be an amount such as 48000 or 48000.50"

fn Options.kept_names(self) -> List<Text> { @keep.map(name => name.text()) }

fn read_map(source: cli.FileOrDash) -> MapFile {
  bytes = io.reader_or_stdin(source.path()).read_all()
  map_file.parse(map_file.decode(bytes))
}

fn budget_in_force(map: MapFile, options: Options) -> Euros? {
  text = options.budget else return map.budget
  parse_euros(text) else panic("a Budget is an amount")
}

// A plan is made only with --plan and a budget.
fn offer_to_plan(map: MapFile, options: Options) -> Offer? {
  if not options.plan { return none }
  Offer { trenches: map.trenches, rivals: map.rivals, budget: try budget_in_force(map, options) }
}

fn warn_of_missing_percent(map: MapFile) {
  chance = map.missing_percent else return

  // Log.line would cut a long chance short.
  io.print_error(
    "fibercuts: line {chance.line_number}: the chance {chance.text} has no %, so it's read as {chance.value.percent_text()}"
  )
}

fn print_report(map: MapFile, options: Options, print: fn([u8]) fails io.Error) {
  // A map with a kept place that nothing reaches never gets a report.
  proved require map_file.is_every_kept_reached(map)

  // Each section is given the true answers for this map. Turning them into text is only tested.
  claim before report.connection(chance) { is_connection_chance(map.campus, chance) }
  claim before report.count_table(rows) { counts.are_counts_of(map.campus, rows) }
  claim before report.trench_table(ranking, today, budget) {
    is_connection_chance(map.campus, today)
      and trenches.are_appraised(map.campus, map.trenches, ranking)
      and trenches.is_ranked(ranking)
      and budget == budget_in_force(map, options)
  }

  claim before report.recommendation(advice, today, budget) {
    is_connection_chance(map.campus, today)
      and trenches.are_appraised(map.campus, map.trenches, advice.ranking)
      and budget == budget_in_force(map, options)
      and trenches.is_sound(advice.recommended, advice.ranking, today, budget)
  }

  claim before plan_sections(campus, _, offer, _) {
    campus == map.campus
      and offer.trenches == map.trenches
      and offer.rivals == map.rivals
      and offer.budget == budget_in_force(map, options)
  }

  // Only --plan pays for the plan, or for judging its cost.
  claim if not options.plan { plan_sections never called and Offer.survey never called }

  claim before report.print_cuts(campus, cuts, total, _, _) {
    campus == map.campus
      and smallest_cuts.are_smallest_cuts(campus, cuts.size, cuts.remaining())
      and total.value() == cuts.remaining().size
  }

  warn_of_missing_percent(map)
  print(report.summary(map.campus))
  order = ordering.choose(map.campus)
  planned = offer_to_plan(map, options)
  if costly.concern(map.campus, order, map.trenches, planned) is some(concern) {
    Log.line("fibercuts: {system.unquoted_line(concern.text())}")
  }

  diagram = sweep.build(map.campus, order.ducts)
  today = reliability.connection_chance(diagram)
  print(report.connection(today))
  rows = counts.by_cuts(diagram)
  print(report.count_table(rows))

  budget = budget_in_force(map, options)
  advice = trenches.advise(map.campus, today, map.trenches, budget)
  if not map.trenches.is_empty() {
    print(report.trench_table(advice.ranking, today, budget))
    print(report.recommendation(advice, today, budget))
  }

  if planned is some(offer) {
    print(plan_sections(map.campus, today, offer, advice.ranking))
  } else if options.plan {
    print(report.no_plan_without_budget())
  }

  // The cuts come last, since there may be very many.
  cuts = smallest_cuts.find(diagram)
  total = rows[cuts.size].separated
  report.print_cuts(map.campus, cuts, total, options.max_cuts, print)
}

fn plan_sections(campus: Campus, today: Chance, offer: Offer, ranking: [Appraisal]) -> Text {
  proved require is_connection_chance(campus, today)
  claim before report.no_plan_helps(budget) {
    budget == offer.budget and plan.is_unbeaten(today, campus, offer)
  }

  claim before report.best_plan(offered, best, before, cut_size, cut_total) {
    offered == offer
      and before == today
      and plan.is_plan_within(offer.budget.units, campus, offer, best)
      and plan.is_unbeaten(best.connection, campus, offer)
      and exceeds(best.connection, today)
      and any dug: Campus {
        offer.is_dug_as(dug, campus, best.set)
          and smallest_cuts.is_tally_of(dug, cut_size, cut_total.value())
      }
  }

  claim before report.budget_table(offered, buys) {
    offered == offer and plan.are_best_buys(campus, offer, buys)
  }

  buys = plan_search.best_buys(campus, today, offer, ranking)
  best = buys[buys.size - 1]
  if not best.connection.is_above(today) { return report.no_plan_helps(offer.budget) }

  diagram = sweep.diagram_of(offer.dig(campus, best.set))
  cut_size = smallest_cuts.find(diagram).size
  cut_total = counts.by_cuts(diagram)[cut_size].separated
  report.best_plan(offer, best, today, cut_size, cut_total) + report.budget_table(offer, buys)
}

fn report_error(exit_code: u8, message: Str) -> u8 {
  io.report(exit_code, "fibercuts: {system.unquoted_line(message)}")
}

fn main() -> u8 {
  // The report is for the map as it's written, or with --keep, for just the named places in it.
  claim before print_report(asked, given, _) {
    any read_map(_) returned written {
      if given.keep.is_empty() {
        identical(asked, written)
      } else {
        keep.keeps_only(asked, written, given.kept_names())
      }
    }
  }

  // A lone or repeated name never gets a report.
  claim before print_report(_, given, _) { keep.is_usable(given.kept_names()) }

  options = cli.read<Options>("fibercuts") catch e { return cli.report(e) }
  names = options.kept_names()
  if keep.problem_with(names) is some(problem) { return report_error(2, "--keep: {problem}") }
  map = keep.map_in_force(read_map(options.map), names) catch e {
    return match e {
      Mistake(mistake) => report_error(1, mistake.text())
      UnknownPlace(place) => report_error(2, "--keep: the map has no place named '{place.name}'")
      io.Error(error) => report_error(2, "{error}")
    }
  }

  io.with_stdout(print => print_report(map, options, print)) catch e {
    return report_error(3, "the output is incomplete: {e}")
  }

  0
}
