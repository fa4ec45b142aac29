// Compares the whole report with the model's. No proof covers reading a map, the last tie-breaks,
// or printing.
import big { Nat }
import random
import server/scenarios { run_command }
import ./campus { Campus, Duct, Euros, Trench }
import ./chance { Chance }
import ./drawn_maps { DrawnMap, map_text, random_map, unreached_kept }
import ./main { with_tool }
import ./missing_percent { expected_percent_warning }
import ./model
import ./plan_report { plan_addition }
import ./trench_sets { Offer }

// The model's chances are all written to this many places, which is enough for eight ducts.
const model_places = 200

fn model_units(campus: Campus) -> Nat {
  chance = model.connection_chance(campus)
  chance.units.mul(Nat.from_u64(10).pow(model_places - chance.places))
}

fn exact(units: Nat) -> Text { model.decimal_text(units, model_places) }

fn rounded(units: Nat) -> Text {
  (Chance.of(units, model_places) else panic("it's at most 1")).rounded_text()
}

fn expected_chance(campus: Campus) -> List<Text> {
  lost = model.opposite(model_units(campus), model_places)
  [
    "Chance",
    "Connected, exactly: {exact(model_units(campus))}",
    "Separated, exactly: {exact(lost)}",
    "Separated, rounded: {rounded(lost)}",
  ]
}

fn separating_cuts(campus: Campus) -> List<List<Size>> {
  List
    .filled_by(1 << campus.ducts.size, cuts => cuts)
    .filter(cuts => not model.stays_connected(campus, cuts))
    .map(cuts => model.cut_ducts(campus, cuts))
}

fn expected_counts(campus: Campus) -> List<Text> {
  var lines: List<Text> = [
    "Combinations by number of cuts",
    "Cuts Connected Separated Ways to choose",
  ]
  separating = separating_cuts(campus)
  var ways = 1
  for size in 0..=campus.ducts.size {
    lost = separating.count(ducts => ducts.size == size)
    lines.push("{size} {ways - lost} {lost} {ways}")
    ways = ways * (campus.ducts.size - size) / (size + 1)
  }

  lines
}

// `lost` is the chance of separation with the trench dug.
data Outcome { trench: Trench, lost: Nat, gain: Nat }

fn expected_ranking(map: DrawnMap) -> List<Outcome> {
  outcomes = map.trenches.map(trench => {
    units = model_units(Campus { ..map.campus, ducts: map.campus.ducts + [trench.duct] })
    gain = units.checked_sub(model_units(map.campus)) else panic("a trench does no harm")
    Outcome { trench, lost: model.opposite(units, model_places), gain }
  })

  outcomes.sorted_by(
    outcome => (outcome.lost.decimal().pad_start(model_places + 1, '0'), outcome.trench.cost)
  )
}

fn expected_trenches(ranking: [Outcome], budget: Euros) -> List<Text> {
  var lines: List<Text> = [
    "Trenches by exact improvement (shown rounded)",
    "Rank Trench Cost Affordable Improvement Separated with it",
  ]
  for outcome in ranking {
    rank = 1 + ranking.count(other => other.gain.compare(outcome.gain) > 0)
    (name, cost) = (outcome.trench.duct.name, outcome.trench.cost)
    verdict = if cost <= budget { "yes" } else { "no" }
    lines.push("{rank} {name} €{cost} {verdict} {rounded(outcome.gain)} {rounded(outcome.lost)}")
  }

  lines
}

fn expected_advice(ranking: [Outcome], budget: Euros) -> List<Text> {
  title = "Recommended within €{budget}"
  best = ranking.first_where(outcome => outcome.trench.cost <= budget)
    else return ["{title}: none, since no trench is affordable"]
  if best.gain.is_zero() { return ["{title}: none, since no affordable trench helps"] }
  [
    "{title}: {best.trench.duct.name}, for €{best.trench.cost}",
    "Improvement, exactly: {exact(best.gain)}",
    "Connected with it, exactly: {exact(model.opposite(best.lost, model_places))}",
  ]
}

// The cuts may come in any order, and any of them may be the ones that are left out.
fn expect_cuts(campus: Campus, lines: [Text], limit: Int) {
  separating = separating_cuts(campus)
  fewest = separating.map(ducts => ducts.size).min() else panic("cutting them all separates")
  if fewest == 0 {
    expect lines == [
      "Smallest separating cuts",
      "None is needed: the places are apart even with every duct intact.",
    ]
    return
  }

  all = separating
    .filter(ducts => ducts.size == fewest)
    .map(ducts => ducts.map(duct => "d{duct}").join(" "))
  shown = min(limit, all.size)
  expect lines[0] == "Smallest separating cuts ({fewest.with_noun("duct")} each, {all.size} in all)"
  expect Set.of(lines[1..=shown]).intersection(Set.of(all)).size == shown
  expect lines[shown + 1..].join("\n")
    == if shown == all.size { "" } else { "({all.size - shown} not listed, because of --max-cuts)" }
}

fn expected_plan(campus: Campus, offer: Offer) -> List<Text> {
  title = "Plan within €{offer.budget}"
  plans = model.plans(campus, offer).filter(plan => not plan.set.is_empty())
  best = plans.last() else return ["{title}: none, since no affordable set of trenches helps"]
  gain = model_units(best.dug).checked_sub(model_units(campus)) else panic("it does no harm")
  sizes = separating_cuts(best.dug).map(ducts => ducts.size)
  fewest = sizes.min() else panic("cutting them all separates")
  lines: List<Text> = [
    "{title}: {best.names}, for €{best.cost}",
    "Improvement, exactly: {exact(gain)}",
    "Connected with it, exactly: {exact(model_units(best.dug))}",
    "Smallest cuts with it: {fewest.with_noun("duct")} each, {sizes.count(size => size == fewest)} in all",
    "",
    "What each budget buys (shown rounded)",
    "Cost Separated Trenches",
  ]
  lines + plans.map(plan => {
    "€{plan.cost} {rounded(model.opposite(model_units(plan.dug), model_places))} {plan.names}"
  })
}

test "every figure in the report is the model's" (seed: u64) with scenarios {
  set_time_limit(120s)
  var rng = random.new(seed), map = random_map(edit rng)

  // A kept place with no duct gets a trench, so that there's a report to compare.
  while unreached_kept(map).first() is some(from) {
    duct = model.random_duct(edit rng, "t{map.trenches.size}", map.campus.places.size)
    if duct.to != from {
      map.trenches.push(Trench { duct: Duct { ..duct, from }, cost: Euros.units(50) })
    }
  }

  budget = map.budget
  input = map_text(edit rng, map, budget)
  limit = if rng.below(2) == 0 { rng.below(4) } else { 99 }
  with_tool(() => {
    result = run_command("- --max-cuts {limit}", input: input)
    expect result.exit_code == 0 and result.stderr == expected_percent_warning(input)

    // The tests above cover the spacing.
    sections = result.stdout.split_text("\n\n")
      .map(section => section.lines().map(line => line.words().list().join(" ")))
    ranking = expected_ranking(map)
    expect sections.size == 6
    expect sections[0][1]
      == "Must stay connected: {map.campus.places.filter(place => place.is_kept).map(place => place.name).join(" ")}"
    expect sections[1] == expected_chance(map.campus)
    expect sections[2] == expected_counts(map.campus)
    expect sections[3] == expected_trenches(ranking, budget)
    expect sections[4] == expected_advice(ranking, budget)
    expect_cuts(map.campus, sections[5], limit)
  })
}

test "every figure in the plan is the model's" (seed: u64) with scenarios {
  set_time_limit(120s)
  var rng = random.new(seed)
  var campus = model.with_mixed_chances(edit rng, model.random_campus(edit rng))
  campus.ducts.truncate(3)
  offer = model.random_offer(edit rng, campus.places.size, 5)
  var map = DrawnMap {
    campus,
    trenches: offer.trenches,
    rivals: offer.rivals,
    budget: offer.budget,
  }

  // A place that nothing reaches isn't kept, so that there's a report to compare.
  for place in unreached_kept(map) { map.campus.places[place].is_kept = false }
  if map.campus.kept_count() < 2 { return }
  input = map_text(edit rng, map, offer.budget)
  with_tool(() => {
    expect plan_addition("", input).lines().map(line => line.words().list().join(" "))
      == expected_plan(map.campus, offer)
  })
}
