// These tests run the real main on a simulated machine.
import big { Nat }
import random
import server/scenarios { CommandResult, run_command, start_command }
import ./campus { Campus, Duct, Trench }
import ./chance { Chance }
import ./maps { chain, proposals, sample }
import ./missing_percent { expected_percent_warning }
import ./model

pub fn with_tool(scene: fn()) {
  scenarios.run(main, autostart: false, files: [("chain", chain)], scene)
}

pub fn refused(exit_code: u8, message: Str) -> CommandResult {
  CommandResult { exit_code, stderr: "fibercuts: {message}\n" }
}

test "the whole report, from a file or from standard input" with scenarios {
  stdout = """
    Map: 3 places and 2 ducts
    Must stay connected: hall gate

    Chance
      Connected, exactly:  0.72
      Separated, exactly:  0.28
      Separated, rounded:  2.800e-1

    Combinations by number of cuts
      Cuts  Connected  Separated  Ways to choose
         0          1          0               1
         1          0          2               2
         2          0          1               1

    Smallest separating cuts (1 duct each, 2 in all)
      west
      east

    """
  with_tool(() => {
    expect run_command("chain") == CommandResult { stdout }
    expect run_command("-", input: chain) == CommandResult { stdout }
  })
}

test "--max-cuts says how many cuts it left out" with scenarios {
  with_tool(() => {
    expect run_command("chain --max-cuts 0").stdout
      .ends_with("in all)\n  (2 not listed, because of --max-cuts)\n")
    expect run_command("chain --max-cuts 1").stdout
      .ends_with("in all)\n  west\n  (1 not listed, because of --max-cuts)\n")
    expect run_command("chain --max-cuts 2") == run_command("chain")
    expect run_command("chain --max-cuts -1").exit_code == 2
  })
}

test "whatever --max-cuts is, the listed and unlisted cuts make up the total" with scenarios {
  // Any two ducts separate a ring of five halls.
  var ring = ""
  for i in 0..5 { ring.add("keep p{i}\nduct d{i} p{i} p{(i + 1) % 5} 1%\n") }
  with_tool(() => {
    limit = each(0..10)
    stdout = run_command("- --max-cuts {limit}", input: ring).stdout
    expect stdout.lines().count(line => line.starts_with("  d")) == limit
    expect stdout.ends_with("  ({10 - limit} not listed, because of --max-cuts)\n")
  })
}

test "places that are already apart need no cut" with scenarios {
  with_tool(() => {
    input = each("keep a b\ntrench t a b 1% 500", "{chain}keep a b\nduct d a b 1%")
    result = run_command("-", input: input)
    expect result.exit_code == 0
    expect result.stdout.contains("Connected, exactly:  0\n")
    expect result.stdout.ends_with("the places are apart even with every duct intact.\n")
  })
}

test "the trenches are ranked, and the best affordable one is recommended" with scenarios {
  with_tool(() => {
    expect run_command("-", input: "{chain}{proposals}budget 20000").stdout.contains("""

      Trenches by exact improvement (shown rounded)
        Rank  Trench                   Cost  Affordable  Improvement  Separated with it
           1  direct             €90,000.00  no          2.786e-1     1.400e-3
           2  second-west-cheap  €15,000.50  yes         7.200e-2     2.080e-1
           2  second-west        €20,000.00  yes         7.200e-2     2.080e-1
           4  spur                  €500.00  yes         0            2.800e-1

      Recommended within €20,000.00: second-west-cheap, for €15,000.50
        Improvement, exactly:        0.072
        Connected with it, exactly:  0.792

      """)
  })
}

fn verdict(arguments: Str, last_line: Str) -> Text {
  stdout = run_command(arguments, input: "{chain}{proposals}{last_line}").stdout
  stdout.lines().filter(line => line.starts_with("Recommended")).join("\n")
}

test "--budget replaces the map's, and the report says why nothing is recommended" with scenarios {
  with_tool(() => {
    expect verdict("- --budget 90000", each("", "budget 1"))
      == "Recommended within €90,000.00: direct, for €90,000.00"
    expect verdict("- --budget 500", "budget 90000")
      == "Recommended within €500.00: none, since no affordable trench helps"
    expect verdict("-", "budget 0")
      == "Recommended within €0.00: none, since no trench is affordable"
    expect verdict("-", "") == "Recommended: none, since no budget was given"
    expect run_command("chain --budget {each("-1", "48.000", "lots")}").exit_code == 2
  })
}

test "either lines leave the ranking and the recommendation as they are" with scenarios {
  input = "{chain}{proposals}budget 20000\n"
  with_tool(() => {
    expect run_command("-", input: "either direct second-west-cheap\n{input}either spur direct")
      == run_command("-", input: "\n{input}")
  })
}

// Returns what --plan adds to the report. It has to come just before the smallest cuts, and to
// leave the rest as it is.
fn plan_addition(options: Str, input: [u8]) -> Text {
  (head, some(tail)) = run_command("- {options}", input: input).stdout
      .cut_text("\n\nSmallest separating cuts")
    else panic("every report has its cuts")
  result = run_command("- --plan {options}", input: input)
  expect result.exit_code == 0 and result.stderr == expected_percent_warning(input.utf8_lossy())
  rest = result.stdout.strip_prefix("{head}\n\n") else panic("the report begins as before")
  rest.strip_suffix("\n\nSmallest separating cuts{tail}") else panic("the report ends as before")
}

test "--plan adds the plan and what each budget buys" with scenarios {
  with_tool(() => {
    expect plan_addition("--budget 100000 {each("", "--max-cuts 0")}", sample) == """
      Plan within €100,000.00: south-spur second-drive, for €89,000.00
        Improvement, exactly:        0.00185669608083573553685580040101888
        Connected with it, exactly:  0.99996568030303179226601082775461888
        Smallest cuts with it:       2 ducts each, 1 in all

      What each budget buys (shown rounded)
              Cost  Separated  Trenches
        €18,500.00  1.886e-3   b-yard
        €31,000.00  1.019e-3   second-drive
        €49,500.00  1.014e-3   second-drive b-yard
        €58,000.00  9.075e-4   south-spur
        €76,500.00  9.031e-4   south-spur b-yard
        €89,000.00  3.432e-5   south-spur second-drive
      """
  })
}

test "two trenches that help only together are planned if both are affordable" with scenarios {
  input = """
    keep hall gate
    place vault
    duct feed hall gate 10%
    trench in gate vault 10% 20000
    trench out vault hall 10% 30000.50
    budget 50000.50
    """
  with_tool(() => {
    expect plan_addition("", input) == """
      Plan within €50,000.50: in out, for €50,000.50
        Improvement, exactly:        0.081
        Connected with it, exactly:  0.981
        Smallest cuts with it:       2 ducts each, 2 in all

      What each budget buys (shown rounded)
              Cost  Separated  Trenches
        €50,000.50  1.900e-2   in out
      """
    expect plan_addition("--budget 50000.49", input)
      == "Plan within €50,000.49: none, since no affordable set of trenches helps"
  })
}

test "the plan obeys each either line by itself" with scenarios {
  input = """
    keep hall gate
    duct feed hall gate 10%
    either shallow deep
    trench shallow hall gate 20% 100
    trench deep hall gate 10% 300
    trench bridge hall gate 25% 150
    either deep bridge
    budget 1000
    """
  with_tool(() => {
    expect plan_addition("", input) == """
      Plan within €1,000.00: shallow bridge, for €250.00
        Improvement, exactly:        0.095
        Connected with it, exactly:  0.995
        Smallest cuts with it:       3 ducts each, 1 in all

      What each budget buys (shown rounded)
           Cost  Separated  Trenches
        €100.00  2.000e-2   shallow
        €250.00  5.000e-3   shallow bridge
      """
  })
}

test "of equally good sets, the plan is the cheapest, smallest and earliest" with scenarios {
  input = """
    keep hall gate
    place shed
    duct feed hall gate 50%
    trench free hall shed 1% 0
    trench west hall gate 50% 100
    trench east hall gate 50% 100
    trench armored hall gate 25% 200
    trench dear hall gate 12.5% 350
    budget 350
    """
  with_tool(() => {
    expect plan_addition("", input) == """
      Plan within €350.00: west armored, for €300.00
        Improvement, exactly:        0.4375
        Connected with it, exactly:  0.9375
        Smallest cuts with it:       3 ducts each, 1 in all

      What each budget buys (shown rounded)
           Cost  Separated  Trenches
        €100.00  2.500e-1   west
        €200.00  1.250e-1   armored
        €300.00  6.250e-2   west armored
      """
  })
}

test "the report says why there's no plan" with scenarios {
  with_tool(() => {
    expect plan_addition("", each("keep a b\nduct d a b 1%\n", "{chain}{proposals}"))
      == "Plan: none, since no budget was given"
    expect plan_addition("--budget 500", each(copy chain, "{chain}{proposals}"))
      == "Plan within €500.00: none, since no affordable set of trenches helps"
  })
}

test "free trenches may join up a map, even on a budget of nothing" with scenarios {
  input = "keep a b\nplace v\ntrench in a v 0 0\ntrench out v b 0 0\nbudget 0"
  with_tool(() => {
    expect plan_addition("", input) == """
      Plan within €0.00: in out, for €0.00
        Improvement, exactly:        1
        Connected with it, exactly:  1
        Smallest cuts with it:       1 duct each, 2 in all

      What each budget buys (shown rounded)
         Cost  Separated  Trenches
        €0.00  0          in out
      """
  })
}

test "--keep gives the report for just the named places" with scenarios {
  stdout = """
    Map: 10 places and 13 ducts
    Must stay connected: hall-b gate-north

    Chance
      Connected, exactly:  0.9991007320306813058661855141888
      Separated, exactly:  0.0008992679693186941338144858112
      Separated, rounded:  8.993e-4

    Combinations by number of cuts
      Cuts  Connected  Separated  Ways to choose
         0          1          0               1
         1         13          0              13
         2         75          3              78
         3        245         41             286
         4        472        243             715
         5        522        765           1,287
         6        364      1,352           1,716
         7        167      1,549           1,716
         8         51      1,236           1,287
         9         10        705             715
        10          1        285             286
        11          0         78              78
        12          0         13              13
        13          0          1               1

    Trenches by exact improvement (shown rounded)
      Rank  Trench               Cost  Affordable  Improvement  Separated with it
         1  north-spur     €72,000.00  yes         8.903e-4     8.993e-6
         2  perimeter     €140,000.00  no          8.741e-4     2.519e-5
         3  second-drive   €31,000.00  yes         8.732e-4     2.605e-5
         4  b-yard         €18,500.00  yes         4.562e-6     8.947e-4
         5  south-spur     €58,000.00  yes         2.124e-6     8.971e-4

    Recommended within €75,000.00: north-spur, for €72,000.00
      Improvement, exactly:        0.000890275289625507192476340953088
      Connected with it, exactly:  0.999991007320306813058661855141888

    Smallest separating cuts (2 ducts each, 3 in all)
      (3 not listed, because of --max-cuts)

    """
  with_tool(() => {
    expect run_command("- --keep hall-b --keep gate-north --max-cuts 0", input: sample)
      == CommandResult { stdout }
  })
}

test "--keep works with --plan and --budget, and lists places in the map's order" with scenarios {
  stdout = """
    Map: 10 places and 13 ducts
    Must stay connected: hall-a hall-c gate-south

    Chance
      Connected, exactly:  0.999004737289903316288479291392
      Separated, exactly:  0.000995262710096683711520708608
      Separated, rounded:  9.953e-4

    Combinations by number of cuts
      Cuts  Connected  Separated  Ways to choose
         0          1          0               1
         1         13          0              13
         2         76          2              78
         3        255         31             286
         4        510        205             715
         5        582        705           1,287
         6        395      1,321           1,716
         7        158      1,558           1,716
         8         34      1,253           1,287
         9          3        712             715
        10          0        286             286
        11          0         78              78
        12          0         13              13
        13          0          1               1

    Trenches by exact improvement (shown rounded)
      Rank  Trench               Cost  Affordable  Improvement  Separated with it
         1  south-spur     €58,000.00  yes         9.845e-4     1.081e-5
         2  perimeter     €140,000.00  no          9.716e-4     2.362e-5
         3  north-spur     €72,000.00  yes         2.545e-6     9.927e-4
         4  b-yard         €18,500.00  yes         5.809e-7     9.947e-4
         5  second-drive   €31,000.00  yes         4.690e-8     9.952e-4

    Recommended within €100,000.00: south-spur, for €58,000.00
      Improvement, exactly:        0.000984450220420356260611678015488
      Connected with it, exactly:  0.999989187510323672549090969407488

    Plan within €100,000.00: south-spur b-yard, for €76,500.00
      Improvement, exactly:        0.000984885566539862301671554401042432
      Connected with it, exactly:  0.999989622856443178590150845793042432
      Smallest cuts with it:       3 ducts each, 5 in all

    What each budget buys (shown rounded)
            Cost  Separated  Trenches
      €18,500.00  9.947e-4   b-yard
      €49,500.00  9.946e-4   second-drive b-yard
      €58,000.00  1.081e-5   south-spur
      €76,500.00  1.038e-5   south-spur b-yard

    Smallest separating cuts (2 ducts each, 2 in all)
      (2 not listed, because of --max-cuts)

    """
  with_tool(() => {
    expect run_command(
      "- --keep gate-south --keep hall-c --keep hall-a --plan --budget 100000 --max-cuts 0",
      input: sample,
    ) == CommandResult { stdout }
  })
}

const loop_site = """
  place vault
  keep gate hall-a hall-b
  duct drive gate vault 2%
  duct a-feed vault hall-a 1%
  duct b-feed vault hall-b 1%
  duct link hall-a hall-b 0.5%
  trench second-drive gate vault 2% 30000
  trench a-spur vault hall-a 1% 10000
  budget 30000

  """

test "--keep may name a place from a place line" with scenarios {
  stdout = """
    Map: 4 places and 4 ducts
    Must stay connected: vault gate

    Chance
      Connected, exactly:  0.98
      Separated, exactly:  0.02
      Separated, rounded:  2.000e-2

    Combinations by number of cuts
      Cuts  Connected  Separated  Ways to choose
         0          1          0               1
         1          3          1               4
         2          3          3               6
         3          1          3               4
         4          0          1               1

    Trenches by exact improvement (shown rounded)
      Rank  Trench              Cost  Affordable  Improvement  Separated with it
         1  second-drive  €30,000.00  yes         1.960e-2     4.000e-4
         2  a-spur        €10,000.00  yes         0            2.000e-2

    Recommended within €30,000.00: second-drive, for €30,000.00
      Improvement, exactly:        0.0196
      Connected with it, exactly:  0.9996

    Smallest separating cuts (1 duct each, 1 in all)
      drive

    """
  with_tool(() => {
    expect run_command("- --keep gate --keep vault", input: loop_site) == CommandResult { stdout }
  })
}

test "the named places may be connected where the map's kept places aren't" with scenarios {
  input = """
    keep gate hall-a hall-b annex
    duct drive gate hall-a 2%
    duct link hall-b annex 1%
    trench bridge hall-a hall-b 1% 20000
    budget 20000
    """
  stdout = """
    Map: 4 places and 2 ducts
    Must stay connected: hall-b annex

    Chance
      Connected, exactly:  0.99
      Separated, exactly:  0.01
      Separated, rounded:  1.000e-2

    Combinations by number of cuts
      Cuts  Connected  Separated  Ways to choose
         0          1          0               1
         1          1          1               2
         2          0          1               1

    Trenches by exact improvement (shown rounded)
      Rank  Trench        Cost  Affordable  Improvement  Separated with it
         1  bridge  €20,000.00  yes         0            1.000e-2

    Recommended within €20,000.00: none, since no affordable trench helps

    Plan within €20,000.00: none, since no affordable set of trenches helps

    Smallest separating cuts (1 duct each, 1 in all)
      link

    """
  with_tool(() => {
    expect run_command("- --keep annex --keep hall-b --plan", input: input)
      == CommandResult { stdout }
  })
}

test "--keep may name a place that looks like an option or a list" with scenarios {
  name = each("-north", "--plan", "a,b", "a=b", "Cúirt")
  input = "keep a b\nplace {name}\nduct d a b 1%\nduct e b {name} 2%"
  with_tool(() => {
    expect run_command("- --keep {name} --keep=b", input: input).stdout
      .contains("Must stay connected: b {name}\n\nChance\n  Connected, exactly:  0.98\n")
  })
}

test "a lone or repeated name exits with 2, before the map is read" with scenarios {
  with_tool(() => {
    map = each("-", "missing")
    expect run_command("{map} --keep hall-a", input: loop_site)
      == refused(2, "--keep: names only 'hall-a', and has to be given for two places or more")
    expect run_command(
      "{map} --keep hall-a {each("", "--keep gate")} --keep hall-a",
      input: loop_site,
    ) == refused(2, "--keep: names 'hall-a' twice")
  })
}

test "a name that isn't a place in the map exits with 2" with scenarios {
  name = each("b-feed", "a-spur", "Gate", "gate,vault")
  with_tool(() => {
    expect run_command("- --keep hall-a --keep {name}", input: loop_site)
      == refused(2, "--keep: the map has no place named '{name}'")
  })
}

test "a map that's refused without --keep is refused in the same way with it" with scenarios {
  input = each(
    loop_site.replace("hall-b 1%", "hall-b 101%"),
    "{loop_site}keep unreached",
    "place hall-a gate\nduct d hall-a gate 1%",
  )
  with_tool(() => {
    today = run_command("-", input: input)
    expect today.exit_code == 1
    expect run_command("- --keep hall-a --keep {each("gate", "hall-z")}", input: input) == today
  })
}

test "a named place that nothing reaches is refused at its place line" with scenarios {
  with_tool(() => {
    expect run_command("- --keep spare --keep hall", input: "{chain}place spare")
      == refused(1, "line 5: no duct or trench reaches the kept place 'spare'")
  })
}

test "a wrong command line exits with 2" with scenarios {
  with_tool(() => {
    expect run_command("x") == refused(2, "\"x\": no such file or folder")
    expect run_command("").exit_code == 2
    expect run_command("--help").stdout.contains("usage")
    expect run_command("--help").stdout.contains("--keep NAME")
  })
}

test "a reader that goes away ends the tool with 141" with scenarios {
  with_tool(() => {
    process = start_command("chain")
    process.close_output()
    expect process.wait_for_exit(1m) == 141
  })
}

// The rest of this file compares the whole report with the model's. No proof covers reading a map,
// the last tie-breaks, or printing.

fn random_map(edit rng: random.Rng) -> MapFile {
  var campus = model.with_mixed_chances(edit rng, model.random_campus(edit rng))
  campus.ducts.truncate(7)
  count = rng.between(1, 6)
  proposed = model.random_trenches(edit rng, campus.places.size, count, has_mixed_chances: true)
  MapFile { campus, trenches: proposed, budget: Euros.units(rng.below(4) * 50) }
}

fn duct_words(edit rng: random.Rng, duct: Duct) -> Text {
  (units, places) = (duct.cut_chance.units, duct.cut_chance.places)
  chance = if rng.below(2) == 0 {
    model.decimal_text(units, places)
  } else {
    "{model.decimal_text(units.mul(Nat.from_u64(100)), places)}%"
  }

  "{duct.name} p{duct.from} p{duct.to} {chance}"
}

// The lines of different kinds are mixed up, but those of one kind stay in order.
fn map_text(edit rng: random.Rng, map: MapFile, budget: Euros) -> Text {
  var kinds: List<List<Text>> = [[], [], [], ["budget {budget}"]], text = ""
  for place in map.campus.places {
    kinds[0].push("{if place.is_kept { "keep" } else { "place" }} {place.name}")
  }

  for duct in map.campus.ducts { kinds[1].push("duct {duct_words(edit rng, duct)}") }
  for trench in map.trenches {
    kinds[2].push("trench {duct_words(edit rng, trench.duct)} {trench.cost}")
  }

  for line in map.rivals {
    kinds[3].push("either {line.map(trench => map.trenches[trench].duct.name).join(" ")}")
  }

  while kinds.any(lines => not lines.is_empty()) {
    edit lines = kinds[rng.below(4)]
    if not lines.is_empty() { text.add("{lines.remove(0)}\n") }
  }

  text
}

// The positions of the kept places that no duct or trench reaches.
fn unreached_kept(map: MapFile) -> List<Size> {
  ducts = map.campus.ducts + map.trenches.map(trench => trench.duct)
  List
    .filled_by(map.campus.places.size, place => Size(place))
    .filter(place => map.campus.places[place].is_kept)
    .filter(place => ducts.all(duct => duct.from != place and duct.to != place))
}

test "a drawn map is refused exactly if nothing reaches a kept place" (seed: u64) with scenarios {
  set_time_limit(120s)
  var rng = random.new(seed), map = random_map(edit rng)

  // With fewer ducts and trenches, refusals are common.
  map.campus.ducts.truncate(rng.below(8))
  map.trenches.truncate(rng.below(4))
  input = map_text(edit rng, map, Euros.units(50))
  with_tool(() => {
    result = run_command("-", input: input)
    if unreached_kept(map).first() is some(place) {
      line = (input.lines().find("keep p{place}") else panic("it's declared")) + 1
      expect result
        == refused(1, "line {line}: no duct or trench reaches the kept place 'p{place}'")
    } else {
      expect result.exit_code == 0 and result.stderr == expected_percent_warning(input)
    }
  })
}

// The model's chances are all written to this many places, which is enough for eight ducts.
const model_places = 200

fn model_units(campus: Campus) -> Nat {
  chance = model.connection_chance(campus)
  chance.units.mul(Nat.from_u64(10).pow(model_places - chance.places))
}

fn exact(units: Nat) -> Text { model.decimal_text(units, model_places) }

fn rounded(units: Nat) -> Text {
  (Chance.of(units, model_places) else panic("it's at most 1")).rounded_text()
}

fn expected_chance(campus: Campus) -> List<Text> {
  lost = model.opposite(model_units(campus), model_places)
  [
    "Chance",
    "Connected, exactly: {exact(model_units(campus))}",
    "Separated, exactly: {exact(lost)}",
    "Separated, rounded: {rounded(lost)}",
  ]
}

fn separating_cuts(campus: Campus) -> List<List<Size>> {
  List
    .filled_by(1 << campus.ducts.size, cuts => cuts)
    .filter(cuts => not model.stays_connected(campus, cuts))
    .map(cuts => model.cut_ducts(campus, cuts))
}

fn expected_counts(campus: Campus) -> List<Text> {
  var lines: List<Text> = [
    "Combinations by number of cuts",
    "Cuts Connected Separated Ways to choose",
  ]
  separating = separating_cuts(campus)
  var ways = 1
  for size in 0..=campus.ducts.size {
    lost = separating.count(ducts => ducts.size == size)
    lines.push("{size} {ways - lost} {lost} {ways}")
    ways = ways * (campus.ducts.size - size) / (size + 1)
  }

  lines
}

// `lost` is the chance of separation with the trench dug.
data Outcome { trench: Trench, lost: Nat, gain: Nat }

fn expected_ranking(map: MapFile) -> List<Outcome> {
  outcomes = map.trenches.map(trench => {
    units = model_units(Campus { ..map.campus, ducts: map.campus.ducts + [trench.duct] })
    gain = units.checked_sub(model_units(map.campus)) else panic("a trench does no harm")
    Outcome { trench, lost: model.opposite(units, model_places), gain }
  })

  outcomes.sorted_by(
    outcome => (outcome.lost.decimal().pad_start(model_places + 1, '0'), outcome.trench.cost)
  )
}

fn expected_trenches(ranking: [Outcome], budget: Euros) -> List<Text> {
  var lines: List<Text> = [
    "Trenches by exact improvement (shown rounded)",
    "Rank Trench Cost Affordable Improvement Separated with it",
  ]
  for outcome in ranking {
    rank = 1 + ranking.count(other => other.gain.compare(outcome.gain) > 0)
    (name, cost) = (outcome.trench.duct.name, outcome.trench.cost)
    verdict = if cost <= budget { "yes" } else { "no" }
    lines.push("{rank} {name} €{cost} {verdict} {rounded(outcome.gain)} {rounded(outcome.lost)}")
  }

  lines
}

fn expected_advice(ranking: [Outcome], budget: Euros) -> List<Text> {
  title = "Recommended within €{budget}"
  best = ranking.first_where(outcome => outcome.trench.cost <= budget)
    else return ["{title}: none, since no trench is affordable"]
  if best.gain.is_zero() { return ["{title}: none, since no affordable trench helps"] }
  [
    "{title}: {best.trench.duct.name}, for €{best.trench.cost}",
    "Improvement, exactly: {exact(best.gain)}",
    "Connected with it, exactly: {exact(model.opposite(best.lost, model_places))}",
  ]
}

// The cuts may come in any order, and any of them may be the ones that are left out.
fn expect_cuts(campus: Campus, lines: [Text], limit: Int) {
  separating = separating_cuts(campus)
  fewest = separating.map(ducts => ducts.size).min() else panic("cutting them all separates")
  if fewest == 0 {
    expect lines == [
      "Smallest separating cuts",
      "None is needed: the places are apart even with every duct intact.",
    ]
    return
  }

  all = separating
    .filter(ducts => ducts.size == fewest)
    .map(ducts => ducts.map(duct => "d{duct}").join(" "))
  shown = min(limit, all.size)
  expect lines[0] == "Smallest separating cuts ({fewest.with_noun("duct")} each, {all.size} in all)"
  expect Set.of(lines[1..=shown]).intersection(Set.of(all)).size == shown
  expect lines[shown + 1..].join("\n")
    == if shown == all.size { "" } else { "({all.size - shown} not listed, because of --max-cuts)" }
}

test "every figure in the report is the model's" (seed: u64) with scenarios {
  set_time_limit(120s)
  var rng = random.new(seed), map = random_map(edit rng)

  // A kept place with no duct gets a trench, so that there's a report to compare.
  while unreached_kept(map).first() is some(from) {
    duct = model.random_duct(edit rng, "t{map.trenches.size}", map.campus.places.size)
    if duct.to != from {
      map.trenches.push(Trench { duct: Duct { ..duct, from }, cost: Euros.units(50) })
    }
  }

  budget = map.budget else panic("it has a budget")
  input = map_text(edit rng, map, budget)
  limit = if rng.below(2) == 0 { rng.below(4) } else { 99 }
  with_tool(() => {
    result = run_command("- --max-cuts {limit}", input: input)
    expect result.exit_code == 0 and result.stderr == expected_percent_warning(input)

    // The tests above cover the spacing.
    sections = result.stdout.split_text("\n\n")
      .map(section => section.lines().map(line => line.words().list().join(" ")))
    ranking = expected_ranking(map)
    expect sections.size == 6
    expect sections[0][1]
      == "Must stay connected: {map.campus.places.filter(place => place.is_kept).map(place => place.name).join(" ")}"
    expect sections[1] == expected_chance(map.campus)
    expect sections[2] == expected_counts(map.campus)
    expect sections[3] == expected_trenches(ranking, budget)
    expect sections[4] == expected_advice(ranking, budget)
    expect_cuts(map.campus, sections[5], limit)
  })
}

fn expected_plan(campus: Campus, offer: Offer) -> List<Text> {
  title = "Plan within €{offer.budget}"
  plans = model.plans(campus, offer).filter(plan => not plan.set.is_empty())
  best = plans.last() else return ["{title}: none, since no affordable set of trenches helps"]
  gain = model_units(best.dug).checked_sub(model_units(campus)) else panic("it does no harm")
  sizes = separating_cuts(best.dug).map(ducts => ducts.size)
  fewest = sizes.min() else panic("cutting them all separates")
  lines: List<Text> = [
    "{title}: {best.names}, for €{best.cost}",
    "Improvement, exactly: {exact(gain)}",
    "Connected with it, exactly: {exact(model_units(best.dug))}",
    "Smallest cuts with it: {fewest.with_noun("duct")} each, {sizes.count(size => size == fewest)} in all",
    "",
    "What each budget buys (shown rounded)",
    "Cost Separated Trenches",
  ]
  lines + plans.map(plan => {
    "€{plan.cost} {rounded(model.opposite(model_units(plan.dug), model_places))} {plan.names}"
  })
}

test "every figure in the plan is the model's" (seed: u64) with scenarios {
  set_time_limit(120s)
  var rng = random.new(seed)
  var campus = model.with_mixed_chances(edit rng, model.random_campus(edit rng))
  campus.ducts.truncate(3)
  offer = model.random_offer(edit rng, campus.places.size, 5)
  var map = MapFile { campus, trenches: offer.trenches, rivals: offer.rivals, budget: offer.budget }

  // A place that nothing reaches isn't kept, so that there's a report to compare.
  for place in unreached_kept(map) { map.campus.places[place].is_kept = false }
  if map.campus.kept_count() < 2 { return }
  input = map_text(edit rng, map, offer.budget)
  with_tool(() => {
    expect plan_addition("", input).lines().map(line => line.words().list().join(" "))
      == expected_plan(map.campus, offer)
  })
}

test "--keep gives what the map would if it were edited to keep those places" (seed: u64)
    with scenarios {
  set_time_limit(120s)
  var rng = random.new(seed), map = random_map(edit rng)
  map.rivals = if map.trenches.size > 1 { [Set.of([Size(0), 1])] } else { [] }

  // The map has to be sound as it's written, but a place that's named may have no duct or trench.
  for place in unreached_kept(map) { map.campus.places[place].is_kept = false }
  for end in [map.trenches[0].duct.from, map.trenches[0].duct.to] {
    map.campus.places[end].is_kept = true
  }

  var names = map.campus.places.map(place => place.name)
  rng.shuffle(edit names)
  names.truncate(rng.between(2, names.size))
  var edited = copy map
  for edit place in edited.campus.places { place.is_kept = names.has(place.name) }

  // With the same draws, the two texts have their lines in the same order.
  var same_rng = copy rng
  input = map_text(edit rng, map, Euros.units(100))
  edited_input = map_text(edit same_rng, edited, Euros.units(100))
  others = ["--plan", "--budget 2.50", "--max-cuts 1"].filter(_ => rng.below(2) == 0).join(" ")
  with_tool(() => {
    expect run_command("- {others} --keep {names.join(" --keep ")}", input: input)
      == run_command("- {others}", input: edited_input)
  })
}
