// The map, the report and the refusals with --keep.
import random
import server/scenarios { CommandResult, run_command }
import ./campus { Euros }
import ./drawn_maps { map_text, random_map, unreached_kept }
import ./main { refused, with_tool }
import ./map_file { Mistake, parse }
import ./maps { chain, chain_and_spare, sample }

const loop_site = """
  place vault
  keep gate hall-a hall-b
  duct drive gate vault 2%
  duct a-feed vault hall-a 1%
  duct b-feed vault hall-b 1%
  duct link hall-a hall-b 0.5%
  trench second-drive gate vault 2% 30000
  trench a-spur vault hall-a 1% 10000
  budget 30000

  """

test "keeping only some places changes which are kept, and nothing else" {
  expect map_file.written(keeping_only(parse(map_file.plain), ["gate", "b"]))
    == map_file.plain.replace("keep a b annex gate\nplace", "keep b gate\nplace a annex")
  expect keeping_only(parse(map_file.sample), ["Cúirt", "vault"]).campus.places
      .map(place => place.is_kept)
    == [false, true, true]
}

test "only a place can be kept, and it's spelled exactly as in the map" {
  name = each("d1", "t1", "Vault", "Cuirt", "Cu\u{301}irt", "vault ", "hall", "")
  expect keeping_only(parse(map_file.sample), ["hall-a", name, "later"]) fails UnknownPlace { name }
}

test "a place can be kept only if a duct or a trench reaches it" {
  expect keeping_only(parse(map_file.plain), ["vault", "a", "shed"]) fails Mistake {
    line_number: 2,
    message: "no duct or trench reaches the kept place 'shed'",
  }

  expect keeping_only(parse(map_file.plain), ["shed", "barn"]) fails UnknownPlace { name: "barn" }

  with_spur = parse("{map_file.plain}\ntrench spur shed b 1% 500")
  expect keeping_only(with_spur, ["a", "shed"]).campus.kept_count() == 2
}

test "--keep gives the report for just the named places" with scenarios {
  stdout = """
    Map: 10 places and 13 ducts
    Must stay connected: hall-b gate-north

    Chance
      Connected, exactly:  0.9991007320306813058661855141888
      Separated, exactly:  0.0008992679693186941338144858112
      Separated, rounded:  8.993e-4

    Combinations by number of cuts
      Cuts  Connected  Separated  Ways to choose
         0          1          0               1
         1         13          0              13
         2         75          3              78
         3        245         41             286
         4        472        243             715
         5        522        765           1,287
         6        364      1,352           1,716
         7        167      1,549           1,716
         8         51      1,236           1,287
         9         10        705             715
        10          1        285             286
        11          0         78              78
        12          0         13              13
        13          0          1               1

    Trenches by exact improvement (shown rounded)
      Rank  Trench               Cost  Affordable  Improvement  Separated with it
         1  north-spur     €72,000.00  yes         8.903e-4     8.993e-6
         2  perimeter     €140,000.00  no          8.741e-4     2.519e-5
         3  second-drive   €31,000.00  yes         8.732e-4     2.605e-5
         4  b-yard         €18,500.00  yes         4.562e-6     8.947e-4
         5  south-spur     €58,000.00  yes         2.124e-6     8.971e-4

    Recommended within €75,000.00: north-spur, for €72,000.00
      Improvement, exactly:        0.000890275289625507192476340953088
      Connected with it, exactly:  0.999991007320306813058661855141888

    Smallest separating cuts (2 ducts each, 3 in all)
      (3 not listed, because of --max-cuts)

    """
  with_tool(() => {
    expect run_command("- --keep hall-b --keep gate-north --max-cuts 0", input: sample)
      == CommandResult { stdout }
  })
}

test "--keep works with --plan and --budget, and lists places in the map's order" with scenarios {
  stdout = """
    Map: 10 places and 13 ducts
    Must stay connected: hall-a hall-c gate-south

    Chance
      Connected, exactly:  0.999004737289903316288479291392
      Separated, exactly:  0.000995262710096683711520708608
      Separated, rounded:  9.953e-4

    Combinations by number of cuts
      Cuts  Connected  Separated  Ways to choose
         0          1          0               1
         1         13          0              13
         2         76          2              78
         3        255         31             286
         4        510        205             715
         5        582        705           1,287
         6        395      1,321           1,716
         7        158      1,558           1,716
         8         34      1,253           1,287
         9          3        712             715
        10          0        286             286
        11          0         78              78
        12          0         13              13
        13          0          1               1

    Trenches by exact improvement (shown rounded)
      Rank  Trench               Cost  Affordable  Improvement  Separated with it
         1  south-spur     €58,000.00  yes         9.845e-4     1.081e-5
         2  perimeter     €140,000.00  no          9.716e-4     2.362e-5
         3  north-spur     €72,000.00  yes         2.545e-6     9.927e-4
         4  b-yard         €18,500.00  yes         5.809e-7     9.947e-4
         5  second-drive   €31,000.00  yes         4.690e-8     9.952e-4

    Recommended within €100,000.00: south-spur, for €58,000.00
      Improvement, exactly:        0.000984450220420356260611678015488
      Connected with it, exactly:  0.999989187510323672549090969407488

    Plan within €100,000.00: south-spur b-yard, for €76,500.00
      Improvement, exactly:        0.000984885566539862301671554401042432
      Connected with it, exactly:  0.999989622856443178590150845793042432
      Smallest cuts with it:       3 ducts each, 5 in all

    What each budget buys (shown rounded)
            Cost  Separated  Trenches
      €18,500.00  9.947e-4   b-yard
      €49,500.00  9.946e-4   second-drive b-yard
      €58,000.00  1.081e-5   south-spur
      €76,500.00  1.038e-5   south-spur b-yard

    Smallest separating cuts (2 ducts each, 2 in all)
      (2 not listed, because of --max-cuts)

    """
  with_tool(() => {
    expect run_command(
      "- --keep gate-south --keep hall-c --keep hall-a --plan --budget 100000 --max-cuts 0",
      input: sample,
    ) == CommandResult { stdout }
  })
}

test "--keep may name a place from a place line" with scenarios {
  stdout = """
    Map: 4 places and 4 ducts
    Must stay connected: vault gate

    Chance
      Connected, exactly:  0.98
      Separated, exactly:  0.02
      Separated, rounded:  2.000e-2

    Combinations by number of cuts
      Cuts  Connected  Separated  Ways to choose
         0          1          0               1
         1          3          1               4
         2          3          3               6
         3          1          3               4
         4          0          1               1

    Trenches by exact improvement (shown rounded)
      Rank  Trench              Cost  Affordable  Improvement  Separated with it
         1  second-drive  €30,000.00  yes         1.960e-2     4.000e-4
         2  a-spur        €10,000.00  yes         0            2.000e-2

    Recommended within €30,000.00: second-drive, for €30,000.00
      Improvement, exactly:        0.0196
      Connected with it, exactly:  0.9996

    Smallest separating cuts (1 duct each, 1 in all)
      drive

    """
  with_tool(() => {
    expect run_command("- --keep gate --keep vault", input: loop_site) == CommandResult { stdout }
  })
}

test "the named places may be connected where the map's kept places aren't" with scenarios {
  input = """
    keep gate hall-a hall-b annex
    duct drive gate hall-a 2%
    duct link hall-b annex 1%
    trench bridge hall-a hall-b 1% 20000
    budget 20000
    """
  stdout = """
    Map: 4 places and 2 ducts
    Must stay connected: hall-b annex

    Chance
      Connected, exactly:  0.99
      Separated, exactly:  0.01
      Separated, rounded:  1.000e-2

    Combinations by number of cuts
      Cuts  Connected  Separated  Ways to choose
         0          1          0               1
         1          1          1               2
         2          0          1               1

    Trenches by exact improvement (shown rounded)
      Rank  Trench        Cost  Affordable  Improvement  Separated with it
         1  bridge  €20,000.00  yes         0            1.000e-2

    Recommended within €20,000.00: none, since no affordable trench helps

    Plan within €20,000.00: none, since no affordable set of trenches helps

    Smallest separating cuts (1 duct each, 1 in all)
      link

    """
  with_tool(() => {
    expect run_command("- --keep annex --keep hall-b --plan", input: input)
      == CommandResult { stdout }
  })
}

test "--keep may name a place that looks like an option or a list" with scenarios {
  name = each("-north", "--plan", "a,b", "a=b", "Cúirt")
  input = "keep a b\nplace {name}\nduct d a b 1%\nduct e b {name} 2%"
  with_tool(() => {
    expect run_command("- --keep {name} --keep=b", input: input).stdout
      .contains("Must stay connected: b {name}\n\nChance\n  Connected, exactly:  0.98\n")
  })
}

test "a lone or repeated name exits with 2, before the map is read" with scenarios {
  with_tool(() => {
    map = each("-", "missing")
    expect run_command("{map} --keep hall-a", input: loop_site)
      == refused(2, "--keep: names only 'hall-a', and has to be given for two places or more")
    expect run_command(
      "{map} --keep hall-a {each("", "--keep gate")} --keep hall-a",
      input: loop_site,
    ) == refused(2, "--keep: names 'hall-a' twice")
  })
}

test "a name that isn't a place in the map exits with 2" with scenarios {
  name = each("b-feed", "a-spur", "Gate", "gate,vault")
  with_tool(() => {
    expect run_command("- --keep hall-a --keep {name}", input: loop_site)
      == refused(2, "--keep: the map has no place named '{name}'")
  })
}

test "a map that's refused without --keep is refused in the same way with it" with scenarios {
  input = each(
    loop_site.replace("hall-b 1%", "hall-b 101%"),
    "{loop_site}keep unreached",
    "place hall-a gate\nduct d hall-a gate 1%",
  )
  with_tool(() => {
    today = run_command("-", input: input)
    expect today.exit_code == 1
    expect run_command("- --keep hall-a --keep {each("gate", "hall-z")}", input: input) == today
  })
}

test "a named place that nothing reaches is refused at its place line" with scenarios {
  with_tool(() => {
    expect run_command("- --keep spare --keep hall", input: "{chain}place spare")
      == refused(1, "line 5: no duct or trench reaches the kept place 'spare'")
    expect run_command("- --keep spare --keep hall", input: chain_and_spare)
      == refused(1, "line 2: no duct or trench reaches the kept place 'spare'")
  })
}

test "--keep gives what the map would if it were edited to keep those places" (seed: u64)
    with scenarios {
  set_time_limit(120s)
  var rng = random.new(seed), map = random_map(edit rng)
  map.rivals = if map.trenches.size > 1 { [Set.of([Size(0), 1])] } else { [] }

  // The map has to be sound as it's written, but a place that's named may have no duct or trench.
  for place in unreached_kept(map) { map.campus.places[place].is_kept = false }
  for end in [map.trenches[0].duct.from, map.trenches[0].duct.to] {
    map.campus.places[end].is_kept = true
  }

  var names = map.campus.places.map(place => place.name)
  rng.shuffle(edit names)
  names.truncate(rng.between(2, names.size))
  var edited = copy map
  for edit place in edited.campus.places { place.is_kept = names.has(place.name) }

  // With the same draws, the two texts have their lines in the same order.
  var same_rng = copy rng
  input = map_text(edit rng, map, Euros.units(100))
  edited_input = map_text(edit same_rng, edited, Euros.units(100))
  others = ["--plan", "--budget 2.50", "--max-cuts 1"].filter(_ => rng.below(2) == 0).join(" ")
  with_tool(() => {
    expect run_command("- {others} --keep {names.join(" --keep ")}", input: input)
      == run_command("- {others}", input: edited_input)
  })
}
