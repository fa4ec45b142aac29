// Which maps the command refuses, and which odd ones it accepts. map_file.tests has each message.
import random
import server/scenarios { CommandResult, run_command }
import ./campus { Euros }
import ./drawn_maps { map_text, random_map, unreached_kept }
import ./main { refused, with_tool }
import ./maps { chain, chain_and_spare }
import ./missing_percent { expected_percent_warning }

test "a mistake in the map exits with 1, and prints no report" with scenarios {
  with_tool(() => {
    expect run_command("-", input: "{chain}keep gate")
      == refused(1, "line 5: the place 'gate' is declared twice")
    expect run_command("-") == refused(1, "the map has to keep at least two places")
    expect run_command("-", input: [0xff]) == refused(1, "line 1: the map isn't UTF-8")
  })
}

test "a line that could be misread is refused" with scenarios {
  (line, message) = each(
    (
      "trench spur hall gate 1% 48.000",
      "'48.000' isn't an amount in euros, such as 48000 or 48000.50",
    ),
    ("place gate#2", "a word can't have a #, and a comment needs a space before it"),
    ("duct north\u{200b} hall gate 1%", "the line has an invisible character, U+200B"),
    ("trench west hall gate 1% 9000", "another duct or trench is named 'west'"),
  )
  with_tool(() => {
    expect run_command("-", input: "{chain_and_spare}{line}\n") == refused(1, "line 5: {message}")
  })
}

test "a control character is refused by its code point" with scenarios {
  with_tool(() => {
    expect run_command(
      "-",
      input: "keep hall gate\nduct drive hall gate 1% # from the \u{200e}survey\n",
    ) == refused(1, "line 2: the line has a control character, U+200E")
    expect run_command(
      "-",
      input: "keep hall gate\nduct drive hall gate 1%\n#\told\u{1b} route\u{202c}\n",
    ) == refused(1, "line 3: the line has a control character, U+001B")
  })
}

test "a kept place that no duct or trench reaches is refused at its keep line" with scenarios {
  east_site = """
    # The east site
    keep hall-a gate

    keep hall-c hall-b
    place vault
    duct d hall-a gate 1%
    trench t gate vault 1% 500
    """
  with_tool(() => {
    expect run_command("-", input: "keep a b // halls\nduct d a b 1%\n")
      == refused(1, "line 1: no duct or trench reaches the kept place '//'")
    expect run_command("-", input: east_site)
      == refused(1, "line 4: no duct or trench reaches the kept place 'hall-c'")
    expect run_command("-", input: "keep a b")
      == refused(1, "line 1: no duct or trench reaches the kept place 'a'")
  })
}

test "any other mistake is reported ahead of a kept place that nothing reaches" with scenarios {
  with_tool(() => {
    expect run_command("-", input: "keep a b c\nduct d a b 1%\nduct e b cc 1%\n")
      == refused(1, "line 3: no keep or place line declares 'cc'")
    expect run_command("-", input: "keep a b\nbudget 1\nbudget 2\n")
      == refused(1, "line 3: the budget is given twice")
    expect run_command("-", input: "keep a\n")
      == refused(1, "the map has to keep at least two places")
  })
}

test "an either line that names a duct is refused at its line" with scenarios {
  input = "keep a b\nduct d a b 1%\ntrench t a b 1% 500\neither t d\nbudget 500\n"
  with_tool(() => {
    expect run_command(each("-", "- --plan"), input: "{input}{each("", "keep unreached")}")
      == refused(1, "line 4: no trench is named 'd'")
  })
}

test "a hall that only a trench reaches is accepted" with scenarios {
  site = "keep hall-a gate hall-new\nduct feed hall-a gate 1%\nbudget 50000\n"
  stdout = """
    Map: 3 places and 1 duct
    Must stay connected: hall-a gate hall-new

    Chance
      Connected, exactly:  0
      Separated, exactly:  1
      Separated, rounded:  1.000e0

    Combinations by number of cuts
      Cuts  Connected  Separated  Ways to choose
         0          0          1               1
         1          0          1               1

    Trenches by exact improvement (shown rounded)
      Rank  Trench        Cost  Affordable  Improvement  Separated with it
         1  spur    €40,000.00  yes         9.702e-1     2.980e-2

    Recommended within €50,000.00: spur, for €40,000.00
      Improvement, exactly:        0.9702
      Connected with it, exactly:  0.9702

    Smallest separating cuts
      None is needed: the places are apart even with every duct intact.

    """
  with_tool(() => {
    expect run_command("-", input: "{site}trench spur hall-a hall-new 2% 40000")
      == CommandResult { stdout }

    // Even a trench that's sure to be cut, or that costs too much, reaches its ends.
    result = run_command("-", input: "{site}trench spur hall-new gate {each("100% 1", "2% 60000")}")
    expect result.exit_code == 0 and result.stderr == ""
  })
}

test "a place that isn't kept may go unused" with scenarios {
  stdout = """
    Map: 3 places and 1 duct
    Must stay connected: a b

    Chance
      Connected, exactly:  0.99
      Separated, exactly:  0.01
      Separated, rounded:  1.000e-2

    Combinations by number of cuts
      Cuts  Connected  Separated  Ways to choose
         0          1          0               1
         1          0          1               1

    Smallest separating cuts (1 duct each, 1 in all)
      d

    """
  with_tool(() => {
    expect run_command("-", input: "keep a b\nplace spare\nduct d a b 1%\n")
      == CommandResult { stdout }
  })
}

test "kept places that each have a duct may be apart" with scenarios {
  stdout = """
    Map: 4 places and 2 ducts
    Must stay connected: a b

    Chance
      Connected, exactly:  0
      Separated, exactly:  1
      Separated, rounded:  1.000e0

    Combinations by number of cuts
      Cuts  Connected  Separated  Ways to choose
         0          0          1               1
         1          0          2               2
         2          0          1               1

    Smallest separating cuts
      None is needed: the places are apart even with every duct intact.

    """
  with_tool(() => {
    expect run_command("-", input: "keep a b\nplace u v\nduct d a u 1%\nduct e b v 1%\n")
      == CommandResult { stdout }
  })
}

test "a drawn map is refused exactly if nothing reaches a kept place" (seed: u64) with scenarios {
  set_time_limit(120s)
  var rng = random.new(seed), map = random_map(edit rng)

  // With fewer ducts and trenches, refusals are common.
  map.campus.ducts.truncate(rng.below(8))
  map.trenches.truncate(rng.below(4))
  input = map_text(edit rng, map, Euros.units(50))
  with_tool(() => {
    result = run_command("-", input: input)
    if unreached_kept(map).first() is some(place) {
      line = (input.lines().find("keep p{place}") else panic("it's declared")) + 1
      expect result
        == refused(1, "line {line}: no duct or trench reaches the kept place 'p{place}'")
    } else {
      expect result.exit_code == 0 and result.stderr == expected_percent_warning(input)
    }
  })
}
