// The sections of the report without --plan, on maps that are written out by hand.
import server/scenarios { CommandResult, run_command }
import ./main { with_tool }
import ./maps { chain, proposals, sample }

fn verdict(arguments: Str, last_line: Str) -> Text {
  stdout = run_command(arguments, input: "{chain}{proposals}{last_line}").stdout
  stdout.lines().filter(line => line.starts_with("Recommended")).join("\n")
}

test "--max-cuts says how many cuts it left out" with scenarios {
  with_tool(() => {
    expect run_command("chain --max-cuts 0").stdout
      .ends_with("in all)\n  (2 not listed, because of --max-cuts)\n")
    expect run_command("chain --max-cuts 1").stdout
      .ends_with("in all)\n  west\n  (1 not listed, because of --max-cuts)\n")
    expect run_command("chain --max-cuts 2") == run_command("chain")
    expect run_command("chain --max-cuts -1").exit_code == 2
  })
}

test "whatever --max-cuts is, the listed and unlisted cuts make up the total" with scenarios {
  // Any two ducts separate a ring of five halls.
  var ring = ""
  for i in 0..5 { ring.add("keep p{i}\nduct d{i} p{i} p{(i + 1) % 5} 1%\n") }
  with_tool(() => {
    limit = each(0..10)
    stdout = run_command("- --max-cuts {limit}", input: ring).stdout
    expect stdout.lines().count(line => line.starts_with("  d")) == limit
    expect stdout.ends_with("  ({10 - limit} not listed, because of --max-cuts)\n")
  })
}

test "places that are already apart need no cut" with scenarios {
  with_tool(() => {
    input = each("keep a b\ntrench t a b 1% 500", "{chain}keep a b\nduct d a b 1%")
    result = run_command("-", input: input)
    expect result.exit_code == 0
    expect result.stdout.contains("Connected, exactly:  0\n")
    expect result.stdout.ends_with("the places are apart even with every duct intact.\n")
  })
}

test "the trenches are ranked, and the best affordable one is recommended" with scenarios {
  with_tool(() => {
    expect run_command("-", input: "{chain}{proposals}budget 20000").stdout.contains("""

      Trenches by exact improvement (shown rounded)
        Rank  Trench                   Cost  Affordable  Improvement  Separated with it
           1  direct             €90,000.00  no          2.786e-1     1.400e-3
           2  second-west-cheap  €15,000.50  yes         7.200e-2     2.080e-1
           2  second-west        €20,000.00  yes         7.200e-2     2.080e-1
           4  spur                  €500.00  yes         0            2.800e-1

      Recommended within €20,000.00: second-west-cheap, for €15,000.50
        Improvement, exactly:        0.072
        Connected with it, exactly:  0.792

      """)
  })
}

test "--budget replaces the map's, and the report says why nothing is recommended" with scenarios {
  with_tool(() => {
    expect verdict("- --budget 90000", each("", "budget 1"))
      == "Recommended within €90,000.00: direct, for €90,000.00"
    expect verdict("- --budget 500", "budget 90000")
      == "Recommended within €500.00: none, since no affordable trench helps"
    expect verdict("-", "budget 0")
      == "Recommended within €0.00: none, since no trench is affordable"
    expect verdict("-", "") == "Recommended: none, since no budget was given"
    expect run_command("chain --budget {each("-1", "48.000", "lots")}").exit_code == 2
  })
}

test "either lines leave the ranking and the recommendation as they are" with scenarios {
  input = "{chain}{proposals}budget 20000\n"
  with_tool(() => {
    expect run_command("-", input: "either direct second-west-cheap\n{input}either spur direct")
      == run_command("-", input: "\n{input}")
  })
}

test "a budget that's one cent short of the cheapest trench buys none" with scenarios {
  stdout = """
    Map: 10 places and 13 ducts
    Must stay connected: hall-a hall-b hall-c gate-north gate-south

    Chance
      Connected, exactly:  0.9981089842221960567291550273536
      Separated, exactly:  0.0018910157778039432708449726464
      Separated, rounded:  1.891e-3

    Combinations by number of cuts
      Cuts  Connected  Separated  Ways to choose
         0          1          0               1
         1         13          0              13
         2         73          5              78
         3        220         66             286
         4        340        375             715
         5        188      1,099           1,287
         6         38      1,678           1,716
         7          2      1,714           1,716
         8          0      1,287           1,287
         9          0        715             715
        10          0        286             286
        11          0         78              78
        12          0         13              13
        13          0          1               1

    Trenches by exact improvement (shown rounded)
      Rank  Trench               Cost  Affordable  Improvement  Separated with it
         1  perimeter     €140,000.00  no          1.846e-3     4.545e-5
         2  south-spur     €58,000.00  no          9.835e-4     9.075e-4
         3  north-spur     €72,000.00  no          8.893e-4     1.002e-3
         4  second-drive   €31,000.00  no          8.724e-4     1.019e-3
         5  b-yard         €18,500.00  no          4.557e-6     1.886e-3

    Recommended within €18,499.99: none, since no trench is affordable

    Smallest separating cuts (2 ducts each, 5 in all)
      north-drive west-fence
      north-drive car-park
      (3 not listed, because of --max-cuts)

    """
  with_tool(() => {
    expect run_command("- --budget 18499.99 --max-cuts 2", input: sample)
      == CommandResult { stdout }
  })
}

test "a half is rounded up, and a duct that's sure to be cut counts like any other" with scenarios {
  // The map also has a byte order mark, a tab, a no-break space and CR LF line ends.
  input = "\u{feff}duct drive hall\tCúirt 0.12345%\r\nduct old hall Cúirt 100% # to be dug up\r\n\r\nkeep hall\u{a0}Cúirt\r\n"
  stdout = """
    Map: 2 places and 2 ducts
    Must stay connected: hall Cúirt

    Chance
      Connected, exactly:  0.9987655
      Separated, exactly:  0.0012345
      Separated, rounded:  1.235e-3

    Combinations by number of cuts
      Cuts  Connected  Separated  Ways to choose
         0          1          0               1
         1          2          0               2
         2          0          1               1

    Smallest separating cuts (2 ducts each, 1 in all)
      drive old

    """
  with_tool(() => {
    expect run_command("-", input: input) == CommandResult { stdout }
  })
}
