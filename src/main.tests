// These tests run the real main on a simulated machine.
import server/scenarios { CommandResult, run_command, start_command }

const chain = """
  keep hall gate
  place vault
  duct west hall vault 10%
  duct east vault gate 20%

  """

fn with_tool(scene: fn()) {
  scenarios.run(main, autostart: false, files: [("chain", chain)], scene)
}

test "the whole report, from a file or from standard input" with scenarios {
  stdout = """
    Map: 3 places and 2 ducts
    Must stay connected: hall gate

    Chance
      Connected, exactly:  0.72
      Separated, exactly:  0.28
      Separated, rounded:  2.800e-1

    Combinations by number of cuts
      Cuts  Connected  Separated  Ways to choose
         0          1          0               1
         1          0          2               2
         2          0          1               1

    Smallest separating cuts (1 duct each, 2 in all)
      west
      east

    """
  with_tool(() => {
    expect run_command("chain") == CommandResult { stdout }
    expect run_command("-", input: chain) == CommandResult { stdout }
  })
}

test "--max-cuts says how many cuts it left out" with scenarios {
  with_tool(() => {
    expect run_command("chain --max-cuts 0").stdout
      .ends_with("in all)\n  (2 not listed, because of --max-cuts)\n")
    expect run_command("chain --max-cuts 1").stdout
      .ends_with("in all)\n  west\n  (1 not listed, because of --max-cuts)\n")
    expect run_command("chain --max-cuts 2") == run_command("chain")
    expect run_command("chain --max-cuts -1").exit_code == 2
  })
}

test "places that are already apart need no cut" with scenarios {
  with_tool(() => {
    result = run_command("-", input: each("keep a b", "{chain}keep island"))
    expect result.exit_code == 0
    expect result.stdout.contains("Connected, exactly:  0\n")
    expect result.stdout.ends_with("the places are apart even with every duct intact.\n")
  })
}

const proposals = """
  trench spur vault shed 0 500
  trench second-west hall vault 10% 20000
  trench second-west-cheap hall vault 0.1 15000.50
  trench direct hall gate 0.5% 90000
  place shed

  """

test "the trenches are ranked, and the best affordable one is recommended" with scenarios {
  with_tool(() => {
    expect run_command("-", input: "{chain}{proposals}budget 20000").stdout.contains("""

      Trenches by exact improvement (shown rounded)
        Rank  Trench                   Cost  Affordable  Improvement  Separated with it
           1  direct             €90,000.00  no          2.786e-1     1.400e-3
           2  second-west-cheap  €15,000.50  yes         7.200e-2     2.080e-1
           2  second-west        €20,000.00  yes         7.200e-2     2.080e-1
           4  spur                  €500.00  yes         0            2.800e-1

      Recommended within €20,000.00: second-west-cheap, for €15,000.50
        Improvement, exactly:        0.072
        Connected with it, exactly:  0.792

      """)
  })
}

fn verdict(arguments: Str, last_line: Str) -> Text {
  stdout = run_command(arguments, input: "{chain}{proposals}{last_line}").stdout
  stdout.lines().filter(line => line.starts_with("Recommended")).join("\n")
}

test "--budget replaces the map's, and the report says why nothing is recommended" with scenarios {
  with_tool(() => {
    expect verdict("- --budget 90000", each("", "budget 1"))
      == "Recommended within €90,000.00: direct, for €90,000.00"
    expect verdict("- --budget 500", "budget 90000")
      == "Recommended within €500.00: none, since no affordable trench helps"
    expect verdict("-", "budget 0")
      == "Recommended within €0.00: none, since no trench is affordable"
    expect verdict("-", "") == "Recommended: none, since no budget was given"
    expect run_command("chain --budget {each("-1", "48.000", "lots")}").exit_code == 2
  })
}

test "a densely meshed map gets a warning as well as its report" with scenarios {
  // The island settles the answer at once, so the test stays quick.
  var input = "keep island\n"
  for a in 0..12 {
    input.add("keep p{a}\n")
    for b in 0..a { input.add("duct d{a}-{b} p{a} p{b} 1%\n") }
  }

  with_tool(() => {
    result = run_command("-", input: input)
    expect result.exit_code == 0 and result.stdout.contains("Smallest separating cuts")
    expect result.stderr.starts_with("fibercuts: the sweep has to track 11 boundary points")
  })
}

fn refused(exit_code: u8, message: Str) -> CommandResult {
  CommandResult { exit_code, stderr: "fibercuts: {message}\n" }
}

test "a mistake in the map exits with 1, and prints no report" with scenarios {
  with_tool(() => {
    expect run_command("-", input: "{chain}keep gate")
      == refused(1, "line 5: the place 'gate' is declared twice")
    expect run_command("-") == refused(1, "the map has to keep at least two places")
    expect run_command("-", input: [0xff]) == refused(1, "line 1: the map isn't UTF-8")
  })
}

test "a wrong command line exits with 2" with scenarios {
  with_tool(() => {
    expect run_command("x") == refused(2, "\"x\": no such file or folder")
    expect run_command("").exit_code == 2
    expect run_command("--help").stdout.contains("usage")
  })
}

test "a reader that goes away ends the tool with 141" with scenarios {
  with_tool(() => {
    process = start_command("chain")
    process.close_output()
    expect process.wait_for_exit(1m) == 141
  })
}
