// These tests run the real main on a simulated machine.
import server/scenarios { CommandResult, run_command, start_command }

const chain = """
  keep hall gate
  place vault
  duct west hall vault 10%
  duct east vault gate 20%

  """

fn with_tool(scene: fn()) {
  scenarios.run(main, autostart: false, files: [("chain", chain)], scene)
}

test "the whole report, from a file or from standard input" with scenarios {
  stdout = """
    Map: 3 places and 2 ducts
    Must stay connected: hall gate

    Chance
      Connected, exactly:  0.72
      Separated, exactly:  0.28
      Separated, rounded:  2.800e-1

    Combinations by number of cuts
      Cuts  Connected  Separated  Ways to choose
         0          1          0               1
         1          0          2               2
         2          0          1               1

    Smallest separating cuts: 2 of 1 duct each
      west
      east

    """
  with_tool(() => {
    expect run_command("chain") == CommandResult { stdout }
    expect run_command("-", input: chain) == CommandResult { stdout }
  })
}

test "--max-cuts says how many cuts it left out" with scenarios {
  with_tool(() => {
    expect run_command("chain --max-cuts 0").stdout
      .ends_with("each\n  (2 not listed, because of --max-cuts)\n")
    expect run_command("chain --max-cuts 1").stdout
      .ends_with("each\n  west\n  (1 not listed, because of --max-cuts)\n")
    expect run_command("chain --max-cuts 2") == run_command("chain")
    expect run_command("chain --max-cuts -1").exit_code == 2
  })
}

test "places that are already apart need no cut" with scenarios {
  with_tool(() => {
    result = run_command("-", input: each("keep a b", "{chain}keep island"))
    expect result.exit_code == 0
    expect result.stdout.contains("Connected, exactly:  0\n")
    expect result.stdout.ends_with("the places are apart even with every duct intact.\n")
  })
}

fn refused(exit_code: u8, message: Str) -> CommandResult {
  CommandResult { exit_code, stderr: "fibercuts: {message}\n" }
}

test "a mistake in the map exits with 1, and prints no report" with scenarios {
  with_tool(() => {
    expect run_command("-", input: "{chain}keep gate")
      == refused(1, "line 5: the place 'gate' is declared twice")
    expect run_command("-") == refused(1, "the map has to keep at least two places")
    expect run_command("-", input: [0xff]) == refused(1, "the map isn't UTF-8")
  })
}

test "a wrong command line exits with 2" with scenarios {
  with_tool(() => {
    expect run_command("x") == refused(2, "\"x\": no such file or folder")
    expect run_command("").exit_code == 2
    expect run_command("--help").stdout.contains("usage")
  })
}

test "a reader that goes away ends the tool with 141" with scenarios {
  with_tool(() => {
    process = start_command("chain")
    process.close_output()
    expect process.wait_for_exit(1m) == 141
  })
}
