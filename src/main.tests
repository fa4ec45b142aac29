// The command's input, output and exit codes. Other files of tests use these two helpers too.
import server/scenarios { CommandResult, run_command, start_command }
import ./maps { chain }

// In the scene, `run_command` runs the real main, on a simulated machine that has the file "chain".
pub fn with_tool(scene: fn()) {
  scenarios.run(main, autostart: false, files: [("chain", chain)], scene)
}

pub fn refused(exit_code: u8, message: Str) -> CommandResult {
  CommandResult { exit_code, stderr: "fibercuts: {message}\n" }
}

test "the whole report, from a file or from standard input" with scenarios {
  stdout = """
    Map: 3 places and 2 ducts
    Must stay connected: hall gate

    Chance
      Connected, exactly:  0.72
      Separated, exactly:  0.28
      Separated, rounded:  2.800e-1

    Combinations by number of cuts
      Cuts  Connected  Separated  Ways to choose
         0          1          0               1
         1          0          2               2
         2          0          1               1

    Smallest separating cuts (1 duct each, 2 in all)
      west
      east

    """
  with_tool(() => {
    expect run_command("chain") == CommandResult { stdout }
    expect run_command("-", input: chain) == CommandResult { stdout }
  })
}

test "a wrong command line exits with 2" with scenarios {
  with_tool(() => {
    expect run_command("x") == refused(2, "\"x\": no such file or folder")
    expect run_command("").exit_code == 2
    expect run_command("--help").stdout.contains("usage")
    expect run_command("--help").stdout.contains("--keep NAME")
  })
}

test "a reader that goes away ends the tool with 141" with scenarios {
  with_tool(() => {
    process = start_command("chain")
    process.close_output()
    expect process.wait_for_exit(1m) == 141
  })
}
