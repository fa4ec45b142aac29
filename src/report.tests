// The sections of the report without --plan, on maps that are written out by hand.
import server/scenarios { run_command }
import ./main { with_tool }
import ./maps { chain, proposals }

fn verdict(arguments: Str, last_line: Str) -> Text {
  stdout = run_command(arguments, input: "{chain}{proposals}{last_line}").stdout
  stdout.lines().filter(line => line.starts_with("Recommended")).join("\n")
}

test "--max-cuts says how many cuts it left out" with scenarios {
  with_tool(() => {
    expect run_command("chain --max-cuts 0").stdout
      .ends_with("in all)\n  (2 not listed, because of --max-cuts)\n")
    expect run_command("chain --max-cuts 1").stdout
      .ends_with("in all)\n  west\n  (1 not listed, because of --max-cuts)\n")
    expect run_command("chain --max-cuts 2") == run_command("chain")
    expect run_command("chain --max-cuts -1").exit_code == 2
  })
}

test "whatever --max-cuts is, the listed and unlisted cuts make up the total" with scenarios {
  // Any two ducts separate a ring of five halls.
  var ring = ""
  for i in 0..5 { ring.add("keep p{i}\nduct d{i} p{i} p{(i + 1) % 5} 1%\n") }
  with_tool(() => {
    limit = each(0..10)
    stdout = run_command("- --max-cuts {limit}", input: ring).stdout
    expect stdout.lines().count(line => line.starts_with("  d")) == limit
    expect stdout.ends_with("  ({10 - limit} not listed, because of --max-cuts)\n")
  })
}

test "places that are already apart need no cut" with scenarios {
  with_tool(() => {
    input = each("keep a b\ntrench t a b 1% 500", "{chain}keep a b\nduct d a b 1%")
    result = run_command("-", input: input)
    expect result.exit_code == 0
    expect result.stdout.contains("Connected, exactly:  0\n")
    expect result.stdout.ends_with("the places are apart even with every duct intact.\n")
  })
}

test "the trenches are ranked, and the best affordable one is recommended" with scenarios {
  with_tool(() => {
    expect run_command("-", input: "{chain}{proposals}budget 20000").stdout.contains("""

      Trenches by exact improvement (shown rounded)
        Rank  Trench                   Cost  Affordable  Improvement  Separated with it
           1  direct             €90,000.00  no          2.786e-1     1.400e-3
           2  second-west-cheap  €15,000.50  yes         7.200e-2     2.080e-1
           2  second-west        €20,000.00  yes         7.200e-2     2.080e-1
           4  spur                  €500.00  yes         0            2.800e-1

      Recommended within €20,000.00: second-west-cheap, for €15,000.50
        Improvement, exactly:        0.072
        Connected with it, exactly:  0.792

      """)
  })
}

test "--budget replaces the map's, and the report says why nothing is recommended" with scenarios {
  with_tool(() => {
    expect verdict("- --budget 90000", each("", "budget 1"))
      == "Recommended within €90,000.00: direct, for €90,000.00"
    expect verdict("- --budget 500", "budget 90000")
      == "Recommended within €500.00: none, since no affordable trench helps"
    expect verdict("-", "budget 0")
      == "Recommended within €0.00: none, since no trench is affordable"
    expect verdict("-", "") == "Recommended: none, since no budget was given"
    expect run_command("chain --budget {each("-1", "48.000", "lots")}").exit_code == 2
  })
}

test "either lines leave the ranking and the recommendation as they are" with scenarios {
  input = "{chain}{proposals}budget 20000\n"
  with_tool(() => {
    expect run_command("-", input: "either direct second-west-cheap\n{input}either spur direct")
      == run_command("-", input: "\n{input}")
  })
}
