// What --plan adds to the report.
import server/scenarios { run_command }
import ./main { with_tool }
import ./maps { chain, proposals, sample }
import ./missing_percent { expected_percent_warning }

// Returns what --plan adds to the report. It has to come just before the smallest cuts, and to
// leave the rest as it is.
pub fn plan_addition(options: Str, input: [u8]) -> Text {
  (head, some(tail)) = run_command("- {options}", input: input).stdout
      .cut_text("\n\nSmallest separating cuts")
    else panic("every report has its cuts")
  result = run_command("- --plan {options}", input: input)
  expect result.exit_code == 0 and result.stderr == expected_percent_warning(input.utf8_lossy())
  rest = result.stdout.strip_prefix("{head}\n\n") else panic("the report begins as before")
  rest.strip_suffix("\n\nSmallest separating cuts{tail}") else panic("the report ends as before")
}

test "--plan adds the plan and what each budget buys" with scenarios {
  with_tool(() => {
    expect plan_addition("--budget 100000 {each("", "--max-cuts 0")}", sample) == """
      Plan within €100,000.00: south-spur second-drive, for €89,000.00
        Improvement, exactly:        0.00185669608083573553685580040101888
        Connected with it, exactly:  0.99996568030303179226601082775461888
        Smallest cuts with it:       2 ducts each, 1 in all

      What each budget buys (shown rounded)
              Cost  Separated  Trenches
        €18,500.00  1.886e-3   b-yard
        €31,000.00  1.019e-3   second-drive
        €49,500.00  1.014e-3   second-drive b-yard
        €58,000.00  9.075e-4   south-spur
        €76,500.00  9.031e-4   south-spur b-yard
        €89,000.00  3.432e-5   south-spur second-drive
      """
  })
}

test "two trenches that help only together are planned if both are affordable" with scenarios {
  input = """
    keep hall gate
    place vault
    duct feed hall gate 10%
    trench in gate vault 10% 20000
    trench out vault hall 10% 30000.50
    budget 50000.50
    """
  with_tool(() => {
    expect plan_addition("", input) == """
      Plan within €50,000.50: in out, for €50,000.50
        Improvement, exactly:        0.081
        Connected with it, exactly:  0.981
        Smallest cuts with it:       2 ducts each, 2 in all

      What each budget buys (shown rounded)
              Cost  Separated  Trenches
        €50,000.50  1.900e-2   in out
      """
    expect plan_addition("--budget 50000.49", input)
      == "Plan within €50,000.49: none, since no affordable set of trenches helps"
  })
}

test "the plan obeys each either line by itself" with scenarios {
  input = """
    keep hall gate
    duct feed hall gate 10%
    either shallow deep
    trench shallow hall gate 20% 100
    trench deep hall gate 10% 300
    trench bridge hall gate 25% 150
    either deep bridge
    budget 1000
    """
  with_tool(() => {
    expect plan_addition("", input) == """
      Plan within €1,000.00: shallow bridge, for €250.00
        Improvement, exactly:        0.095
        Connected with it, exactly:  0.995
        Smallest cuts with it:       3 ducts each, 1 in all

      What each budget buys (shown rounded)
           Cost  Separated  Trenches
        €100.00  2.000e-2   shallow
        €250.00  5.000e-3   shallow bridge
      """
  })
}

test "of equally good sets, the plan is the cheapest, smallest and earliest" with scenarios {
  input = """
    keep hall gate
    place shed
    duct feed hall gate 50%
    trench free hall shed 1% 0
    trench west hall gate 50% 100
    trench east hall gate 50% 100
    trench armored hall gate 25% 200
    trench dear hall gate 12.5% 350
    budget 350
    """
  with_tool(() => {
    expect plan_addition("", input) == """
      Plan within €350.00: west armored, for €300.00
        Improvement, exactly:        0.4375
        Connected with it, exactly:  0.9375
        Smallest cuts with it:       3 ducts each, 1 in all

      What each budget buys (shown rounded)
           Cost  Separated  Trenches
        €100.00  2.500e-1   west
        €200.00  1.250e-1   armored
        €300.00  6.250e-2   west armored
      """
  })
}

test "the report says why there's no plan" with scenarios {
  with_tool(() => {
    expect plan_addition("", each("keep a b\nduct d a b 1%\n", "{chain}{proposals}"))
      == "Plan: none, since no budget was given"
    expect plan_addition("--budget 500", each(copy chain, "{chain}{proposals}"))
      == "Plan within €500.00: none, since no affordable set of trenches helps"
  })
}

test "free trenches may join up a map, even on a budget of nothing" with scenarios {
  input = "keep a b\nplace v\ntrench in a v 0 0\ntrench out v b 0 0\nbudget 0"
  with_tool(() => {
    expect plan_addition("", input) == """
      Plan within €0.00: in out, for €0.00
        Improvement, exactly:        1
        Connected with it, exactly:  1
        Smallest cuts with it:       1 duct each, 2 in all

      What each budget buys (shown rounded)
         Cost  Separated  Trenches
        €0.00  0          in out
      """
  })
}
