// When the command warns of a costly map or plan.
import random
import server/scenarios { CommandResult, run_command }
import ./main { with_tool }
import ./maps { cut_off, dense_map, islands, sample }
import ./model

pub fn width_warning(width: Int) -> Text {
  "fibercuts: the sweep has to track {width} boundary points at once, which on a map of this size may take a lot of time and memory\n"
}

fn plan_warning(count: Str) -> Text {
  "fibercuts: the plan has to choose among at least {count} sets of trenches, which on a map of this size may take a lot of time and memory\n"
}

// A grid with its corners kept and every duct at 1%.
fn grid_map(rows: Size, columns: Size) -> Text {
  var text = ""
  for place in 0..rows * columns {
    is_corner = [0, rows - 1].has(place / columns) and [0, columns - 1].has(place % columns)
    text.add("{if is_corner { "keep" } else { "place" }} p{place}\n")
  }

  for duct in model.grid(rows, columns).ducts {
    text.add("duct {duct.name} p{duct.from} p{duct.to} 1%\n")
  }

  text
}

// Trenches between the first two places, for one euro each.
fn twin_trenches(count: Int) -> Text {
  List.filled_by(count, i => "trench twin{i} p0 p1 1% 1\n").join("")
}

test "a densely meshed map gets a warning as well as its report" with scenarios {
  input = "{islands}{dense_map(12, 66)}"
  with_tool(() => {
    result = run_command("-", input: input)
    expect result.exit_code == 0 and result.stdout.contains("Smallest separating cuts")
    expect result.stderr.starts_with("fibercuts: the sweep has to track 11 boundary points")
  })
}

test "a warned map gets its whole report, with counts of up to twenty digits" with scenarios {
  // The ways to choose among 67 ducts, by Pascal's triangle.
  var ways = List.filled(68, u64(0)), rows = List<Text>()
  ways[0] = 1
  for _ in 0..67 {
    for cuts in reverse 1..68 { ways[cuts] += ways[cuts - 1] }
  }

  for cuts, count in ways {
    cell = "{count}".with_commas().pad_start(26)
    rows.push("{"{cuts}".pad_start(6)}          0  {cell}  {cell}")
  }

  stdout = """
    Map: 14 places and 67 ducts
    Must stay connected: island rock p0 p1 p2 p3 p4 p5 p6 p7 p8 p9 p10 p11

    Chance
      Connected, exactly:  0
      Separated, exactly:  1
      Separated, rounded:  1.000e0

    Combinations by number of cuts
      Cuts  Connected                   Separated              Ways to choose
    {rows.join("\n")}

    Smallest separating cuts
      None is needed: the places are apart even with every duct intact.

    """
  with_tool(() => {
    expect run_command("-", input: "{cut_off}{dense_map(12, 66)}")
      == CommandResult { stdout, stderr: width_warning(11) }
  })
}

test "a trench that widens the boundary to 11 points gets the warning too" with scenarios {
  // Twelve places are each joined to every other, but for one pair.
  input = "{islands}{dense_map(12, 66)}".replace("duct d1-0 p1 p0 1%\n", "")
  with_tool(() => {
    expect run_command("-", input: input).stderr == ""
    expect run_command("-", input: "{input}trench last-pair p0 p1 1% 500").stderr
      .starts_with("fibercuts: the sweep has to track 11 boundary points")
  })
}

test "the warning is that of the widest map that's swept" (seed: u64) with scenarios {
  set_time_limit(120s)
  var rng = random.new(seed), pairs = List<Text>(), today = copy islands
  for a in 0..rng.between(12, 13) {
    today.add("keep p{a}\n")
    for b in 0..a { pairs.push("{a}-{b} p{a} p{b} 1%") }
  }

  // A few pairs have a trench in place of their duct, so the widths lie around 11.
  rng.shuffle(edit pairs)
  proposed = pairs.split_off(pairs.size - rng.between(1, 3))
  for pair in pairs { today.add("duct {pair}\n") }
  with_tool(() => {
    var warnings: List<Text> = [run_command("-", input: today).stderr], input = copy today
    for pair in proposed {
      warnings.push(run_command("-", input: "{today}duct {pair}").stderr)
      input.add("trench {pair} 500\n")
    }

    // The warnings differ only in a number of two digits, so the widest sorts last.
    expect run_command("-", input: input).stderr == warnings.max()
  })
}

test "a long map gets a warning as well as its report" with scenarios {
  set_time_limit(120s)
  with_tool(() => {
    result = run_command("-", input: "{islands}{grid_map(10, each(14, 30))}")
    expect result.exit_code == 0 and result.stderr == width_warning(10)
    expect result.stdout.ends_with("the places are apart even with every duct intact.\n")
  })
}

test "the sample map and an 8 by 8 grid get no warning" with scenarios {
  with_tool(() => {
    result = run_command("-", input: each(sample, "{islands}{grid_map(8, 8)}".bytes))
    expect result.exit_code == 0 and result.stderr == ""
  })
}

test "the warning begins where 4^width times the ducts squared reaches 20 billion" with scenarios {
  set_time_limit(120s)
  (width, fewest_ducts) = each((10, 139), (9, 277), (8, 553))
  one_short = "{cut_off}{dense_map(width + 1, fewest_ducts - 2)}"
  one_more = each("duct last p0 p1 1%", "trench last p0 p1 1% 500")
  with_tool(() => {
    expect run_command("-", input: one_short).stderr == ""
    expect run_command("-", input: "{one_short}{one_more}").stderr == width_warning(width)
  })
}

test "a trench that widens a long map gets the warning, even below 11 points" with scenarios {
  input = "{islands}{dense_map(11, 200)}"
  today = input.replace("duct d3-2 p3 p2 1%\n", "")
  with_tool(() => {
    expect run_command("-", input: today).stderr == ""
    expect run_command("-", input: "{today}trench last-pair p3 p2 1% 500").stderr
      == width_warning(10)
  })
}

test "the sample map gets no warning for its plan, at any budget" with scenarios {
  with_tool(() => {
    result = run_command("- --plan --budget {each(0, 100_000, 319_500, 9_999_999)}", input: sample)
    expect result.exit_code == 0 and result.stderr == ""
  })
}

test "the plan's warning begins where the sets times the estimate reach 5 trillion" with scenarios {
  set_time_limit(120s)

  // With three trenches, 4^10 times 135 ducts squared is 19.1 billion, so it takes 262 sets.
  site = "{cut_off}{dense_map(11, 131)}budget 3\n"
  with_tool(() => {
    expect run_command("- --plan", input: "{site}{twin_trenches(11)}").stderr == ""
    result = run_command("- --plan", input: "{site}{twin_trenches(12)}")
    expect result.exit_code == 0 and result.stderr == plan_warning("298")
  })
}

test "trenches that widen the map only together get one warning, with --plan" with scenarios {
  // Twelve places are each joined to every other, but for two pairs.
  input = "{cut_off}{dense_map(12, 66)}budget 2\n"
    .replace("duct d1-0 p1 p0 1%", "trench a p1 p0 1% 1")
    .replace("duct d3-2 p3 p2 1%", "trench b p3 p2 1% 1")
  with_tool(() => {
    expect run_command("- --plan", input: input).stderr == width_warning(11)
    expect run_command(each("-", "- --plan --budget 1"), input: input).stderr == ""
    expect run_command("- --plan", input: "{input}either a b").stderr == ""
  })
}

test "forty trenches get no warning if few of their sets are allowed" with scenarios {
  site = "{dense_map(2, 1)}{twin_trenches(40)}"
  rivals = "either {List.filled_by(40, i => "twin{i}").join(" ")}"
  with_tool(() => {
    expect run_command(each("- --budget 40", "- --plan", "- --plan --budget 1"), input: site).stderr
      == ""
    expect run_command("- --plan --budget 40", input: "{site}{rivals}").stderr == ""
  })
}
