// When the command warns of a chance whose % may have been forgotten.
import random
import server/scenarios { CommandResult, run_command }
import ./costly { width_warning }
import ./main { with_tool }
import ./maps { chain, dense_map, islands, sample }

fn percent_warning(line: Int, chance: Str, percentage: Str) -> Text {
  "fibercuts: line {line}: the chance {chance} has no %, so it's read as {percentage}%\n"
}

// The warning that a map's text should get, worked out from its characters alone.
pub fn expected_percent_warning(input: Str) -> Text {
  var has_percentage = false, warnings = List<Text>()
  for index, line in input.lines() {
    ["duct" | "trench", _, _, _, chance, ..] = line.words().list() else continue
    if chance.has('%') {
      has_percentage = true
    } else if chance.bytes.any(digit => digit is '1'..='9') {
      (whole, after_point) = chance.cut('.')
      fraction = "{after_point else ""}000"
      percent = "{whole}{fraction[..2]}".to_int() else panic("these are digits")
      warnings.push(
        percent_warning(index + 1, chance, "{percent}.{fraction[2..]}".without_trailing_zeros())
      )
    }
  }

  if has_percentage { warnings.first() else "" } else { "" }
}

test "a forgotten % gets a warning, and the report of the map as it's read" with scenarios {
  text = sample.utf8() else panic("the sample is text")
  with_tool(() => {
    result = run_command("-", input: text.replace("0.2%", "0.2"))
    expect result.stdout.contains("Recommended within €75,000.00: north-spur")
    expect result == CommandResult {
      stdout: run_command("-", input: text.replace("0.2%", "20%")).stdout,
      stderr: percent_warning(20, "0.2", "20"),
    }
  })
}

test "the first chance that lacks its % is given as written, unless it's zero" with scenarios {
  input = """
    keep hall gate
    place vault
    duct tunnel hall vault 0.0
    trench spur hall gate 0.0040 9000
    duct fence gate vault 1
    duct drive gate vault 2%
    budget 9000
    """
  with_tool(() => {
    expect run_command("-", input: input).stderr == percent_warning(4, "0.0040", "0.4")
    expect run_command(
      "-",
      input: "keep hall gate\nduct drive hall gate 1\ntrench spur hall gate 2% 9000",
    ).stderr == percent_warning(2, "1", "100")
  })
}

test "a drawn map gets the warning exactly if it mixes the two forms" (seed: u64) with scenarios {
  set_time_limit(120s)
  var rng = random.new(seed)
  var lines: List<Text> = [
    "keep a 5%",
    "duct d a 5% 0",
    "",
    "# duct old a 5% 0.5",
    "# duct old a 5% 1%",
  ]
  for i in 0..rng.below(5) {
    digits = rng.below(1000)
    numbers: List<Text> = ["0", "0.00", "1", "1.0", "0.{digits}", "00.0{digits}0"]
    chance = "{numbers[rng.below(numbers.size)]}{"%".repeat(rng.below(2))}"
    lines.push(
      if rng.below(2) == 0 { "duct {i}% a 5% {chance} # 2%" } else { "trench {i}% a 5% {chance} 1" }
    )
  }

  rng.shuffle(edit lines)
  input = lines.join("\n")
  options = ["--plan", "--budget 1", "--keep a --keep 5%"].filter(_ => rng.below(2) == 0).join(" ")
  with_tool(() => {
    result = run_command("- {options}", input: input)
    expect result.exit_code == 0 and result.stderr == expected_percent_warning(input)
  })
}

test "the warning has every digit of a long chance" with scenarios {
  digits = "123".repeat(1000)
  with_tool(() => {
    expect run_command("-", input: "{chain}duct long hall gate 0.05{digits}").stderr
      == percent_warning(5, "0.05{digits}", "5.{digits}")
  })
}

test "a costly map's warning comes after that of a forgotten %" with scenarios {
  with_tool(() => {
    expect run_command("-", input: "{islands}duct bare p0 p1 0.5\n{dense_map(12, 66)}").stderr
      == percent_warning(5, "0.5", "50") + width_warning(11)
  })
}

test "a run that's refused gets no warning of a forgotten %" with scenarios {
  (options, last_line) = each(
    ("", "dcut"),
    ("", "keep barn"),
    ("--keep hall", ""),
    ("--keep hall --keep barn", ""),
    ("--keep hall --keep barn", "place barn"),
  )
  with_tool(() => {
    result = run_command("- {options}", input: "{chain}duct d hall gate 0.2\n{last_line}")
    expect result.exit_code != 0
    expect result == run_command("- {options}", input: "{chain}duct d hall gate 0.2%\n{last_line}")
  })
}
