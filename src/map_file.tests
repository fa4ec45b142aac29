import unicode

pub const sample = """
  # Two halls and a vault.
  duct d1 hall-a vault 0.4%  # a place may be declared later

  keep hall-a	Cúirt
  place vault
  duct d2 vault Cúirt 0.01
  trench t1 Cúirt hall-a 0.5 48000.50
  budget 50000
  """

test "every part of a map is read" {
  map = parse(each(copy sample, "\u{feff}{sample.replace("\n", "\r\n")}\r\n"))
  expect map.campus.places.map(place => "{place.name} {place.is_kept}")
    == ["hall-a true", "Cúirt true", "vault false"]
  expect map.campus.ducts.map(duct => describe(duct)) == ["d1 0 2 0.004", "d2 2 1 0.01"]
  expect map.trenches.map(trench => "{describe(trench.duct)} {trench.cost}")
    == ["t1 1 0 0.5 48000.50"]
  expect map.budget == Euros.units(5_000_000)
}

fn describe(duct: Duct) -> Text {
  "{duct.name} {duct.from} {duct.to} {duct.cut_chance.exact_text()}"
}

// Adds a ninth line to the sample, and returns why that line is refused.
fn refusal(line: Str) -> Text {
  _ = parse("{sample}\n{line}") catch mistake {
    expect mistake.line_number == 9
    return mistake.message
  }

  "accepted"
}

test "a mistake is refused with its line number" {
  expect refusal("duct d3 vault Cúirt 0.01") == "accepted"
  expect refusal("dcut d3 vault Cúirt 0.01")
    == "'dcut' isn't keep, place, duct, trench, either or budget"
  expect refusal("keep") == "expected: keep NAME..."
  expect refusal("keep vault") == "the place 'vault' is declared twice"
  expect refusal("duct d3 vault Cúirt") == "expected: duct NAME FROM TO CHANCE"
  expect refusal("duct d3 vault Cúirt 1 %") == "expected: duct NAME FROM TO CHANCE"
  expect refusal("duct d3 vault Cuirt 0.01") == "no keep or place line declares 'Cuirt'"
  expect refusal("duct d3 vault vault 0.01") == "'d3' starts and ends at the same place"
  expect refusal("duct d1 vault Cúirt 0.01") == "another duct or trench is named 'd1'"
  expect refusal("duct t1 vault Cúirt 0.01") == "another duct or trench is named 't1'"
  expect refusal("duct d3 vault Cúirt 4") == "'4' isn't a chance from 0 to 1, such as 0.004 or 0.4%"
  expect refusal("trench t2 vault Cúirt 0 48 000") == "expected: trench NAME FROM TO CHANCE COST"
  expect refusal("trench t2 vault Cúirt 0 -1")
    == "'-1' isn't an amount in euros, such as 48000 or 48000.50"
  expect refusal("budget") == "expected: budget EUROS"
  expect refusal("budget 1") == "the budget is given twice"
  expect refusal("place a\u{1b}[2J") == "the line has a control character, U+001B"
  expect refusal("# old\rduct d3 vault Cúirt 0.01") == "the line has a control character, U+000D"
}

test "whichever character a comment is refused for is the one that's named" {
  set_time_limit(120s)
  for code in 0..=0x10ffff {
    c = Char.of(u32(code)) else continue
    if c == '\n' { continue }

    // These are the controls, the direction marks, the separators, and stand-ins for stray bytes.
    is_refused = code is 0..=0x08 | 0x0b..=0x1f | 0x7f..=0x9f
      or code is 0x61c | 0x200e | 0x200f | 0x202a..=0x202e | 0x2066..=0x2069
      or code is 0x2028 | 0x2029 | 0x10fe80..=0x10feff
    first = if is_refused { code.hex(4).upper_ascii() } else { "0007" }
    expect parse("#\t{c} \u{7}") fails Mistake {
      line_number: 1,
      message: "the line has a control character, U+{first}",
    }
  }
}

test "an either line may come before or after its trenches, and each stands alone" {
  more = "trench t2 vault Cúirt 0 1\ntrench vault vault Cúirt 0 1"
  map = parse("either t2 t1\n{sample}\n{more}\neither t2 vault\neither t1 t2 vault")
  expect map.rivals.map(line => line.keys().sorted()) == [[0, 1], [1, 2], [0, 1, 2]]
}

test "an either line needs two or more trenches, each named once" {
  t2 = "\ntrench t2 vault Cúirt 0 1"
  expect refusal("either t1 t2{t2}") == "accepted"
  expect refusal(each("either", "either t1", "either t1 # t2{t2}"))
    == "expected: either NAME NAME..."
  expect refusal(each("either t1 t1", "either t1 t2 t1{t2}")) == "the line names 't1' twice"
  stranger = each("d1", "vault", "T1", "t3")
  expect refusal("either t1 t2 {stranger}{t2}") == "no trench is named '{stranger}'"
}

test "a # inside a word is refused, and doesn't hide the rest of its line" {
  expect refusal(
    each("keep gate#1 gate#2", "duct d3 vault Cúirt 0.5#%", "trench t2 vault Cúirt 0 48#000")
  ) == "a word can't have a #, and a comment needs a space before it"
  expect refusal(each("#keep", "place shed #1 hall#2", "place shed\t## old")) == "accepted"
}

test "a character that can't be seen is never a place or a part of a name" {
  // A no-break space looks like a space, and a zero-width space like nothing.
  keep = each("keep a b \u{a0}", "keep a\u{a0}b\u{a0}# halls")
  map = parse("{keep}\nduct d a b 1%")
  expect map.campus.places.map(place => place.name) == ["a", "b"]
  expect refusal("duct north\u{a0}drive vault Cúirt 0") == "expected: duct NAME FROM TO CHANCE"
  expect refusal(each("keep shed \u{200b}", "duct d1\u{200b} vault Cúirt 0"))
    == "the line has an invisible character, U+200B"
  expect refusal(each("place shed # \u{200b}", "place Cu\u{301}irt-2 倉庫")) == "accepted"
}

test "a byte that isn't UTF-8 is refused with its line number" {
  // This is "Cúirt" as an editor saves it in Latin-1.
  latin_1 = concat([sample, "\nplace C", [0xfa], "irt\nplace shed\n"])
  expect decode(latin_1) fails Mistake { line_number: 9, .. }
  expect decode(concat(["keep a b\r\n\r\n# ", [0xc3]])) fails Mistake { line_number: 3, .. }
  expect decode(sample) == sample
}

test "a map with nothing to connect is refused" {
  expect parse(each("", "keep a\nplace b")) fails Mistake { line_number: none, .. }
}

test "a damaged map is refused, or its ducts join places that exist" (at: u16, new_byte: u8?) {
  var bytes = copy sample.bytes
  index = Int(at) % bytes.size
  if new_byte is some(byte) { bytes[index] = byte } else { bytes.truncate(index) }
  map = parse(bytes.utf8_lossy()) catch _ { return }
  for duct in map.campus.ducts + map.trenches.map(trench => trench.duct) {
    expect duct.from != duct.to and max(duct.from, duct.to) < map.campus.places.size
  }
}

// Each line is spelled just as `written` spells it.
pub const plain = """
  keep a b annex gate
  place shed vault
  duct west a b 0.25
  duct north annex gate 0.5
  trench east b a 0.125 48000.50
  budget 50000.25
  """

pub fn written(map: MapFile) -> Text {
  places = map.campus.places
  var lines: List<Text> = [
    "keep {places.filter(place => place.is_kept).map(place => place.name).join(" ")}",
    "place {places.filter(place => not place.is_kept).map(place => place.name).join(" ")}",
  ]
  for duct in map.campus.ducts { lines.push("duct {written_duct(places, duct)}") }
  for trench in map.trenches {
    lines.push("trench {written_duct(places, trench.duct)} {trench.cost}")
  }

  if map.budget is some(budget) { lines.push("budget {budget}") }
  lines.join("\n")
}

fn written_duct(places: [Place], duct: Duct) -> Text {
  "{duct.name} {places[duct.from].name} {places[duct.to].name} {duct.cut_chance.exact_text()}"
}

test "whatever is typed into a word, the map is refused at that line or read in full" {
  expect written(parse(plain)) == plain

  // A digit, a point or a percent sign could make another figure, which is spelled differently.
  for mark in u8('!')..=u8('~') {
    if mark is '0'..='9' | '.' | '%' { continue }
    for at in 1..=plain.size {
      if plain[at - 1].is_space() { continue }
      text = "{plain[..at]}{Char(mark)}{plain[at..]}"
      map = parse(text) catch mistake {
        // A place that's renamed is missed by the first duct that names it.
        expect mistake.line_number == plain[..at].count("\n") + 1
          or mistake.message.starts_with("no keep or place line declares")
        continue
      }

      expect written(map) == text
    }
  }
}

// What a character looks like in an editor, if it leaves no mark of its own.
fn blank_look(c: Char) -> Str? {
  match unicode.category(c) {
    :space_separator => " "
    :line_separator | :paragraph_separator => "\n"
    :control => if c == '\n' { "\n" } else if c == '\t' { " " } else { "" }
    :format => ""
    :unassigned => none
    else => if unicode.is_default_ignorable(c) { "" } else { none }
  }
}

fn reading(text: Str) -> Text? {
  map = parse(text) catch _ { return none }
  written(map)
}

test "any space is read as a space, and any other blank is refused or read as it looks" {
  set_time_limit(120s)
  for code in 0..=0x10ffff {
    c = Char.of(u32(code)) else continue
    look = blank_look(c) else continue
    for at in 0..=plain.size {
      found = reading("{plain[..at]}{c}{plain[at..]}")
      if found is none and look != " " { continue }
      expect (code.hex(4), found) == (code.hex(4), reading("{plain[..at]}{look}{plain[at..]}"))
    }
  }
}
