// Reads the planner's map. README.md describes the format.
part unreached

import unicode
import ./campus { Campus, Duct, Euros, Place, Trench, parse_euros }
import ./chance { Chance }
import ./connectivity { is_kept }

// `rivals` has the positions in `trenches` that each either line names.
pub data MapFile {
  campus: Campus,
  trenches: List<Trench>,
  rivals: List<Set<Size>>,
  budget: Euros?,
  place_line_numbers: List<Int>,    // The line that declares each place.
  missing_percent: WrittenChance?,  // A chance whose % may have been forgotten.
} where place_line_numbers.size == campus.places.size

pub data WrittenChance { line_number: Int, text: Text, value: Chance }

pub data Mistake { line_number: Int?, message: Text }

pub fn Mistake.text(self) -> Text {
  if @line_number is some(number) { "line {number}: {@message}" } else { @message }
}

// A line's words, without its comment.
data Line { number: Int, words: List<Text> }

fn Line.mistake(self, message: Str) -> Mistake { Mistake { line_number: @number, message } }

pub fn decode(bytes: [u8]) -> Str {
  if bytes.utf8() is some(text) { return text }
  at = bytes.find_invalid_utf8() else panic("some byte isn't UTF-8")
  line_number = bytes[..at].count(byte => byte == '\n') + 1
  fail Mistake { line_number, message: "the map isn't UTF-8" }
}

pub fn parse(text: Str) -> MapFile {
  claim if succeeds { is_every_kept_reached(result) }

  lines = split_lines(text)

  // Places come first and either lines last, so that a line may name what's declared further down.
  var reader = Reader {}
  for line in lines {
    if line.words[0] is "keep" | "place" { reader.add_places(line) }
  }

  for line in lines {
    match line.words[0] {
      "keep" | "place" | "either" => {}
      "duct" => reader.add_duct(line)
      "trench" => reader.add_trench(line)
      "budget" => reader.set_budget(line)
      else =>
        fail line.mistake("'{line.words[0]}' isn't keep, place, duct, trench, either or budget")
    }
  }

  for line in lines {
    if line.words[0] == "either" { reader.add_rivals(line) }
  }

  campus = Campus { places: reader.places, ducts: reader.ducts }
  if campus.kept_count() < 2 {
    fail Mistake { line_number: none, message: "the map has to keep at least two places" }
  }

  map = MapFile {
    campus,
    trenches: reader.trenches,
    rivals: reader.rivals,
    budget: reader.budget,
    place_line_numbers: reader.place_line_numbers,
    missing_percent: first_missing_percent(reader.chances),
  }

  check_kept_are_reached(map)
  map
}

// A map that never uses % is taken to mean that, and zero is the same either way.
fn first_missing_percent(chances: [WrittenChance]) -> WrittenChance? {
  if not chances.any(chance => chance.text.ends_with("%")) { return none }
  chances.first_where(chance => not chance.text.ends_with("%") and not chance.value.is_zero())
}

// Returns the lines that have words.
fn split_lines(text: Str) -> List<Line> {
  var lines = List<Line>()
  for index, content in text.lines() {
    line = Line { number: index + 1, words: words_before_comment(content) }

    // Names are printed as they are, and a stray carriage return could hide a line in a comment.
    if content.char_list().first_where(c => c != '\t' and c.is_unsafe_to_print()) is some(control) {
      fail line.mistake("the line has a control character, {code_point(control)}")
    }

    for word in line.words { check_word(line, word) }
    if not line.words.is_empty() { lines.push(line) }
  }

  lines
}

fn words_before_comment(content: Str) -> List<Text> {
  words = unicode.words(content)
  comment_start = words.find_where(word => word.starts_with("#")) else words.size
  words[..comment_start].map(word => copy word)
}

// Refuses a word that may not be what the planner took it for.
fn check_word(line: Line, word: Str) {
  // "gate#2" could be a name, or "gate" and a comment.
  if word.has('#') {
    fail line.mistake("a word can't have a #, and a comment needs a space before it")
  }

  for c in word.chars {
    if unicode.category(c) == :format or unicode.is_default_ignorable(c) {
      fail line.mistake("the line has an invisible character, {code_point(c)}")
    }
  }
}

fn code_point(c: Char) -> Text { "U+{Int(c).hex(4).upper_ascii()}" }

type Reader {
  places: List<Place> = [],
  place_by_name: Map<Text, Size> = Map(),
  place_line_numbers: List<Int> = [],  // The line that declares each place.
  ducts: List<Duct> = [],
  trenches: List<Trench> = [],
  trench_by_name: Map<Text, Size> = Map(),
  rivals: List<Set<Size>> = [],
  duct_names: Set<Text> = Set(),      // These include the trenches' names.
  chances: List<WrittenChance> = [],  // The ducts' and the trenches', in the map's order.
  budget: Euros? = none,
}

fn Reader.add_places(edit self, line: Line) {
  if line.words.size < 2 { fail line.mistake("expected: {line.words[0]} NAME...") }
  for name in line.words[1..] {
    if @place_by_name.has(name) { fail line.mistake("the place '{name}' is declared twice") }
    @place_by_name[name] = @places.size
    @places.push(Place { name, is_kept: line.words[0] == "keep" })
    @place_line_numbers.push(line.number)
  }
}

fn Reader.add_duct(edit self, line: Line) {
  if line.words.size != 5 { fail line.mistake("expected: duct NAME FROM TO CHANCE") }
  duct = @read_duct(line)
  @ducts.push(duct)
}

fn Reader.add_trench(edit self, line: Line) {
  if line.words.size != 6 {
    fail line.mistake("expected: trench NAME FROM TO CHANCE COST")
  }

  duct = @read_duct(line)
  @trench_by_name[duct.name] = @trenches.size
  @trenches.push(Trench { duct, cost: read_euros(line, line.words[5]) })
}

fn Reader.add_rivals(edit self, line: Line) {
  if line.words.size < 3 { fail line.mistake("expected: either NAME NAME...") }
  var rivals = Set<Size>()
  for name in line.words[1..] {
    trench = @trench_by_name.get(name) else fail line.mistake("no trench is named '{name}'")
    if rivals.has(trench) { fail line.mistake("the line names '{name}' twice") }
    rivals.add(trench)
  }

  @rivals.push(rivals)
}

fn Reader.set_budget(edit self, line: Line) {
  [_, amount] = line.words else fail line.mistake("expected: budget EUROS")
  if @budget is not none { fail line.mistake("the budget is given twice") }
  @budget = read_euros(line, amount)
}

// Reads the words that a duct and a trench have in common, and reserves the name.
fn Reader.read_duct(edit self, line: Line) -> Duct {
  [_, name, from_name, to_name, chance, ..] = line.words else panic("the caller counts the words")
  if @duct_names.has(name) {
    fail line.mistake("another duct or trench is named '{name}'")
  }

  @duct_names.add(name)

  from = @find_place(line, from_name)
  to = @find_place(line, to_name)
  if from == to {
    fail line.mistake("'{name}' starts and ends at the same place")
  }

  cut_chance = Chance.parse(chance)
    else fail line.mistake("'{chance}' isn't a chance from 0 to 1, such as 0.004 or 0.4%")
  @chances.push(WrittenChance { line_number: line.number, text: chance, value: cut_chance })
  Duct { name, from, to, cut_chance }
}

fn Reader.find_place(self, line: Line, name: Str) -> Size {
  @place_by_name.get(name) else fail line.mistake("no keep or place line declares '{name}'")
}

fn read_euros(line: Line, text: Str) -> Euros {
  parse_euros(text)
    else fail line.mistake("'{text}' isn't an amount in euros, such as 48000 or 48000.50")
}
