// The campus as the planner describes it. A place is known by its position in `places`.
import ./chance { Chance }

pub type Euros = Decimal(2)

// `is_kept` marks the places that must stay connected.
pub data Place { name: Text, is_kept: Bool }

// A duct is cut as a whole, so the fibers inside it aren't modeled.
pub data Duct { name: Text, from: Size, to: Size, cut_chance: Chance }

// A proposed trench, and the duct that it would add.
pub data Trench { duct: Duct, cost: Euros } where cost.units >= 0

pub data Campus { places: List<Place>, ducts: List<Duct> }

// For each place, the others that it has a duct to.
pub type Neighbors = List<List<Size>>

pub fn Campus.kept_count(self) -> Size { @places.count(place => place.is_kept) }

// Each neighbor is listed once, in the order of the ducts. The order of the sweep depends on that.
pub fn Campus.neighbors(self) -> Neighbors {
  var found = List.filled(@places.size, Set<Size>())
  for duct in @ducts {
    found[duct.from].add(duct.to)
    found[duct.to].add(duct.from)
  }

  found.map(others => others.keys())
}

// Reads an amount such as "48000" or "48000.50". A third decimal is refused even if it's 0, since
// whoever writes "48.000" probably means forty-eight thousand.
pub fn parse_euros(text: Str) -> Euros? {
  (euros, cents) = text.cut('.')
  if not is_digits(euros) { return none }
  if cents is some(digits) and not (is_digits(digits) and digits.size <= 2) { return none }
  Euros.read(text)
}

fn is_digits(text: Str) -> Bool {
  not text.is_empty() and text.bytes.all(byte => byte.is_digit())
}

expect parse_euros("48000.5") == Euros.units(4_800_050)
expect parse_euros("0") == Euros.units(0)
expect parse_euros(each("", "-1", "48.000", "48,000", "1e3", "1.", ".5", "9".repeat(20))) is none
