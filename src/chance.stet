// Chances as exact decimals, with as many digits as they need.
import big { Nat, power }
import system

// The number units / 10^places, which is from 0 to 1.
pub type Chance { pub readonly units: Nat, pub readonly places: Size }
  claim @units.value() <= power(10, @places)

// Compares the two fractions by multiplying across.
pub spec fn exceeds(a: Chance, b: Chance) -> Bool {
  a.units.value() * power(10, b.places) > b.units.value() * power(10, a.places)
}

// Says that difference = a - b, once both are written to the same number of places.
pub spec fn is_difference(difference: Chance, a: Chance, b: Chance) -> Bool {
  difference.places == max(a.places, b.places)
    and difference.units.value()
      == a.units.value() * power(10, difference.places - a.places)
        - b.units.value() * power(10, difference.places - b.places)
}

// The units of a certainty, at this many decimal places.
fn whole(places: Size) -> Nat { Nat.from_u64(10).pow(places) }

// Returns none for more than 1.
pub fn Chance.of(take units: Nat, places: Size) -> Chance? {
  claim (result is not none) == (old units.value() <= power(10, places))
  claim if result is some(chance) { chance.units == old units and chance.places == places }

  if units.compare(whole(places)) > 0 { return none }
  Chance { units, places }
}

// Reads "0.004" or "0.4%". Returns none for anything else, or for more than 1.
pub fn Chance.parse(text: Str) -> Chance? {
  (before_point, after_point) = (text.strip_suffix("%") else text).cut('.')
  if before_point.is_empty() or after_point is some("") { return none }

  // Trailing zeros would only lengthen every product that this chance goes into.
  var fraction = after_point else ""
  while fraction.strip_suffix("0") is some(shorter) { fraction = shorter }

  units = try Nat.parse_decimal("{before_point}{fraction}", system.no_limit)
  Chance.of(units, fraction.size + if text.ends_with("%") { 2 } else { 0 })
}

pub fn Chance.is_zero(self) -> Bool { @units.is_zero() }

// The chance that it doesn't happen, at the same number of places.
pub fn Chance.complement(self) -> Chance {
  claim result.places == @places and result.units.value() + @units.value() == power(10, @places)

  units = whole(@places).checked_sub(@units) else panic("a chance is at most 1")
  Chance { units, places: @places }
}

// This chance's units at `extra` more places.
fn Chance.padded(self, extra: Size) -> Nat { @units.mul(whole(extra)) }

pub fn Chance.is_above(self, other: Chance) -> Bool {
  claim result == exceeds(self, other)

  @padded(other.places).compare(other.padded(@places)) > 0
}

// Returns none if `other` is the greater.
pub fn Chance.minus(self, other: Chance) -> Chance? {
  claim if result is some(difference) { is_difference(difference, self, other) }

  places = max(@places, other.places)
  Chance.of(try @padded(places - @places).checked_sub(other.padded(places - other.places)), places)
}

// Every digit, as in "0.000012345".
pub fn Chance.exact_text(self) -> Text { decimal_text(@units, @places) }

// Every digit, as in "0.0012345%".
pub fn Chance.percent_text(self) -> Text { "{decimal_text(@padded(2), @places)}%" }

fn decimal_text(units: Nat, places: Size) -> Text {
  digits = units.decimal().pad_start(places + 1, '0')
  point = digits.size - places
  "{digits[..point]}.{digits[point..]}0".without_trailing_zeros()
}

// Four significant digits, with a half rounded up, as in "1.235e-5". Only zero is shown as "0".
pub fn Chance.rounded_text(self) -> Text {
  if @is_zero() { return "0" }
  digits = @units.decimal()
  first_five = digits.first_bytes(5).pad_end(5, '0').to_int() else panic("these are digits")
  rounded = "{(first_five + 5) / 10}"

  // 9.9995 rounds to 10.000, which has one more digit before the point.
  exponent = digits.size - 1 - @places + (rounded.size - 4)
  "{rounded[..1]}.{rounded[1..4]}e{exponent}"
}
