import random
import ./model

fn read(text: Str) -> Chance { Chance.parse(text) else panic("the test's chance is valid") }

test "a chance is a decimal or a percentage" {
  expect read("0.004").exact_text() == "0.004"
  expect read("0.4%").exact_text() == "0.004"
  expect read("12.50%").exact_text() == "0.125"
  expect read(each("0", "0.000", "0%")).exact_text() == "0"
  expect read(each("1", "1.0", "100%")).exact_text() == "1"
}

test "anything else is refused" {
  expect Chance.parse(
    each("", "%", ".", ".5", "0.", "0.1.2", "-0.1", "+0.1", "0,1", "1e-3", "1%%", "0.1 ", "NaN")
  ) is none
}

test "more than a certainty is refused" {
  expect Chance.parse(each("2", "10", "101%", "1.0000000000000000000000001")) is none
}

test "no digit is lost, however many there are" {
  text = "0.{"0".repeat(6000)}7"
  expect read(text).exact_text() == text
  expect read(text).complement().exact_text() == "0.{"9".repeat(6000)}3"
}

test "what's printed reads back the same" (units: u16, extra_places: u8) {
  chance = Chance.of(Nat.from_u64(units), 5 + Int(extra_places)) else panic("it's below 1")
  expect read(chance.exact_text()).exact_text() == chance.exact_text()
  expect chance.complement().complement() == chance
}

test "a chance of any length is read and printed with every digit" (seed: u64) {
  var rng = random.new(seed)
  chance = model.random_chance(edit rng)
  text = model.decimal_text(chance.units, chance.places)
  percentage = model.decimal_text(chance.units.mul(Nat.from_u64(100)), chance.places)
  expect chance.exact_text() == text
  expect read(text).exact_text() == text
  expect read("{percentage}%").exact_text() == text
}

test "a rounded figure is the nearest with four digits" (units: u32, extra_places: u8) {
  if units == 0 { return }
  places = 10 + Int(extra_places)
  chance = Chance.of(Nat.from_u64(units), places) else panic("it's below 1")
  (mantissa, some(exponent)) = chance.rounded_text().cut('e') else panic("it has an exponent")
  digits = mantissa.replace(".", "").to_int() else panic("these are digits")
  expect 1000 <= digits <= 9999 and mantissa.find('.') == 1

  // The last digit is worth `step` thousandths of a unit. A half is rounded up.
  step = Int(10).pow((exponent.to_int() else panic("these are digits")) + places)
  expect -step < 2 * (digits * step - Int(units) * 1000) <= step
}

test "rounding keeps four significant digits" {
  expect read("0").rounded_text() == "0"
  expect read("1").rounded_text() == "1.000e0"
  expect read("0.5").rounded_text() == "5.000e-1"
  expect read("0.000012344999").rounded_text() == "1.234e-5"
  expect read("0.000012345").rounded_text() == "1.235e-5"
  expect read("0.0099995").rounded_text() == "1.000e-2"
  expect read("0.{"0".repeat(999)}2").rounded_text() == "2.000e-1000"
}

test "chances are compared and subtracted by value, whatever their places" {
  expect read("0.5").is_above(read("0.4999")) and not read("0.4999").is_above(read("0.5"))
  expect not read("0.5").is_above(read("50%")) and not read("50%").is_above(read("0.5"))
  expect read("0.5").minus(read("0.125"))?.exact_text() == "0.375"
  expect read("0.125").minus(read("0.1"))?.exact_text() == "0.025"
  expect read("0.125").minus(read("0.5")) is none
}
