import random
import ./campus { Campus }
import ./map_file
import ./model
import ./sweep

fn chance_of(campus: Campus) -> Chance { connection_chance(sweep.diagram_of(campus)) }

test "the chance is that of trying every combination" (seed: u64) {
  var rng = random.new(seed)
  campus = model.random_campus(edit rng)
  chance = chance_of(campus)
  expect chance.units.decimal() == "{model.connected_units(campus)}"
  expect chance.places == campus.ducts.size
}

test "so it is when the chances have mixed lengths" (seed: u64) {
  var rng = random.new(seed)
  campus = model.with_mixed_chances(edit rng, model.random_campus(edit rng))
  expect chance_of(campus) == model.connection_chance(campus)
}

test "chances with different numbers of digits combine exactly" {
  map = map_file.parse("""
    keep a c
    place b
    duct ab a b 0.5
    duct bc b c 0.025
    duct ac a c 0.00000000000000000001%
    duct gone a c 1
    """)

  // Both routes are lost with a chance of (1 - 0.5 * 0.975) * 10^-22.
  expect chance_of(map.campus).complement().exact_text() == "0.{"0".repeat(22)}5125"
}

// An n by n + 1 grid is its own dual, so it's crossed the long way with a chance of exactly a half.
test "a large self-dual grid is crossed half of the time" {
  var campus = model.grid(6, 7)
  for place, edit it in campus.places { it.is_kept = place == 0 or place == 6 }
  for edit duct in campus.ducts {
    is_on_short_side = duct.from % 7 == duct.to % 7 and duct.to % 7 is 0 | 6
    if is_on_short_side { duct.cut_chance = model.tenths(0) }
  }

  expect chance_of(campus).exact_text() == "0.5"
}
