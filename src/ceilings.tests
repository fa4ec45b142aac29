import random
import ./campus { Duct }
import ./merging { one_hub }
import ./model

test "the ceiling is the chance with the places joined by ducts that can't be cut" (seed: u64) {
  var rng = random.new(seed), campus = model.random_campus(edit rng)
  campus.ducts.truncate(6)

  // A place may be named more than once.
  places = List.filled_by(rng.between(1, 4), _ => Size(rng.below(campus.places.size)))
  perfect = places.map(to => Duct { name: "x", from: places[0], to, cut_chance: model.tenths(0) })
  expected = model.connection_chance(Campus { ..campus, ducts: campus.ducts + perfect })
  expect (merged_chance(campus, one_hub(campus, places)) else model.tenths(10)).exact_text()
    == expected.exact_text()
}

test "there's no ceiling only if every kept place is merged" {
  campus = model.campus_of([true, true, false], [(0, 2), (2, 1)])
  expect merged_chance(campus, one_hub(campus, [2, 1, 0])) is none
  expect merged_chance(campus, one_hub(campus, [2, 1])) == model.tenths(5)
}

test "several groups are each merged by themselves" (seed: u64) {
  var rng = random.new(seed), campus = model.random_campus(edit rng)
  campus.ducts.truncate(5)
  var hubs = List<Size>(), perfect = List<Duct>()
  for place in 0..campus.places.size {
    hub: Size = if place > 0 and rng.below(2) == 0 { hubs[rng.below(place)] } else { place }
    if hub != place {
      perfect.push(Duct { name: "x", from: hub, to: place, cut_chance: model.tenths(0) })
    }

    hubs.push(hub)
  }

  expected = model.connection_chance(Campus { ..campus, ducts: campus.ducts + perfect })
  expect (merged_chance(campus, hubs) else model.tenths(10)).exact_text() == expected.exact_text()
}
