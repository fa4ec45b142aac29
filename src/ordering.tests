import random
import ./model

test "every duct is swept exactly once" (seed: u64) {
  var rng = random.new(seed)
  campus = model.random_campus(edit rng)
  expect choose(campus).ducts.sorted() == model.file_order(campus)
}

// Renumbers the places and reorders the ducts, as a planner's file might.
fn shuffled(take campus: Campus, seed: u64) -> Campus {
  var rng = random.new(seed), numbers = List.filled_by(campus.places.size, i => Size(i))
  rng.shuffle(edit numbers)
  rng.shuffle(edit campus.ducts)
  for edit duct in campus.ducts {
    (duct.from, duct.to) = (numbers[duct.from], numbers[duct.to])
  }

  campus
}

test "a grid is swept along its length, however the file lists it" {
  expect choose(shuffled(model.grid(5, 20), u64(each(0..5)))).width == 5
}

test "a tree is swept a branch at a time" {
  ends = List.filled_by(254, i => (Size(i / 2), Size(i + 1)))
  tree = model.campus_of(List.filled(255, true), ends)
  expect choose(shuffled(tree, u64(each(0..5)))).width <= 7
}

test "halls that each lead to two hubs leave only the hubs on the boundary" {
  ends = List.filled_by(200, i => (Size(i % 2), Size(2 + i / 2)))
  campus = model.campus_of(List.filled(102, true), ends)
  expect choose(shuffled(campus, u64(each(0..5)))).width == 2
}
