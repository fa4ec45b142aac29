import random
import ./model

test "every duct is swept exactly once" (seed: u64) {
  var rng = random.new(seed)
  campus = model.random_campus(edit rng)
  expect choose(campus).ducts.sorted() == model.file_order(campus)
}

test "a grid is swept along its length, however the file lists it" {
  expect choose(model.scrambled(model.grid(5, 20), u64(each(0..5)))).width == 5
}

test "a tree is swept a branch at a time" {
  ends = List.filled_by(254, i => (Size(i / 2), Size(i + 1)))
  tree = model.campus_of(List.filled(255, true), ends)
  expect choose(model.scrambled(tree, u64(each(0..5)))).width <= 7
}

test "halls that each lead to two hubs leave only the hubs on the boundary" {
  ends = List.filled_by(200, i => (Size(i % 2), Size(2 + i / 2)))
  campus = model.campus_of(List.filled(102, true), ends)
  expect choose(model.scrambled(campus, u64(each(0..5)))).width == 2
}

// A grid with up to three manholes along each street. Some have a spur, or a doubled duct.
fn street_grid(edit rng: random.Rng, rows: Size, columns: Size) -> Campus {
  var ends = List<(Size, Size)>(), count: Size = rows * columns
  fewest = rng.below(4)
  for street in model.grid(rows, columns).ducts {
    var last = street.from
    for _ in 0..rng.between(fewest, 3) {
      ends.push((last, count))
      if rng.below(8) == 0 { ends.push((last, count)) }
      (last, count) = (count, count + 1)
      if rng.below(8) == 0 {
        ends.push((last, count))
        count += 1
      }
    }

    ends.push((last, street.to))
  }

  model.campus_of(List.filled(count, true), ends)
}

test "a street grid is swept along its length, wherever a trench goes" {
  set_time_limit(120s)
  seed = u64(each(0..50))
  var rng = random.new(seed)
  rows = Size(rng.between(3, 8))
  var campus = street_grid(edit rng, rows, Size(rng.between(8, 20)))
  campus.ducts.push(model.random_duct(edit rng, "trench", campus.places.size))

  // That takes a point for each row, one for the street in hand, and one for the trench.
  expect choose(model.scrambled(campus, seed)).effort <= F64(campus.places.size * 4.pow(rows + 2))
}
