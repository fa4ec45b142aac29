import random
import ./model
import ./sweep

fn rows_of(campus: Campus) -> List<Row> { by_cuts(sweep.diagram_of(campus)) }

test "the counts are those of trying every combination" (seed: u64) {
  var rng = random.new(seed)
  campus = model.random_campus(edit rng)
  var surviving = List.filled(campus.ducts.size + 1, 0), lost = copy surviving
  for cuts in 0..1 << campus.ducts.size {
    size = model.cut_ducts(campus, cuts).size
    if model.stays_connected(campus, cuts) { surviving[size] += 1 } else { lost[size] += 1 }
  }

  expect rows_of(campus).map(row => "{row.connected} {row.separated} {row.ways}")
    == List.filled_by(lost.size, i => "{surviving[i]} {lost[i]} {surviving[i] + lost[i]}")
}

test "a grid's barest survivors are its spanning trees" {
  // The 6 by 6 grid has 60 ducts, and a tree needs 35. The count is from OEIS A007341.
  rows = rows_of(model.grid(6, 6))
  expect rows[25].connected.decimal() == "32565539635200"
  expect rows[26].connected.is_zero()
}

test "counts may be far larger than a machine word" {
  rows = rows_of(model.campus_of([true, true], List.filled(100, (Size(0), Size(1)))))
  expect rows[50].connected.decimal() == "100891344545564193334812497256"
  expect rows.map(row => row.separated.decimal()).join("") == "{"0".repeat(100)}1"
}
