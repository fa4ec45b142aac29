import random
import ./model
import ./sweep

test "the cuts are the smallest of all that separate, each listed once" (seed: u64) {
  var rng = random.new(seed)
  campus = model.random_campus(edit rng)
  var separating = List<List<Size>>()
  for cuts in 0..1 << campus.ducts.size {
    if not model.stays_connected(campus, cuts) { separating.push(model.cut_ducts(campus, cuts)) }
  }

  fewest = separating.map(ducts => ducts.size).min() else panic("cutting them all separates")
  diagram = sweep.diagram_of(campus)
  expect find(diagram).size == fewest
  expect find(diagram).list().sorted() == separating.filter(ducts => ducts.size == fewest).sorted()
}

test "any two ducts of a ring separate it" {
  ends = List.filled_by(70, i => (Size(i), Size((i + 1) % 70)))
  diagram = sweep.diagram_of(model.campus_of(List.filled(70, true), ends))
  cuts = find(diagram).list()
  expect cuts.all(ducts => ducts.size == 2 and ducts[0] < ducts[1])
  expect cuts.size == 70 * 69 / 2 and Set.of(cuts).size == cuts.size
}

test "the first of 2^70 cuts comes at once" {
  // Two kept places are joined by 70 routes of two ducts each.
  ends = List.filled_by(140, i => (Size(i % 2), Size(2 + i / 2)))
  diagram = sweep.diagram_of(model.campus_of(List.filled_by(72, place => place < 2), ends))
  var cuts = find(diagram)
  first = cuts.next() else panic("there's a cut")
  expect first.map(duct => duct / 2) == List.filled_by(70, route => route)
}
