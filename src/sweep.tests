import random
import ./model

fn expect_every_combination_matches(campus: Campus, order: [Size]) {
  diagram = build(campus, order)
  for cuts in 0..1 << campus.ducts.size {
    var at = diagram.start
    for step in diagram.steps {
      at = if model.is_cut(cuts, step.duct) { step.nodes[at].cut } else { step.nodes[at].intact }
    }

    expect at == if model.stays_connected(campus, cuts) { connected } else { separated }
  }
}

test "the diagram agrees with a flood, whatever the order of the sweep" (seed: u64) {
  var rng = random.new(seed)
  campus = model.random_campus(edit rng)
  var order = model.file_order(campus)
  rng.shuffle(edit order)
  expect_every_combination_matches(campus, order)
}

test "the diagram agrees with a flood on every simple map of four places" {
  pairs: List<(Size, Size)> = [(0, 1), (2, 3), (0, 2), (3, 1), (3, 0), (1, 2)]
  for kept in 0..16 {
    is_kept = List.filled_by(4, place => (kept >> place) & 1 == 1)
    if is_kept.count(it => it) < 2 { continue }
    for dug in 0..64 {
      var ends = List<(Size, Size)>()
      for i, pair in pairs {
        if (dug >> i) & 1 == 1 { ends.push(pair) }
      }

      campus = model.campus_of(is_kept, ends)
      expect_every_combination_matches(campus, model.file_order(campus))
    }
  }
}

test "a ring's combinations share a few nodes, however long it is" {
  ends = List.filled_by(100, i => (Size(i), Size((i + 1) % 100)))
  campus = model.campus_of(List.filled(100, true), ends)
  expect build(campus, model.file_order(campus)).steps.all(step => step.nodes.size <= 4)
}

test "an order that leaves out a duct, repeats one or makes one up is caught" {
  campus = model.campus_of([true, true], List.filled(3, (Size(0), Size(1))))
  expect has_each_duct_once(campus, [2, 0, 1])
  orders: List<List<Size>> = [[], [0, 1], [0, 1, 1], [0, 1, 2, 0], [0, 1, 3]]
  expect orders.all(order => not has_each_duct_once(campus, order))
}
