import random
import ./model

test "manholes and spurs are folded away, and come back beside their junctions" {
  // Four junctions are each joined to every other, 0 to 2 by the manholes 4 and 5. 6 is on a spur.
  campus = model.campus_of(List.filled(7, true), [
    (0, 1),
    (0, 3),
    (1, 2),
    (1, 3),
    (2, 3),
    (0, 4),
    (4, 5),
    (5, 2),
    (4, 6),
  ])
  skeleton = Skeleton(campus.neighbors())
  expect skeleton.neighbors.map(them => them.sorted())
    == [[1, 2, 3], [0, 2, 3], [0, 1, 3], [0, 1, 2]]
  expect skeleton.unfold([0, 1, 2, 3]) == [0, 1, 4, 6, 5, 2, 3]
}

test "unfolding gives each place once" (seed: u64) {
  var rng = random.new(seed)
  campus = model.random_campus(edit rng)
  skeleton = Skeleton(campus.neighbors())
  var order = List.filled_by(skeleton.neighbors.size, i => Size(i))
  rng.shuffle(edit order)
  expect skeleton.unfold(order).sorted() == List.filled_by(campus.places.size, i => Size(i))
}
