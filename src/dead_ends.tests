import random
import ./merging
import ./model

test "all of a dead end goes to its outermost entrance" {
  // The kept places are 4 and 5. Off 3 hangs the ring 3-0-1, and off that the spur 1-2-6.
  campus = model.campus_of(
    [false, false, false, false, true, true, false],
    [(4, 3), (3, 5), (3, 0), (0, 1), (1, 3), (1, 2), (2, 6)],
  )
  expect hubs(campus) == [3, 3, 3, 3, 4, 5, 3]
}

test "merging the dead ends leaves the chance as it is" (seed: u64) {
  var rng = random.new(seed), campus = model.random_campus(edit rng)
  campus.ducts.truncate(7)
  expect model.connection_chance(merging.merge(campus, hubs(campus))).exact_text()
    == model.connection_chance(campus).exact_text()
}
