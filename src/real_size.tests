// Drawn maps of the size that planners have: 30 to 100 places, few of them kept, and chances of
// mixed lengths. They have far too many combinations to try each one.
import big { Nat }
import random
import ./campus { Campus, Duct, Place }
import ./chance { Chance }
import ./counts
import ./diagram { Diagram, connected }
import ./model
import ./reliability
import ./smallest_cuts
import ./sweep

// A grid of streets with some ducts missing and some diagonals added, and 2 to 6 kept places.
fn random_mesh(edit rng: random.Rng) -> Campus {
  columns = Size(rng.between(3, 5))
  var campus = model.grid(Size(rng.between(30 / columns + 1, 100 / columns)), columns)
  campus.ducts.retain(_ => rng.below(8) > 0)
  for place in columns + 1..campus.places.size {
    if place % columns > 0 and rng.below(8) == 0 {
      campus.ducts.push(Duct {
        name: "x{place}",
        from: place,
        to: place - columns - 1,
        cut_chance: model.tenths(5),
      })
    }
  }

  kept = rng.sample(List.filled_by(campus.places.size, i => i), Size(rng.between(2, 6)))
  for number, edit place in campus.places { place.is_kept = kept.has(number) }
  model.scrambled(campus, rng.next())
}

fn says_connected(diagram: Diagram, is_lost: [Bool]) -> Bool {
  var at = diagram.start
  for step in diagram.steps {
    at = if is_lost[step.duct] { step.nodes[at].cut } else { step.nodes[at].intact }
  }

  at == connected
}

test "the diagram agrees with a flood as a mesh is cut down to a bare tree" (seed: u64) {
  set_time_limit(120s)
  var rng = random.new(seed)
  campus = random_mesh(edit rng)
  diagram = sweep.diagram_of(campus)

  // A cut that separates is mended, so each combination is at most one duct from connected.
  var is_lost = List.filled(campus.ducts.size, false)
  for duct in 0..campus.ducts.size {
    is_lost[duct] = true
    survives = model.survives(campus, is_lost)
    expect says_connected(diagram, is_lost) == survives
    is_lost[duct] = survives
  }
}

fn survives_without(campus: Campus, ducts: [Size]) -> Bool {
  model.survives(campus, List.filled_by(campus.ducts.size, duct => ducts.has(duct)))
}

test "a mesh's counts and smallest cuts agree with a flood" (seed: u64) {
  set_time_limit(120s)
  var rng = random.new(seed)
  campus = random_mesh(edit rng)
  diagram = sweep.diagram_of(campus)
  rows = counts.by_cuts(diagram)
  expect rows[0].connected.is_zero() != survives_without(campus, [])
  expect "{rows[1].connected}"
    == "{model.file_order(campus).count(duct => survives_without(campus, [duct]))}"

  cuts = smallest_cuts.find(diagram).list()
  expect "{Set.of(cuts).size}" == "{rows[cuts[0].size].separated}"
  for cut in rng.sample(cuts, min(cuts.size, 10)) {
    expect not survives_without(campus, cut)
    for spared in cut {
      expect survives_without(campus, cut.filter(duct => duct != spared))
    }
  }
}

// The chance that neither of two things happens.
fn neither(a: Chance, b: Chance) -> Chance {
  units = model.opposite(a.units, a.places).mul(model.opposite(b.units, b.places))
  Chance.of(units, a.places + b.places) else panic("it's at most 1")
}

fn opposite(chance: Chance) -> Chance {
  neither(chance, Chance.of(Nat.zero(), 0) else panic("it's 0"))
}

// Joins two places by a network of `size` new ducts, and returns the chance that it fails to. That
// follows from the rules for parts in series and in parallel, with no sweep.
fn add_network(
  edit rng: random.Rng,
  edit campus: Campus,
  from: Size,
  to: Size,
  size: Int,
) -> Chance {
  if size == 1 {
    cut_chance = model.random_chance(edit rng)
    campus.ducts.push(Duct { name: "d{campus.ducts.size}", from, to, cut_chance })
    return cut_chance
  }

  part = rng.between(1, size - 1)
  if rng.below(5) < 2 {
    first = add_network(edit rng, edit campus, from, to, part)
    second = add_network(edit rng, edit campus, from, to, size - part)
    return neither(opposite(first), opposite(second))
  }

  middle = campus.places.size
  campus.places.push(Place { name: "p{middle}", is_kept: false })
  first = add_network(edit rng, edit campus, from, middle, part)
  second = add_network(edit rng, edit campus, middle, to, size - part)
  opposite(neither(first, second))
}

test "a large map has the chance of the small one that it reduces to" (seed: u64) {
  set_time_limit(120s)
  var rng = random.new(seed)

  // The small map has four places, each joined to every other, so no rule reduces it further.
  var small = model.campus_of(
    [true, true, rng.below(2) == 0, rng.below(2) == 0],
    [(0, 1), (2, 3), (0, 2), (3, 1), (3, 0), (1, 2)],
  )
  var large = Campus { places: small.places, ducts: [] }
  size = rng.between(10, 27)
  for edit duct in small.ducts {
    duct.cut_chance = add_network(edit rng, edit large, duct.from, duct.to, size)
  }

  diagram = sweep.diagram_of(model.scrambled(large, rng.next()))
  expect reliability.connection_chance(diagram) == model.connection_chance(small)
}
