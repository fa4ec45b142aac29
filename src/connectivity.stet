// What it means for a campus to stay connected. The claims are stated in these terms, and none of
// this is built into the program. A combination of cuts is a set of positions in `Campus.ducts`.
import big { power }
import ./campus { Campus }
import ./chance { Chance }

pub spec fn is_kept(campus: Campus, place: Int) -> Bool {
  campus.places.get(place) is some(found) and found.is_kept
}

// Some duct that isn't cut runs between these two places, in either direction.
pub spec fn are_adjacent(campus: Campus, cuts: SpecSet<Int>, a: Int, b: Int) -> Bool {
  any position, duct in campus.ducts {
    not cuts.has(position)
      and ((duct.from == a and duct.to == b) or (duct.from == b and duct.to == a))
  }
}

// The places along a route, including both of its ends.
pub spec data Route { places: List<Int> }

pub spec fn is_route(campus: Campus, cuts: SpecSet<Int>, route: Route, from: Int, to: Int) -> Bool {
  route.places.size > 0
    and route.places[0] == from
    and route.places[route.places.size - 1] == to
    and every i in 1..route.places.size {
      are_adjacent(campus, cuts, route.places[i - 1], route.places[i])
    }
}

pub spec fn can_reach(campus: Campus, cuts: SpecSet<Int>, from: Int, to: Int) -> Bool {
  opaque
  any route: Route { is_route(campus, cuts, route, from, to) }
}

// Every kept place can reach every other.
pub spec fn stays_connected(campus: Campus, cuts: SpecSet<Int>) -> Bool {
  opaque
  every a in 0..campus.places.size {
    every b in 0..campus.places.size {
      if is_kept(campus, a) and is_kept(campus, b) { can_reach(campus, cuts, a, b) }
    }
  }
}

// The list has each of the campus's ducts exactly once, and nothing else.
pub spec fn is_each_duct_once(campus: Campus, order: [Size]) -> Bool {
  order.size == campus.ducts.size
    and (every duct in order { duct < campus.ducts.size })
    and (every duct in 0..campus.ducts.size { order.has(duct) })
    and every j in 0..order.size {
      every i in 0..j { order[i] != order[j] }
    }
}

// How many combinations of exactly `size` cuts have this outcome.
pub spec fn combinations(campus: Campus, size: Int, is_connected: Bool) -> Int {
  combinations_among(campus, range_list(0, campus.ducts.size), SpecSet<Int>(), size, is_connected)
}

// The same for `more` cuts besides `cuts`. It tries both fates of each undecided duct.
pub spec fn combinations_among(
  campus: Campus,
  undecided: [Int],
  cuts: SpecSet<Int>,
  more: Int,
  is_connected: Bool,
) -> Int {
  duct =
    undecided.first() else return Int(more == 0 and stays_connected(campus, cuts) == is_connected)
  combinations_among(campus, undecided[1..], cuts, more, is_connected)
    + combinations_among(campus, undecided[1..], cuts.with_key(duct), more - 1, is_connected)
}

// This is exactly the chance that the campus stays connected, if ducts are cut independently. It
// has as many decimal places as all the ducts' chances together.
pub spec fn is_connection_chance(campus: Campus, chance: Chance) -> Bool {
  all = range_list(0, campus.ducts.size)
  chance.units.value() == connected_units(campus, all, SpecSet<Int>())
    and chance.places == all.sum(duct => decimal_places(campus, duct))
}

// Over each connected combination of the undecided ducts' fates, this adds up the product of those
// fates' chances. Each chance is a numerator, over 10 to the power of its duct's decimal places.
pub spec fn connected_units(campus: Campus, undecided: [Int], cuts: SpecSet<Int>) -> Int {
  duct = undecided.first() else return Int(stays_connected(campus, cuts))
  connected_units(campus, undecided[1..], cuts) * intact_units(campus, duct)
    + connected_units(campus, undecided[1..], cuts.with_key(duct)) * cut_units(campus, duct)
}

pub spec fn decimal_places(campus: Campus, duct: Int) -> Size {
  found = campus.ducts.get(duct) else return 0
  found.cut_chance.places
}

pub spec fn cut_units(campus: Campus, duct: Int) -> Int {
  found = campus.ducts.get(duct) else return 0
  found.cut_chance.units.value()
}

pub spec fn intact_units(campus: Campus, duct: Int) -> Int {
  power(10, decimal_places(campus, duct)) - cut_units(campus, duct)
}

// How many of the campus's ducts this combination cuts.
pub spec fn cut_count(campus: Campus, cuts: SpecSet<Int>) -> Int {
  range_list(0, campus.ducts.size).count(duct => cuts.has(duct))
}
