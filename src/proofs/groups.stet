// Sorts the places into groups, by joining the ends of one intact duct at a time. Once every duct
// has had its turn, two places share a group exactly if there's a route between them.
import ../campus { Campus }
import ../connectivity {
  Route, are_adjacent, can_reach, is_each_duct_once, is_kept, is_route, stays_connected,
}

// The ends of a sweep's ducts, in its order.
pub spec data Ends { duct: Int, from: Int, to: Int }

pub spec fn are_ends_of(campus: Campus, order: [Ends]) -> Bool {
  (every ends in order {
    campus.ducts.get(ends.duct) is some(duct) and duct.from == ends.from and duct.to == ends.to
  })
    and every duct in 0..campus.ducts.size {
      any ends in order { ends.duct == duct }
    }
}

// The place that stands for this place's group, after the first `at` ducts.
pub spec fn group(order: [Ends], cuts: SpecSet<Int>, at: Int, place: Int) -> Int {
  decreases at

  if at <= 0 or at > order.size { return place }
  ends = order[at - 1]
  before = group(order, cuts, at - 1, place)
  if not cuts.has(ends.duct) and before == group(order, cuts, at - 1, ends.to) {
    group(order, cuts, at - 1, ends.from)
  } else {
    before
  }
}

// One of the first `at` ducts ends at this place.
pub spec fn is_met(order: [Ends], at: Int, place: Int) -> Bool {
  decreases at

  0 < at <= order.size
    and (order[at - 1].from == place or order[at - 1].to == place or is_met(order, at - 1, place))
}

// How many ends the ducts from `at` on have at this place.
pub spec fn ends_ahead(order: [Ends], at: Int, place: Int) -> Int {
  decreases order.size - at
  claim result >= 0

  ends = order.get(at) else return 0
  Int(ends.from == place) + Int(ends.to == place) + ends_ahead(order, at + 1, place)
}

pub proof fn groups_only_merge(order: [Ends], cuts: SpecSet<Int>, at: Int, a: Int, b: Int) {
  require 0 <= at <= order.size, group(order, cuts, at, a) == group(order, cuts, at, b)
  decreases order.size - at
  claim group(order, cuts, order.size, a) == group(order, cuts, order.size, b)

  if at < order.size { groups_only_merge(order, cuts, at + 1, a, b) }
}

pub proof fn unmet_is_alone(order: [Ends], cuts: SpecSet<Int>, at: Int, place: Int, other: Int) {
  require 0 <= at <= order.size, not is_met(order, at, place)
  decreases at
  claim (group(order, cuts, at, other) == place) == (other == place)

  if at > 0 {
    unmet_is_alone(order, cuts, at - 1, place, other)
    unmet_is_alone(order, cuts, at - 1, place, order[at - 1].from)
    unmet_is_alone(order, cuts, at - 1, place, order[at - 1].to)
  }
}

// No duct from `at` on touches this group.
pub spec fn is_closed(order: [Ends], cuts: SpecSet<Int>, at: Int, closed: Int) -> Bool {
  every i in max(at, 0)..order.size {
    group(order, cuts, at, order[i].from) != closed
      and group(order, cuts, at, order[i].to) != closed
  }
}

pub proof fn closed_never_grows(
  order: [Ends],
  cuts: SpecSet<Int>,
  at: Int,
  later: Int,
  closed: Int,
  place: Int,
) {
  require 0 <= at <= later <= order.size, is_closed(order, cuts, at, closed)
  decreases later
  claim (group(order, cuts, later, place) == closed) == (group(order, cuts, at, place) == closed)

  if later > at {
    closed_never_grows(order, cuts, at, later - 1, closed, place)
    closed_never_grows(order, cuts, at, later - 1, closed, order[later - 1].from)
    closed_never_grows(order, cuts, at, later - 1, closed, order[later - 1].to)
  }
}

pub proof fn ends_lie_ahead(order: [Ends], at: Int, i: Int) {
  require 0 <= at <= i < order.size
  decreases i - at
  claim ends_ahead(order, at, order[i].from) > 0 and ends_ahead(order, at, order[i].to) > 0

  if at < i { ends_lie_ahead(order, at + 1, i) }
}

proof fn route_reaches(campus: Campus, cuts: SpecSet<Int>, route: Route, a: Int, b: Int) {
  require is_route(campus, cuts, route, a, b)
  claim can_reach(campus, cuts, a, b)
}

proof fn reaches_across(campus: Campus, cuts: SpecSet<Int>, a: Int, near: Int, far: Int, b: Int) {
  require can_reach(campus, cuts, a, near), can_reach(campus, cuts, far, b)
  require are_adjacent(campus, cuts, near, far)
  claim can_reach(campus, cuts, a, b)

  prove every first: Route {
    every second: Route {
      if is_route(campus, cuts, first, a, near) and is_route(campus, cuts, second, far, b) {
        can_reach(campus, cuts, a, b)
      }
    }
  } by {
    route_reaches(campus, cuts, Route { places: first.places + second.places }, a, b)
  }
}

proof fn group_has_routes(
  campus: Campus,
  order: [Ends],
  cuts: SpecSet<Int>,
  at: Int,
  a: Int,
  b: Int,
) {
  require are_ends_of(campus, order), 0 <= at <= order.size
  decreases at
  claim if group(order, cuts, at, a) == group(order, cuts, at, b) { can_reach(campus, cuts, a, b) }

  if at == 0 {
    route_reaches(campus, cuts, Route { places: [a] }, a, a)
  } else if group(order, cuts, at - 1, a) == group(order, cuts, at - 1, b) {
    group_has_routes(campus, order, cuts, at - 1, a, b)
  } else if group(order, cuts, at, a) == group(order, cuts, at, b) {
    ends = order[at - 1]
    is_forward = group(order, cuts, at - 1, a) == group(order, cuts, at - 1, ends.from)
    near = if is_forward { ends.from } else { ends.to }
    far = if is_forward { ends.to } else { ends.from }
    group_has_routes(campus, order, cuts, at - 1, a, near)
    group_has_routes(campus, order, cuts, at - 1, far, b)
    reaches_across(campus, cuts, a, near, far, b)
  }
}

proof fn adjacent_share_a_group(campus: Campus, order: [Ends], cuts: SpecSet<Int>, a: Int, b: Int) {
  require are_ends_of(campus, order), are_adjacent(campus, cuts, a, b)
  claim group(order, cuts, order.size, a) == group(order, cuts, order.size, b)

  prove every i, ends in order {
    if not cuts.has(ends.duct) {
      group(order, cuts, order.size, ends.from) == group(order, cuts, order.size, ends.to)
    }
  } by {
    groups_only_merge(order, cuts, i + 1, ends.from, ends.to)
  }
}

proof fn route_stays_in_group(
  campus: Campus,
  order: [Ends],
  cuts: SpecSet<Int>,
  route: Route,
  a: Int,
  b: Int,
  i: Int,
) {
  require are_ends_of(campus, order),
    is_route(campus, cuts, route, a, b),
    0 <= i < route.places.size
  decreases i
  claim group(order, cuts, order.size, route.places[i]) == group(order, cuts, order.size, a)

  if i > 0 {
    route_stays_in_group(campus, order, cuts, route, a, b, i - 1)
    adjacent_share_a_group(campus, order, cuts, route.places[i - 1], route.places[i])
  }
}

pub proof fn groups_are_reach(campus: Campus, order: [Ends], cuts: SpecSet<Int>, a: Int, b: Int) {
  require are_ends_of(campus, order)
  claim can_reach(campus, cuts, a, b)
    == (group(order, cuts, order.size, a) == group(order, cuts, order.size, b))

  group_has_routes(campus, order, cuts, order.size, a, b)
  prove every route: Route {
    if is_route(campus, cuts, route, a, b) {
      group(order, cuts, order.size, a) == group(order, cuts, order.size, b)
    }
  } by {
    route_stays_in_group(campus, order, cuts, route, a, b, route.places.size - 1)
  }
}

// Once the kept places share a group, no later cut matters.
pub proof fn connected_for_good(
  campus: Campus,
  order: [Ends],
  cuts: SpecSet<Int>,
  at: Int,
  shared_group: Int,
) {
  require are_ends_of(campus, order), 0 <= at <= order.size
  require every place in 0..campus.places.size {
    if is_kept(campus, place) { group(order, cuts, at, place) == shared_group }
  }

  claim stays_connected(campus, cuts)

  prove every a in 0..campus.places.size {
    every b in 0..campus.places.size {
      if is_kept(campus, a) and is_kept(campus, b) { can_reach(campus, cuts, a, b) }
    }
  } by {
    groups_only_merge(order, cuts, at, a, b)
    groups_are_reach(campus, order, cuts, a, b)
  }
}

// Once a closed group has one kept place and lacks another, no later duct can help.
pub proof fn separated_for_good(
  campus: Campus,
  order: [Ends],
  cuts: SpecSet<Int>,
  at: Int,
  inside: Int,
  outside: Int,
) {
  require are_ends_of(campus, order), 0 <= at <= order.size
  require is_kept(campus, inside), is_kept(campus, outside)
  require is_closed(order, cuts, at, group(order, cuts, at, inside))
  require group(order, cuts, at, inside) != group(order, cuts, at, outside)
  claim not stays_connected(campus, cuts)

  closed_never_grows(order, cuts, at, order.size, group(order, cuts, at, inside), inside)
  closed_never_grows(order, cuts, at, order.size, group(order, cuts, at, inside), outside)
  groups_are_reach(campus, order, cuts, inside, outside)
}
