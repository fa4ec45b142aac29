// Why merging places never lowers the chance.
part of merging

spec fn is_inside(duct: Duct, hubs: [Size]) -> Bool {
  target(duct.from, hubs) == target(duct.to, hubs)
}

spec fn is_moved(copied: Duct, duct: Duct, hubs: [Size]) -> Bool {
  copied.from == target(duct.from, hubs)
    and copied.to == target(duct.to, hubs)
    and copied.cut_chance == duct.cut_chance
}

spec fn are_moved(copies: [Duct], ducts: [Duct], hubs: [Size]) -> Bool {
  copies.size == ducts.size and every i, duct in ducts { is_moved(copies[i], duct, hubs) }
}

// The merged campus keeps no place that doesn't stand for a kept one.
spec fn keeps_no_more(merged: [Place], campus: Campus, hubs: [Size]) -> Bool {
  every at, place in merged {
    if place.is_kept {
      any source, original in campus.places { original.is_kept and target(source, hubs) == at }
    }
  }
}

spec fn is_merger(merged: Campus, campus: Campus, hubs: [Size]) -> Bool {
  keeps_no_more(merged.places, campus, hubs)
    and are_moved(merged.ducts, outside(campus.ducts, hubs), hubs)
}

// One combination of cuts in each campus. The first `done` ducts of the original are decided, and
// so are the `merged_done` that they became.
spec data Pairing { cuts: SpecSet<Int>, done: Int, merged_cuts: SpecSet<Int>, merged_done: Int }

// Each decided duct that's intact has vanished, or is intact in the merged campus too.
spec fn is_faithful(merged: Campus, campus: Campus, hubs: [Size], pairing: Pairing) -> Bool {
  0 <= pairing.done <= campus.ducts.size
    and 0 <= pairing.merged_done <= merged.ducts.size
    and (every q in pairing.merged_done..merged.ducts.size { not pairing.merged_cuts.has(q) })
    and every p in 0..pairing.done {
      pairing.cuts.has(p) or is_inside(campus.ducts[p], hubs) or any q in 0..pairing.merged_done {
        not pairing.merged_cuts.has(q) and is_moved(merged.ducts[q], campus.ducts[p], hubs)
      }
    }
}

proof fn route_carries_over(
  merged: Campus,
  campus: Campus,
  hubs: [Size],
  pairing: Pairing,
  route: connectivity.Route,
  from: Int,
  to: Int,
  upto: Int,
) {
  require is_faithful(merged, campus, hubs, pairing), pairing.done == campus.ducts.size
  require connectivity.is_route(campus, pairing.cuts, route, from, to),
    0 <= upto < route.places.size
  decreases upto

  spec start = target(from, hubs)
  spec end = target(route.places[upto], hubs)
  claim connectivity.can_reach(merged, pairing.merged_cuts, start, end)

  if upto == 0 {
    prove connectivity.is_route(
      merged,
      pairing.merged_cuts,
      connectivity.Route { places: [start] },
      start,
      end,
    )
  } else {
    route_carries_over(merged, campus, hubs, pairing, route, from, to, upto - 1)
    before = target(route.places[upto - 1], hubs)
    if before != end {
      // A duct whose ends weren't merged into one still joins them.
      prove connectivity.are_adjacent(merged, pairing.merged_cuts, before, end)
      reach_one_more(merged, pairing.merged_cuts, start, before, end)
    }
  }
}

proof fn reach_one_more(campus: Campus, cuts: SpecSet<Int>, from: Int, via: Int, to: Int) {
  require connectivity.can_reach(campus, cuts, from, via)
  require connectivity.are_adjacent(campus, cuts, via, to)
  claim connectivity.can_reach(campus, cuts, from, to)

  prove every route: connectivity.Route {
    if connectivity.is_route(campus, cuts, route, from, via) {
      connectivity.can_reach(campus, cuts, from, to)
    }
  } by {
    prove connectivity.is_route(
      campus,
      cuts,
      connectivity.Route { places: route.places + [to] },
      from,
      to,
    )
  }
}

proof fn reach_carries_over(
  merged: Campus,
  campus: Campus,
  hubs: [Size],
  pairing: Pairing,
  from: Int,
  to: Int,
) {
  require is_faithful(merged, campus, hubs, pairing), pairing.done == campus.ducts.size
  require connectivity.can_reach(campus, pairing.cuts, from, to)
  claim connectivity.can_reach(merged, pairing.merged_cuts, target(from, hubs), target(to, hubs))

  prove every route: connectivity.Route {
    if connectivity.is_route(campus, pairing.cuts, route, from, to) {
      connectivity.can_reach(merged, pairing.merged_cuts, target(from, hubs), target(to, hubs))
    }
  } by {
    route_carries_over(merged, campus, hubs, pairing, route, from, to, route.places.size - 1)
  }
}

proof fn connection_carries_over(merged: Campus, campus: Campus, hubs: [Size], pairing: Pairing) {
  require is_faithful(merged, campus, hubs, pairing), pairing.done == campus.ducts.size
  require keeps_no_more(merged.places, campus, hubs),
    connectivity.stays_connected(campus, pairing.cuts)
  claim connectivity.stays_connected(merged, pairing.merged_cuts)

  prove every a in 0..campus.places.size {
    every b in 0..campus.places.size {
      if campus.places[a].is_kept and campus.places[b].is_kept {
        connectivity.can_reach(merged, pairing.merged_cuts, target(a, hubs), target(b, hubs))
      }
    }
  } by {
    reach_carries_over(merged, campus, hubs, pairing, a, b)
  }
}

// The chance of staying connected over the ducts from `at` on, as a numerator and its places.
spec fn units_from(campus: Campus, at: Int, cuts: SpecSet<Int>) -> Int {
  connectivity.connected_units(campus, range_list(at, campus.ducts.size), cuts)
}

spec fn places_from(campus: Campus, at: Int) -> Int {
  range_list(at, campus.ducts.size).sum(duct => connectivity.decimal_places(campus, duct))
}

proof fn decide_next(campus: Campus, at: Int, cuts: SpecSet<Int>) {
  require 0 <= at < campus.ducts.size

  spec chance = campus.ducts[at].cut_chance
  claim units_from(campus, at, cuts)
    == units_from(campus, at + 1, cuts) * (power(10, chance.places) - chance.units.value())
      + units_from(campus, at + 1, cuts.with_key(at)) * chance.units.value()
  claim places_from(campus, at) == chance.places + places_from(campus, at + 1)
}

proof fn weighs_no_more(merged: Campus, campus: Campus, hubs: [Size], pairing: Pairing) {
  require keeps_no_more(merged.places, campus, hubs), is_faithful(merged, campus, hubs, pairing)
  require are_moved(
    merged.ducts[pairing.merged_done..],
    outside(campus.ducts[pairing.done..], hubs),
    hubs,
  )
  decreases campus.ducts.size - pairing.done

  // The ducts that vanish account for the extra decimal places.
  spec extra = places_from(campus, pairing.done) - places_from(merged, pairing.merged_done)
  claim extra >= 0
  claim units_from(campus, pairing.done, pairing.cuts)
    <= units_from(merged, pairing.merged_done, pairing.merged_cuts) * power(10, extra)

  (p, q) = (pairing.done, pairing.merged_done)
  if p == campus.ducts.size {
    if connectivity.stays_connected(campus, pairing.cuts) {
      connection_carries_over(merged, campus, hubs, pairing)
    }
  } else {
    duct = campus.ducts[p]
    whole = power(10, duct.cut_chance.places)
    decide_next(campus, p, pairing.cuts)
    if is_inside(duct, hubs) {
      intact = Pairing { ..pairing, done: p + 1 }
      weighs_no_more(merged, campus, hubs, intact)
      weighs_no_more(merged, campus, hubs, Pairing { ..intact, cuts: pairing.cuts.with_key(p) })
      rest = extra - duct.cut_chance.places
      big.exponents_add(10, rest, duct.cut_chance.places)
    } else {
      prove is_moved(merged.ducts[q], duct, hubs)
      decide_next(merged, q, pairing.merged_cuts)
      intact = Pairing { ..pairing, done: p + 1, merged_done: q + 1 }
      cut = Pairing {
        ..intact,
        cuts: pairing.cuts.with_key(p),
        merged_cuts: pairing.merged_cuts.with_key(q),
      }

      weighs_no_more(merged, campus, hubs, intact)
      weighs_no_more(merged, campus, hubs, cut)
      average_is_below(
        units_from(campus, p + 1, pairing.cuts),
        units_from(campus, p + 1, cut.cuts),
        units_from(merged, q + 1, pairing.merged_cuts),
        units_from(merged, q + 1, cut.merged_cuts),
        power(10, extra),
        whole,
        duct.cut_chance.units.value(),
      )
    }
  }
}

proof fn average_is_below(
  a: Int,
  b: Int,
  above_a: Int,
  above_b: Int,
  scale: Int,
  whole: Int,
  part: Int,
) {
  require a <= above_a * scale, b <= above_b * scale, 0 <= part <= whole
  claim a * (whole - part) + b * part <= (above_a * (whole - part) + above_b * part) * scale
}

proof fn merger_gives_a_ceiling(merged: Campus, campus: Campus, hubs: [Size], limit: Chance) {
  require is_merger(merged, campus, hubs), is_connection_chance(merged, limit)
  claim is_ceiling(limit, campus, hubs)

  prove every other: Campus, chance: Chance {
    if other.places == campus.places
        and outside(other.ducts, hubs) == outside(campus.ducts, hubs)
        and is_connection_chance(other, chance) {
      not exceeds(chance, limit)
    }
  } by {
    weighs_no_more(merged, other, hubs, Pairing {
      cuts: SpecSet<Int>(),
      done: 0,
      merged_cuts: SpecSet<Int>(),
      merged_done: 0,
    })

    big.exponents_add(10, chance.places - limit.places, limit.places)
  }
}
