// Why merging places or adding ducts never lowers the chance.
part of merging

spec fn is_inside(duct: Duct, hubs: [Size]) -> Bool {
  target(duct.from, hubs) == target(duct.to, hubs)
}

spec fn is_moved(copied: Duct, duct: Duct, hubs: [Size]) -> Bool {
  copied.from == target(duct.from, hubs)
    and copied.to == target(duct.to, hubs)
    and copied.cut_chance == duct.cut_chance
}

spec fn are_moved(copies: [Duct], ducts: [Duct], hubs: [Size]) -> Bool {
  copies.size == ducts.size and every i, duct in ducts { is_moved(copies[i], duct, hubs) }
}

// The merged campus keeps no place that doesn't stand for a kept one.
spec fn keeps_no_more(merged: [Place], campus: Campus, hubs: [Size]) -> Bool {
  every at, place in merged {
    if place.is_kept {
      any source, original in campus.places { original.is_kept and target(source, hubs) == at }
    }
  }
}

spec fn is_merger(merged: Campus, campus: Campus, hubs: [Size]) -> Bool {
  keeps_no_more(merged.places, campus, hubs)
    and are_moved(merged.ducts, outside(campus.ducts, hubs), hubs)
}

// One combination of cuts in each campus. The first `done` ducts of the original are decided, and
// so are the `merged_done` that they became.
spec data Pairing { cuts: SpecSet<Int>, done: Int, merged_cuts: SpecSet<Int>, merged_done: Int }

// Each decided duct that's intact has vanished, or is intact in the merged campus too.
spec fn is_faithful(merged: Campus, campus: Campus, hubs: [Size], pairing: Pairing) -> Bool {
  0 <= pairing.done <= campus.ducts.size
    and 0 <= pairing.merged_done <= merged.ducts.size
    and (every q in pairing.merged_done..merged.ducts.size { not pairing.merged_cuts.has(q) })
    and every p in 0..pairing.done {
      pairing.cuts.has(p) or is_inside(campus.ducts[p], hubs) or any q in 0..pairing.merged_done {
        not pairing.merged_cuts.has(q) and is_moved(merged.ducts[q], campus.ducts[p], hubs)
      }
    }
}

proof fn route_carries_over(
  merged: Campus,
  campus: Campus,
  hubs: [Size],
  pairing: Pairing,
  route: connectivity.Route,
  from: Int,
  to: Int,
  upto: Int,
) {
  require is_faithful(merged, campus, hubs, pairing), pairing.done == campus.ducts.size
  require connectivity.is_route(campus, pairing.cuts, route, from, to),
    0 <= upto < route.places.size
  decreases upto

  spec start = target(from, hubs)
  spec end = target(route.places[upto], hubs)
  claim connectivity.can_reach(merged, pairing.merged_cuts, start, end)

  if upto == 0 {
    prove connectivity.is_route(
      merged,
      pairing.merged_cuts,
      connectivity.Route { places: [start] },
      start,
      end,
    )
  } else {
    route_carries_over(merged, campus, hubs, pairing, route, from, to, upto - 1)
    before = target(route.places[upto - 1], hubs)
    if before != end {
      // A duct whose ends weren't merged into one still joins them.
      prove connectivity.are_adjacent(merged, pairing.merged_cuts, before, end)
      reach_one_more(merged, pairing.merged_cuts, start, before, end)
    }
  }
}

proof fn reach_one_more(campus: Campus, cuts: SpecSet<Int>, from: Int, via: Int, to: Int) {
  require connectivity.can_reach(campus, cuts, from, via)
  require connectivity.are_adjacent(campus, cuts, via, to)
  claim connectivity.can_reach(campus, cuts, from, to)

  prove every route: connectivity.Route {
    if connectivity.is_route(campus, cuts, route, from, via) {
      connectivity.can_reach(campus, cuts, from, to)
    }
  } by {
    prove connectivity.is_route(
      campus,
      cuts,
      connectivity.Route { places: route.places + [to] },
      from,
      to,
    )
  }
}

proof fn reach_carries_over(
  merged: Campus,
  campus: Campus,
  hubs: [Size],
  pairing: Pairing,
  from: Int,
  to: Int,
) {
  require is_faithful(merged, campus, hubs, pairing), pairing.done == campus.ducts.size
  require connectivity.can_reach(campus, pairing.cuts, from, to)
  claim connectivity.can_reach(merged, pairing.merged_cuts, target(from, hubs), target(to, hubs))

  prove every route: connectivity.Route {
    if connectivity.is_route(campus, pairing.cuts, route, from, to) {
      connectivity.can_reach(merged, pairing.merged_cuts, target(from, hubs), target(to, hubs))
    }
  } by {
    route_carries_over(merged, campus, hubs, pairing, route, from, to, route.places.size - 1)
  }
}

proof fn connection_carries_over(merged: Campus, campus: Campus, hubs: [Size], pairing: Pairing) {
  require is_faithful(merged, campus, hubs, pairing), pairing.done == campus.ducts.size
  require keeps_no_more(merged.places, campus, hubs),
    connectivity.stays_connected(campus, pairing.cuts)
  claim connectivity.stays_connected(merged, pairing.merged_cuts)

  prove every a in 0..campus.places.size {
    every b in 0..campus.places.size {
      if campus.places[a].is_kept and campus.places[b].is_kept {
        connectivity.can_reach(merged, pairing.merged_cuts, target(a, hubs), target(b, hubs))
      }
    }
  } by {
    reach_carries_over(merged, campus, hubs, pairing, a, b)
  }
}

spec data Fraction { units: Int, whole: Int }

// The chance of staying connected, over the ducts from `at` on.
spec fn chance_from(campus: Campus, at: Int, cuts: SpecSet<Int>) -> Fraction {
  ahead = range_list(at, campus.ducts.size)
  Fraction {
    units: connectivity.connected_units(campus, ahead, cuts),
    whole: power(10, ahead.sum(duct => connectivity.decimal_places(campus, duct))),
  }
}

// `mean` weighs what follows from a duct's two fates by their chances.
spec fn is_mean(mean: Fraction, intact: Fraction, cut: Fraction, cut_chance: Chance) -> Bool {
  (part, whole) = (cut_chance.units.value(), power(10, cut_chance.places))
  intact.whole == cut.whole
    and mean.whole == intact.whole * whole
    and mean.units == intact.units * (whole - part) + cut.units * part
}

proof fn decide_next(campus: Campus, at: Int, cuts: SpecSet<Int>) {
  require 0 <= at < campus.ducts.size
  claim is_mean(
    chance_from(campus, at, cuts),
    chance_from(campus, at + 1, cuts),
    chance_from(campus, at + 1, cuts.with_key(at)),
    campus.ducts[at].cut_chance,
  )

  later_places =
    range_list(at + 1, campus.ducts.size).sum(duct => connectivity.decimal_places(campus, duct))
  big.exponents_add(10, later_places, campus.ducts[at].cut_chance.places)
}

// Each campus's chance, over its undecided ducts.
spec data Chances { original: Fraction, merged: Fraction }

spec fn chances_at(merged: Campus, campus: Campus, pairing: Pairing) -> Chances {
  Chances {
    original: chance_from(campus, pairing.done, pairing.cuts),
    merged: chance_from(merged, pairing.merged_done, pairing.merged_cuts),
  }
}

spec fn Chances.are_in_order(self) -> Bool {
  @original.units * @merged.whole <= @merged.units * @original.whole
}

// The duct is decided in either campus or in both.
proof fn fates_add_up(before: Chances, intact: Chances, cut: Chances, cut_chance: Chance) {
  require intact.are_in_order(), cut.are_in_order()
  require is_mean(before.original, intact.original, cut.original, cut_chance)
    or (intact.original == before.original and cut.original == before.original)
  require is_mean(before.merged, intact.merged, cut.merged, cut_chance)
    or (intact.merged == before.merged and cut.merged == before.merged)
  claim before.are_in_order()

  average_is_below(
    intact.original.units * intact.merged.whole,
    cut.original.units * cut.merged.whole,
    intact.merged.units * intact.original.whole,
    cut.merged.units * cut.original.whole,
    power(10, cut_chance.places),
    cut_chance.units.value(),
  )
}

proof fn average_is_below(a: Int, b: Int, above_a: Int, above_b: Int, whole: Int, part: Int) {
  require a <= above_a, b <= above_b, 0 <= part <= whole

  spec low = a * (whole - part) + b * part
  spec high = above_a * (whole - part) + above_b * part
  claim low <= high and low * whole <= high * whole
}

// `sources` are the ducts that the merged campus's were made from.
proof fn weighs_no_more(
  merged: Campus,
  campus: Campus,
  hubs: [Size],
  sources: [Duct],
  pairing: Pairing,
) {
  require keeps_no_more(merged.places, campus, hubs), is_faithful(merged, campus, hubs, pairing)
  require are_moved(merged.ducts, sources, hubs)
  require is_among(outside(campus.ducts[pairing.done..], hubs), sources[pairing.merged_done..])
  decreases campus.ducts.size - pairing.done + merged.ducts.size - pairing.merged_done
  claim chances_at(merged, campus, pairing).are_in_order()

  (p, q) = (pairing.done, pairing.merged_done)
  ahead = outside(campus.ducts[p..], hubs)
  if p == campus.ducts.size and q == merged.ducts.size {
    if connectivity.stays_connected(campus, pairing.cuts) {
      connection_carries_over(merged, campus, hubs, pairing)
    }
  } else if p < campus.ducts.size and is_inside(campus.ducts[p], hubs) {
    // The original's next duct has vanished.
    intact = Pairing { ..pairing, done: p + 1 }
    cut = Pairing { ..intact, cuts: pairing.cuts.with_key(p) }
    weighs_no_more(merged, campus, hubs, sources, intact)
    weighs_no_more(merged, campus, hubs, sources, cut)
    decide_next(campus, p, pairing.cuts)
    fates_add_up(
      chances_at(merged, campus, pairing),
      chances_at(merged, campus, intact),
      chances_at(merged, campus, cut),
      campus.ducts[p].cut_chance,
    )
  } else if q < merged.ducts.size and is_among(ahead, sources[q + 1..]) {
    // The merged campus's next duct is an extra one.
    intact = Pairing { ..pairing, merged_done: q + 1 }
    cut = Pairing { ..intact, merged_cuts: pairing.merged_cuts.with_key(q) }
    weighs_no_more(merged, campus, hubs, sources, intact)
    weighs_no_more(merged, campus, hubs, sources, cut)
    decide_next(merged, q, pairing.merged_cuts)
    fates_add_up(
      chances_at(merged, campus, pairing),
      chances_at(merged, campus, intact),
      chances_at(merged, campus, cut),
      merged.ducts[q].cut_chance,
    )
  } else {
    // The two campuses' next ducts are the same one.
    intact = Pairing { ..pairing, done: p + 1, merged_done: q + 1 }
    cut = Pairing {
      ..intact,
      cuts: pairing.cuts.with_key(p),
      merged_cuts: pairing.merged_cuts.with_key(q),
    }

    weighs_no_more(merged, campus, hubs, sources, intact)
    weighs_no_more(merged, campus, hubs, sources, cut)
    decide_next(campus, p, pairing.cuts)
    decide_next(merged, q, pairing.merged_cuts)
    fates_add_up(
      chances_at(merged, campus, pairing),
      chances_at(merged, campus, intact),
      chances_at(merged, campus, cut),
      campus.ducts[p].cut_chance,
    )
  }
}

proof fn merger_gives_a_ceiling(merged: Campus, campus: Campus, hubs: [Size], limit: Chance) {
  require is_merger(merged, campus, hubs), is_connection_chance(merged, limit)
  claim is_ceiling(limit, campus, hubs)

  sources = outside(campus.ducts, hubs)
  prove every other: Campus, chance: Chance {
    if other.places == campus.places
        and is_among(outside(other.ducts, hubs), sources)
        and is_connection_chance(other, chance) {
      not exceeds(chance, limit)
    }
  } by {
    weighs_no_more(merged, other, hubs, sources, Pairing {
      cuts: SpecSet<Int>(),
      done: 0,
      merged_cuts: SpecSet<Int>(),
      merged_done: 0,
    })
  }
}

pub proof fn is_among_itself(ducts: [Duct]) {
  claim is_among(ducts, ducts)

  if ducts.size > 0 { is_among_itself(ducts[1..]) }
}

pub proof fn parts_join(part: [Duct], whole: [Duct], next_part: [Duct], next_whole: [Duct]) {
  require is_among(part, whole), is_among(next_part, next_whole)
  decreases whole.size
  claim is_among(part + next_part, whole + next_whole)

  if whole.size > 0 {
    rest = if is_among(part, whole[1..]) { part } else { part[1..] }
    parts_join(rest, whole[1..], next_part, next_whole)
  }
}
