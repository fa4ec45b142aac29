// Why a situation tells the truth about each combination of cuts that leads to it.
part of sweep

// The default only gives claims a value everywhere: code panics at a bad position.
spec fn point_at(points: [Point], position: Int) -> Point {
  points.get(position) else Point { group: 0, reaches_kept: false }
}

spec fn joined_points(points: [Point], from: Int, to: Int) -> List<Point> {
  (a, b) = (point_at(points, from), point_at(points, to))
  joined = Point { group: a.group, reaches_kept: a.reaches_kept or b.reaches_kept }
  points.map(point => if point.group == a.group or point.group == b.group { joined } else { point })
}

// The points just after the duct, before any leave.
spec fn Move.crossed(self, before: [Point], is_intact: Bool) -> List<Point> {
  if is_intact { joined_points(before + @entering, @from, @to) } else { before + @entering }
}

spec fn have_one_kept_group(points: [Point]) -> Bool {
  every a in points {
    every b in points {
      if a.reaches_kept and b.reaches_kept { a.group == b.group }
    }
  }
}

// This point reaches a kept place, and none of its group stays.
spec fn Move.is_stranded(self, points: [Point], position: Int) -> Bool {
  point_at(points, position).reaches_kept and every other in @staying {
    point_at(points, other).group != point_at(points, position).group
  }
}

// `renamed` is the staying point `i`, with its group named after the first of it that stays.
spec fn Move.is_renamed(self, points: [Point], i: Int, renamed: Point) -> Bool {
  0 <= i < @staying.size
    and renamed.reaches_kept == point_at(points, @staying[i]).reaches_kept
    and renamed.group < @staying.size
    and point_at(points, @staying[renamed.group]).group == point_at(points, @staying[i]).group
    and every j in 0..Int(renamed.group) {
      point_at(points, @staying[j]).group != point_at(points, @staying[i]).group
    }
}

spec fn Move.leaves(self, points: [Point], after: [Point]) -> Bool {
  (every position in @leaving { not @is_stranded(points, position) })
    and after.size == @staying.size
    and every i, point in after { @is_renamed(points, i, point) }
}

// What `follow` does with the points, once it has crossed the duct.
spec fn Move.leads_to(self, points: [Point], node: Int, next: [List<Point>]) -> Bool {
  if @has_met_every_kept and have_one_kept_group(points) { return node == connected }
  if node == separated {
    return any position in @leaving { @is_stranded(points, position) }
  }

  next.get(node - 2) is some(after) and @leaves(points, after)
}

// One combination of cuts, as far as the first `at` ducts of the order.
spec data Swept { campus: Campus, order: List<Ends>, cuts: SpecSet<Int>, at: Int }

spec fn Swept.next(self) -> Swept { Swept { ..self, at: @at + 1 } }

spec fn Swept.group_of(self, place: Int) -> Int { group(@order, @cuts, @at, place) }

spec fn Swept.reaches_kept(self, place: Int) -> Bool {
  any kept in 0..@campus.places.size {
    is_kept(@campus, kept) and @group_of(kept) == @group_of(place)
  }
}

// The points say which of these places are joined, and which reach a kept place.
spec fn Swept.agrees_with(self, places: [Size], points: [Point]) -> Bool {
  points.size == places.size
    and (every i, point in points {
      point.group < points.size and point.reaches_kept == @reaches_kept(places[i])
    })
    and every i in 0..points.size {
      every j in 0..points.size {
        (points[i].group == points[j].group) == (@group_of(places[i]) == @group_of(places[j]))
      }
    }
}

// Each kept place that's been met is still joined to one of these places.
spec fn Swept.holds_on_to_kept(self, places: [Size]) -> Bool {
  every kept in 0..@campus.places.size {
    if is_kept(@campus, kept) and is_met(@order, @at, kept) {
      any place in places { @group_of(place) == @group_of(kept) }
    }
  }
}

spec fn Swept.is_described(self, places: [Size], points: [Point]) -> Bool {
  @agrees_with(places, points) and @holds_on_to_kept(places)
}

// A settled node has the true outcome, and any other has a true description of the boundary.
spec fn Swept.is_at(self, node: Int, places: [Size], situations: [List<Point>]) -> Bool {
  if node == connected { return stays_connected(@campus, @cuts) }
  if node == separated { return not stays_connected(@campus, @cuts) }
  situations.get(node - 2) is some(points) and @is_described(places, points)
}

proof fn unmet_shares_no_group(swept: Swept, place: Int) {
  require 0 <= swept.at <= swept.order.size, not is_met(swept.order, swept.at, place)
  claim every other: Size {
    (swept.group_of(other) == swept.group_of(place)) == (other == place)
  }

  groups.unmet_is_alone(swept.order, swept.cuts, swept.at, place, place)
  prove every other: Size { (swept.group_of(other) == place) == (other == place) } by {
    groups.unmet_is_alone(swept.order, swept.cuts, swept.at, place, other)
  }
}

proof fn entering_agrees(swept: Swept, move: Move, places: [Size], before: [Point]) {
  require move.widens(swept.campus, swept.order, swept.at, places),
    swept.agrees_with(places, before)
  claim swept.agrees_with(move.places, before + move.entering)

  prove every i in places.size..move.places.size {
    swept.reaches_kept(move.places[i]) == is_kept(swept.campus, move.places[i])
      and every j in 0..i {
        swept.group_of(move.places[j]) != swept.group_of(move.places[i])
      }
  } by {
    unmet_shares_no_group(swept, move.places[i])
  }
}

proof fn crossing_agrees(swept: Swept, move: Move, places: [Size], before: [Point]) {
  require move.widens(swept.campus, swept.order, swept.at, places),
    swept.is_described(places, before)
  claim swept.next()
    .is_described(move.places, move.crossed(before, not swept.cuts.has(swept.order[swept.at].duct)))

  entering_agrees(swept, move, places, before)
  points = move.crossed(before, not swept.cuts.has(swept.order[swept.at].duct))
  prove every i, point in points {
    point.reaches_kept == swept.next().reaches_kept(move.places[i])
  }

  prove swept.next().agrees_with(move.places, points)
}

proof fn one_group_connects(swept: Swept, move: Move, after: [Size], points: [Point]) {
  require are_ends_of(swept.campus, swept.order), 0 <= swept.at <= swept.order.size
  require move.narrows(swept.campus, swept.order, swept.at, after),
    swept.is_described(move.places, points)
  require move.has_met_every_kept, have_one_kept_group(points)
  claim stays_connected(swept.campus, swept.cuts)

  first = points.find_where(point => point.reaches_kept)
  shared_group = if first is some(i) { swept.group_of(move.places[i]) } else { 0 }
  groups.connected_for_good(swept.campus, swept.order, swept.cuts, swept.at, shared_group)
}

proof fn stranded_is_closed(
  swept: Swept,
  move: Move,
  after: [Size],
  points: [Point],
  position: Int,
) {
  require 0 <= swept.at <= swept.order.size, are_ends_of(swept.campus, swept.order)
  require move.narrows(swept.campus, swept.order, swept.at, after),
    swept.agrees_with(move.places, points)
  require 0 <= position < points.size, move.is_stranded(points, position)
  claim groups.is_closed(swept.order, swept.cuts, swept.at, swept.group_of(move.places[position]))

  closed = swept.group_of(move.places[position])
  prove every place: Size {
    if ends_ahead(swept.order, swept.at, place) > 0 { swept.group_of(place) != closed }
  } by {
    if not is_met(swept.order, swept.at, place) { unmet_shares_no_group(swept, place) }
  }
}

proof fn stranded_separates(
  swept: Swept,
  move: Move,
  after: [Size],
  points: [Point],
  position: Int,
) {
  require are_ends_of(swept.campus, swept.order), 0 <= swept.at <= swept.order.size
  require move.narrows(swept.campus, swept.order, swept.at, after),
    swept.agrees_with(move.places, points)
  require 0 <= position < points.size, move.is_stranded(points, position)
  require not (move.has_met_every_kept and have_one_kept_group(points))
  claim not stays_connected(swept.campus, swept.cuts)

  stranded_is_closed(swept, move, after, points, position)
  closed = swept.group_of(move.places[position])
  prove every place in 0..swept.campus.places.size {
    if not is_met(swept.order, swept.at, place) { swept.group_of(place) != closed }
  } by {
    unmet_shares_no_group(swept, place)
  }

  prove every inside in 0..swept.campus.places.size {
    every outside in 0..swept.campus.places.size {
      if is_kept(swept.campus, inside)
          and swept.group_of(inside) == closed
          and is_kept(swept.campus, outside)
          and swept.group_of(outside) != closed {
        not stays_connected(swept.campus, swept.cuts)
      }
    }
  } by {
    groups.separated_for_good(swept.campus, swept.order, swept.cuts, swept.at, inside, outside)
  }
}

proof fn leaving_agrees(
  swept: Swept,
  move: Move,
  after: [Size],
  points: [Point],
  staying: [Point],
) {
  require move.narrows(swept.campus, swept.order, swept.at, after),
    swept.is_described(move.places, points)
  require move.leaves(points, staying)
  claim swept.is_described(after, staying)

  // A group that reaches a kept place still has a point on the boundary.
  prove every position in 0..points.size {
    if points[position].reaches_kept {
      any place in after {
        swept.group_of(place) == swept.group_of(move.places[position])
      }
    }
  }
}

proof fn following_keeps_the_truth(
  swept: Swept,
  move: Move,
  places: [Size],
  after: [Size],
  before: [Point],
  node: Int,
  next: [List<Point>],
) {
  require are_ends_of(swept.campus, swept.order), swept.is_described(places, before)
  require move.is_between(swept.campus, swept.order, swept.at, places, after)
  require move.leads_to(
    move.crossed(before, not swept.cuts.has(swept.order[swept.at].duct)),
    node,
    next,
  )
  claim swept.next().is_at(node, after, next)

  crossing_agrees(swept, move, places, before)
  points = move.crossed(before, not swept.cuts.has(swept.order[swept.at].duct))
  if node == connected {
    one_group_connects(swept.next(), move, after, points)
  } else if move.leaving.first_where(position => move.is_stranded(points, position))
      is some(position) {
    stranded_separates(swept.next(), move, after, points, position)
  } else {
    leaving_agrees(swept.next(), move, after, points, next[node - 2])
  }
}

// The settled nodes lead to themselves, and the others to what follows from their situations.
spec fn Move.links(self, situations: [List<Point>], nodes: [Node], next: [List<Point>]) -> Bool {
  2 <= nodes.size <= 2 + situations.size
    and nodes[separated] == Node { intact: separated, cut: separated }
    and nodes[connected] == Node { intact: connected, cut: connected }
    and every i in 2..nodes.size {
      @leads_to(@crossed(situations[i - 2], true), nodes[i].intact, next)
        and @leads_to(@crossed(situations[i - 2], false), nodes[i].cut, next)
    }
}

// These steps lead every combination of cuts to a node that tells the truth about it.
spec fn are_true(
  campus: Campus,
  order: [Ends],
  start: Int,
  steps: [Step],
  places: [Size],
  situations: [List<Point>],
) -> Bool {
  every cuts: SpecSet<Int> {
    Swept { campus, order, cuts, at: steps.size }.is_at(
      node_after(start, steps, cuts),
      places,
      situations,
    )
  }
}

proof fn kept_without_ducts_separates(
  campus: Campus,
  order: [Ends],
  cuts: SpecSet<Int>,
  place: Int,
) {
  require are_ends_of(campus, order), campus.kept_count() >= 2
  require is_kept(campus, place), ends_ahead(order, 0, place) == 0
  claim not stays_connected(campus, cuts)

  prove every i, ends in order { ends.from != place and ends.to != place } by {
    groups.ends_lie_ahead(order, 0, i)
  }

  prove any other in 0..campus.places.size { other != place and is_kept(campus, other) }
}

proof fn start_is_true(
  campus: Campus,
  order: [Ends],
  boundary: Boundary,
  start: Int,
  situations: [List<Point>],
) {
  require are_ends_of(campus, order), campus.kept_count() >= 2, boundary.stands_at(campus, order, 0)
  require if start == separated {
    any place, count in boundary.ducts_ahead { count == 0 and is_kept(campus, place) }
  } else {
    situations.get(start - 2) is some(points) and points.is_empty()
  }

  claim are_true(campus, order, start, [], [], situations)

  prove every cuts: SpecSet<Int> {
    every place, count in boundary.ducts_ahead {
      if count == 0 and is_kept(campus, place) { not stays_connected(campus, cuts) }
    }
  } by {
    kept_without_ducts_separates(campus, order, cuts, place)
  }
}

proof fn step_keeps_the_truth(
  campus: Campus,
  order: [Ends],
  start: Int,
  steps: [Step],
  step: Step,
  move: Move,
  places: [Size],
  after: [Size],
  situations: [List<Point>],
  next: [List<Point>],
) {
  require are_ends_of(campus, order), are_true(campus, order, start, steps, places, situations)
  require move.is_between(campus, order, steps.size, places, after),
    step.duct == order[steps.size].duct
  require step.nodes.size == 2 + situations.size, move.links(situations, step.nodes, next)
  claim are_true(campus, order, start, steps + [step], after, next)

  prove every cuts: SpecSet<Int> {
    Swept { campus, order, cuts, at: steps.size + 1 }.is_at(
      node_after(start, steps + [step], cuts),
      after,
      next,
    )
  } by {
    swept = Swept { campus, order, cuts, at: steps.size }
    node = node_after(start, steps, cuts)
    if node > connected {
      following_keeps_the_truth(
        swept,
        move,
        places,
        after,
        situations[node - 2],
        step.link(node, cuts.has(step.duct)),
        next,
      )
    }
  }
}
