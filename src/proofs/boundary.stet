// Why the boundary and its moves are right. Nothing here depends on which ducts are cut.
part of sweep

spec fn ends_of_duct(campus: Campus, duct: Int) -> Ends {
  found = campus.ducts.get(duct) else return Ends { duct, from: -1, to: -1 }
  Ends { duct, from: found.from, to: found.to }
}

spec fn ends_of(campus: Campus, order: [Size]) -> List<Ends> {
  order.map(duct => ends_of_duct(campus, duct))
}

// How many of the first `count` places are kept, and not met by the first `at` ducts.
spec fn kept_ahead(campus: Campus, order: [Ends], at: Int, count: Int) -> Int {
  decreases count
  claim result >= 0

  if count <= 0 { return 0 }
  kept_ahead(campus, order, at, count - 1)
    + Int(is_kept(campus, count - 1) and not is_met(order, at, count - 1))
}

// The list has every place with ducts both behind and ahead.
spec fn covers(order: [Ends], at: Int, places: [Size]) -> Bool {
  every place: Size {
    if is_met(order, at, place) and ends_ahead(order, at, place) > 0 { places.has(place) }
  }
}

spec fn Boundary.stands_at(self, campus: Campus, order: [Ends], at: Int) -> Bool {
  @ducts_ahead.size == campus.places.size
    and (every place, count in @ducts_ahead { count == ends_ahead(order, at, place) })
    and @kept_ahead == kept_ahead(campus, order, at, campus.places.size)
    and (every place in @places { is_met(order, at, place) })
    and covers(order, at, @places)
}

// This is the move over the duct at `at`, from one boundary to the next.
spec fn Move.is_between(
  self,
  campus: Campus,
  order: [Ends],
  at: Int,
  before: [Size],
  after: [Size],
) -> Bool {
  @widens(campus, order, at, before) and @narrows(campus, order, at + 1, after)
}

spec fn Move.widens(self, campus: Campus, order: [Ends], at: Int, before: [Size]) -> Bool {
  @places.size == before.size + @entering.size
    and (every i, place in before { @places[i] == place })
    and (every i in before.size..@places.size {
      @entering[i - before.size].group == i
        and @entering[i - before.size].reaches_kept == is_kept(campus, @places[i])
        and not is_met(order, at, @places[i])
        and every j in 0..i { @places[j] != @places[i] }
    })
    and 0 <= at < order.size
    and @from < @places.size
    and @places[@from] == order[at].from
    and @to < @places.size
    and @places[@to] == order[at].to
}

spec fn Move.narrows(self, campus: Campus, order: [Ends], at: Int, after: [Size]) -> Bool {
  after.size == @staying.size
    and (every i, position in @staying {
      position < @places.size and after[i] == @places[position]
    })
    and (every position in @leaving { position < @places.size })
    and (every position in 0..@places.size { @staying.has(position) or @leaving.has(position) })
    and (every place in @places { is_met(order, at, place) })
    and covers(order, at, after)
    and @has_met_every_kept == every place in 0..campus.places.size {
      if is_kept(campus, place) { is_met(order, at, place) }
    }
}

proof fn no_kept_is_met_at_first(campus: Campus, order: [Ends], count: Int) {
  require 0 <= count <= campus.places.size
  claim kept_ahead(campus, order, 0, count) == campus.places[..count].count(place => place.is_kept)

  if count > 0 { no_kept_is_met_at_first(campus, order, count - 1) }
}

proof fn kept_ahead_after(campus: Campus, order: [Ends], at: Int, count: Int) {
  require 0 <= at < order.size, 0 <= count

  spec from = order[at].from
  spec to = order[at].to
  claim kept_ahead(campus, order, at + 1, count)
    == kept_ahead(campus, order, at, count)
      - Int(from < count and is_kept(campus, from) and not is_met(order, at, from))
      - Int(to != from and to < count and is_kept(campus, to) and not is_met(order, at, to))

  if count > 0 { kept_ahead_after(campus, order, at, count - 1) }
}

proof fn kept_ahead_is_zero(campus: Campus, order: [Ends], at: Int, count: Int) {
  require 0 <= count
  claim (kept_ahead(campus, order, at, count) == 0) == every place in 0..count {
    if is_kept(campus, place) { is_met(order, at, place) }
  }

  if count > 0 { kept_ahead_is_zero(campus, order, at, count - 1) }
}

proof fn order_has_every_end(campus: Campus, order: [Size]) {
  require is_each_duct_once(campus, order)
  claim are_ends_of(campus, ends_of(campus, order))
}
