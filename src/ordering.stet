// Chooses the order of the sweep. Each extra boundary point multiplies the sweep's work several
// times over, so the order decides whether a map takes a moment or a day. It can't change an
// answer.
import ./campus { Campus, Neighbors }
import ./skeleton { Skeleton }

// `width` is the most boundary points after any place's ducts. `effort` is a guess at the sweep's
// time, of which a core does some ten million a second.
pub data Order { ducts: List<Size>, width: Int, effort: F64 }

// An order of the places. Its `effort` counts only what depends on that order.
data Tour { places: List<Size> = [], width: Int = 0, effort: F64 = 0.0 }

// How many places to try starting from. More seldom finds a better order.
const max_starts = 48

// Roughly how many times the number of situations grows with each boundary point.
const growth_per_point = 4.0

// One tour is refined for each this much effort per place, so refining takes far less than
// sweeping.
const effort_per_refinement = 1000.0

// How many tours to refine. More seldom finds a better order.
const max_refinements = 16

// Refining moves a place among this many, so that its time grows only with the length of the map.
const stretch_size = 64

// Effort is only a guess, so a refined tour is used only if it has at most this share of the
// effort.
const clear_gain = 0.7

// Among equally good places, taking the oldest suits a mesh, and the newest suits a tree.
type TieBreak = oldest | newest

pub fn choose(campus: Campus) -> Order {
  neighbors = campus.neighbors()
  tour = best_tour(neighbors)
  ducts = ducts_along(campus, neighbors, tour)
  Order { ducts, width: tour.width, effort: tour.effort + overhead(campus) }
}

// At each place of the tour, the sweep takes its ducts to the places that came before it.
fn ducts_along(campus: Campus, neighbors: Neighbors, tour: Tour) -> List<Size> {
  var ducts_between = Map<(Size, Size), List<Size>>()
  for index, duct in campus.ducts {
    ducts_between.get_or_insert(lower_first(duct.from, duct.to), []).push(index)
  }

  var walk = Walk(neighbors), order = List<Size>()
  for place in tour.places {
    // A duct that takes its other end off the boundary goes before the rest.
    var later = List<Size>()
    for other in neighbors[place] {
      if not walk.is_visited[other] { continue }
      ducts = ducts_between.get(lower_first(place, other)) else panic("neighbors share a duct")
      if walk.has_one_neighbor_left(other) { order.extend(ducts) } else { later.extend(ducts) }
    }

    order.append(later)
    walk.visit(neighbors, place)
  }

  order
}

fn lower_first(a: Size, b: Size) -> (Size, Size) { (min(a, b), max(a, b)) }

// An effort that the chosen order won't exceed. It's quicker to find than the order.
pub fn estimated_effort(campus: Campus) -> F64 {
  greedy_tours(campus.neighbors(), 1)[0].effort + overhead(campus)
}

// Even the narrowest sweep takes about this much effort.
fn overhead(campus: Campus) -> F64 { 200.0 * F64(campus.ducts.size) }

fn effort_at(width: Int) -> F64 { growth_per_point.powi(width) }

// A greedy walk sees only one place ahead, so manholes hide the map's shape from it, and a long
// duct can lead it astray. So if the sweep would be costly, walks of the skeleton are refined too.
fn best_tour(neighbors: Neighbors) -> Tour {
  greedy = greedy_tours(neighbors, 1)[0]
  price = effort_per_refinement * F64(neighbors.size)
  if greedy.effort < price { return greedy }

  skeleton = Skeleton(neighbors)
  var best = greedy
  for done, rough in greedy_tours(skeleton.neighbors, max_refinements) {
    if best.effort < price * F64(done + 1) { break }
    tour = refine(neighbors, skeleton.unfold(refine(skeleton.neighbors, rough.places).places))
    if tour.effort < best.effort and tour.width <= greedy.width { best = tour }
  }

  if best.effort <= clear_gain * greedy.effort { best } else { greedy }
}

// Walks from many starts, and returns the best `count` tours, with the least effort first.
fn greedy_tours(neighbors: Neighbors, count: Size) -> List<Tour> {
  start_count = min(neighbors.size, max_starts)
  var tours = List<Tour>()
  for attempt in 0..start_count {
    for tie_break in TieBreak.all {
      limit = tours.get(count - 1)?.effort
      tour =
        walk_from(neighbors, attempt * neighbors.size / start_count, tie_break, limit) else continue
      tours.insert(tours.partition_point(other => other.effort <= tour.effort), tour)
      tours.truncate(count)
    }
  }

  tours
}

// Visits every place, always taking the one that widens the boundary least. Gives up if the effort
// reaches `limit`.
fn walk_from(neighbors: Neighbors, start: Size, tie_break: TieBreak, limit: F64?) -> Tour? {
  // These are the unvisited neighbors of the visited places, oldest first.
  var candidates: List<Size> = [start]
  var walk = Walk(neighbors), tour = Tour {}
  for _ in neighbors {
    place = walk.take_best(neighbors, edit candidates, tie_break)
    for other in neighbors[place] {
      is_new = walk.unvisited_neighbors[other] == neighbors[other].size
      if is_new and not walk.is_visited[other] { candidates.push(other) }
    }

    walk.visit(neighbors, place)
    tour.add(place, walk.width)
    if limit is some(effort) and tour.effort >= effort { return none }
  }

  tour
}

fn Tour.add(edit self, place: Size, width_after: Int) {
  @places.push(place)
  @width = max(@width, width_after)
  @effort += effort_at(width_after)
}

// Moves each place to where it costs least, until a whole round of that saves little.
fn refine(neighbors: Neighbors, take places: List<Size>) -> Tour {
  var earlier_effort = F64.infinity()
  loop {
    var walk = Walk(neighbors), tour = Tour {}
    for start in 0..places.size by stretch_size / 2 {
      edit stretch = places[start..min(start + stretch_size, places.size)]
      for place in copy stretch { walk.reposition(neighbors, edit stretch, place) }
      for place in stretch.first_items(stretch_size / 2) {
        walk.visit(neighbors, place)
        tour.add(place, walk.width)
      }
    }

    if tour.effort >= 0.95 * earlier_effort { return tour }
    earlier_effort = tour.effort
  }
}

// The places that have been visited. `width` counts those that have a neighbor that hasn't.
type Walk { is_visited: List<Bool>, unvisited_neighbors: List<Int>, width: Int = 0 }

fn Walk.new(neighbors: Neighbors) -> Walk {
  Walk {
    is_visited: List.filled(neighbors.size, false),
    unvisited_neighbors: neighbors.map(them => Int(them.size)),
  }
}

fn Walk.take_best(
  self,
  neighbors: Neighbors,
  edit candidates: List<Size>,
  tie_break: TieBreak,
) -> Size {
  // With no candidates left, the walk goes on to another island.
  if candidates.is_empty() { return @is_visited.find(false) else panic("a place is left") }

  var best = 0, least_widening = Int.max_value()
  for position, place in candidates {
    widening = @widening(neighbors, place)
    if widening < least_widening or (widening == least_widening and tie_break == :newest) {
      (best, least_widening) = (position, widening)
    }
  }

  candidates.remove(best)
}

// Moves a place to its best position in the stretch that lies just ahead. The walk ends where it
// was.
fn Walk.reposition(edit self, neighbors: Neighbors, edit stretch: [Size], place: Size) {
  var others = stretch.filter(other => other != place)
  widths_before = @look_ahead(neighbors, others)
  widths_after = @look_ahead(neighbors, [place] + others)

  // Each step that the place is put off changes just one of the widths.
  var best = 0, change = 0.0, least_change = 0.0
  for passed, width in widths_before {
    change += effort_at(width) - effort_at(widths_after[passed])
    if change <= least_change { (best, least_change) = (passed + 1, change) }
  }

  others.insert(best, place)
  stretch.copy_from(others)
}

// Returns the width after a visit to each of these places in turn, and takes the visits back.
fn Walk.look_ahead(edit self, neighbors: Neighbors, places: [Size]) -> List<Int> {
  width = @width
  widths = places.map(place => {
    @visit(neighbors, place)
    @width
  })

  for place in places {
    @is_visited[place] = false
    for other in neighbors[place] { @unvisited_neighbors[other] += 1 }
  }

  @width = width
  widths
}

// How many points the boundary would gain by a visit to this place. It may be negative.
fn Walk.widening(self, neighbors: Neighbors, place: Size) -> Int {
  Int(@unvisited_neighbors[place] > 0)
    - neighbors[place].count(other => @has_one_neighbor_left(other))
}

fn Walk.has_one_neighbor_left(self, place: Size) -> Bool {
  @is_visited[place] & (@unvisited_neighbors[place] == 1)
}

fn Walk.visit(edit self, neighbors: Neighbors, place: Size) {
  @width += @widening(neighbors, place)
  @is_visited[place] = true
  for other in neighbors[place] { @unvisited_neighbors[other] -= 1 }
}
