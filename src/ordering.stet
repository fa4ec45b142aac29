// Chooses the order of the sweep. Each extra boundary point multiplies the sweep's work several
// times over, so the order decides whether a map takes a moment or a day. It can't change an
// answer.
import ./campus { Campus }

// `width` is the most boundary points after any place's ducts. `effort` only serves to compare.
pub data Order { ducts: List<Size>, width: Int, effort: F64 }

// How many places to try starting from. More seldom finds a better order.
const max_starts = 48

// Roughly how many times the number of situations grows with each boundary point.
const growth_per_point = 4.0

// Among equally good places, taking the oldest suits a mesh, and the newest suits a tree.
type TieBreak = oldest | newest

// For each place, its neighbors and the ducts that lead to them.
type Neighbors = List<Map<Size, List<Size>>>

pub fn choose(campus: Campus) -> Order {
  var neighbors: Neighbors = List.filled(campus.places.size, Map<Size, List<Size>>())
  for index, duct in campus.ducts {
    neighbors[duct.from].get_or_insert(duct.to, []).push(index)
    neighbors[duct.to].get_or_insert(duct.from, []).push(index)
  }

  start_count = min(neighbors.size, max_starts)
  var orders = List<Order>()
  for attempt in 0..start_count {
    for tie_break in TieBreak.all {
      orders.push(walk_from(neighbors, attempt * neighbors.size / start_count, tie_break))
    }
  }

  orders.min_by(order => order.effort) else panic("a campus has places")
}

// A rough measure of a sweep's memory. Each situation on the boundary has a count for each number
// of cuts, and each count has a bit for each duct.
pub fn estimated_cost(duct_count: Int, width: Int) -> F64 {
  growth_per_point.powi(width) * F64(duct_count).powi(2)
}

// Visits every place, always taking the one that widens the boundary least.
fn walk_from(neighbors: Neighbors, start: Size, tie_break: TieBreak) -> Order {
  var walk = Walk {
    is_visited: List.filled(neighbors.size, false),
    unvisited_neighbors: neighbors.map(them => Int(them.size)),
    candidates: [start],
  }

  for _ in neighbors {
    place = walk.take_best(neighbors, tie_break)
    walk.visit(neighbors, place)
  }

  walk.order
}

// `candidates` are the unvisited neighbors of the visited places, oldest first.
type Walk {
  is_visited: List<Bool>,
  unvisited_neighbors: List<Int>,
  candidates: List<Size>,
  width: Int = 0,
  order: Order = Order { ducts: [], width: 0, effort: 0.0 },
}

fn Walk.take_best(edit self, neighbors: Neighbors, tie_break: TieBreak) -> Size {
  // With no candidates left, the walk goes on to another island.
  if @candidates.is_empty() { return @is_visited.find(false) else panic("a place is left") }

  var best = 0, least_widening = Int.max_value()
  for position, place in @candidates {
    widening = @widening(neighbors, place)
    if widening < least_widening or (widening == least_widening and tie_break == :newest) {
      (best, least_widening) = (position, widening)
    }
  }

  @candidates.remove(best)
}

// How many points the boundary would gain by a visit to this place. It may be negative.
fn Walk.widening(self, neighbors: Neighbors, place: Size) -> Int {
  Int(@unvisited_neighbors[place] > 0)
    - neighbors[place].count((other, _) => @has_one_neighbor_left(other))
}

fn Walk.has_one_neighbor_left(self, place: Size) -> Bool {
  @is_visited[place] and @unvisited_neighbors[place] == 1
}

// Sweeps the ducts from this place to those already visited.
fn Walk.visit(edit self, neighbors: Neighbors, place: Size) {
  @width += @widening(neighbors, place)
  @order.width = max(@order.width, @width)
  @order.effort += growth_per_point.pow(F64(@width))

  // A duct that takes its other end off the boundary goes before the rest.
  var later = List<Size>()
  for other, ducts in neighbors[place] {
    if @has_one_neighbor_left(other) {
      @order.ducts.extend(ducts)
    } else if @is_visited[other] {
      later.extend(ducts)
    } else if not @candidates.has(other) {
      @candidates.push(other)
    }

    @unvisited_neighbors[other] -= 1
  }

  @order.ducts.append(later)
  @is_visited[place] = true
}
