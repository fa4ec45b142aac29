// Finds tours by walks that look just one place ahead.
import ./campus { Neighbors }
import ./tours { Tour, Walk }

// How many places to try starting from. More seldom finds a better order.
const max_starts = 48

// Among equally good places, taking the oldest suits a mesh, and the newest suits a tree.
type TieBreak = oldest | newest

// Walks from many starts, and returns the best `count` tours, with the least effort first.
pub fn best_tours(neighbors: Neighbors, count: Size) -> List<Tour> {
  start_count = min(neighbors.size, max_starts)
  var best = List<Tour>()
  for attempt in 0..start_count {
    for tie_break in TieBreak.all {
      limit = best.get(count - 1)?.effort
      tour =
        walk_from(neighbors, attempt * neighbors.size / start_count, tie_break, limit) else continue
      best.insert(best.partition_point(other => other.effort <= tour.effort), tour)
      best.truncate(count)
    }
  }

  best
}

// Visits every place, always taking the one that widens the boundary least. Gives up if the effort
// reaches `limit`.
fn walk_from(neighbors: Neighbors, start: Size, tie_break: TieBreak, limit: F64?) -> Tour? {
  // These are the unvisited neighbors of the visited places, oldest first.
  var candidates: List<Size> = [start]
  var walk = Walk(neighbors), tour = Tour {}
  for _ in neighbors {
    place = take_best(walk, neighbors, edit candidates, tie_break)
    for other in neighbors[place] {
      is_new = walk.unvisited_neighbors[other] == neighbors[other].size
      if is_new and not walk.is_visited[other] { candidates.push(other) }
    }

    walk.visit(neighbors, place)
    tour.add(place, walk.width)
    if limit is some(effort) and tour.effort >= effort { return none }
  }

  tour
}

fn take_best(
  walk: Walk,
  neighbors: Neighbors,
  edit candidates: List<Size>,
  tie_break: TieBreak,
) -> Size {
  // With no candidates left, the walk goes on to another island.
  if candidates.is_empty() {
    return walk.is_visited.find(false) else panic("a place is left")
  }

  var best = 0, least_widening = Int.max_value()
  for position, place in candidates {
    widening = walk.widening(neighbors, place)
    if widening < least_widening or (widening == least_widening and tie_break == :newest) {
      (best, least_widening) = (position, widening)
    }
  }

  candidates.remove(best)
}
