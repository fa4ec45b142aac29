// Improves a tour by moving one place at a time.
import ./campus { Neighbors }
import ./tours { Tour, Walk, effort_at }

// Refining moves a place among this many, so that its time grows only with the length of the map.
const stretch_size = 64

// A round that leaves at least this share of the effort is the last.
const stalled_share = 0.95

// Moves each place to where it takes the least effort, until a whole round of that saves little.
pub fn refine(neighbors: Neighbors, take places: List<Size>) -> Tour {
  var earlier_effort = F64.infinity()
  loop {
    var walk = Walk(neighbors), tour = Tour {}
    for start in 0..places.size by stretch_size / 2 {
      edit stretch = places[start..min(start + stretch_size, places.size)]
      for place in copy stretch { reposition(edit walk, neighbors, edit stretch, place) }
      for place in stretch.first_items(stretch_size / 2) {
        walk.visit(neighbors, place)
        tour.add(place, walk.width)
      }
    }

    if tour.effort >= stalled_share * earlier_effort { return tour }
    earlier_effort = tour.effort
  }
}

// Moves a place to its best position in the stretch that lies just ahead. The walk ends where it
// was.
fn reposition(edit walk: Walk, neighbors: Neighbors, edit stretch: [Size], place: Size) {
  var others = stretch.filter(other => other != place)
  widths_before = walk.look_ahead(neighbors, others)
  widths_after = walk.look_ahead(neighbors, [place] + others)

  // Each step that the place is put off changes just one of the widths.
  var best = 0, change = 0.0, least_change = 0.0
  for passed, width in widths_before {
    change += effort_at(width) - effort_at(widths_after[passed])
    if change <= least_change { (best, least_change) = (passed + 1, change) }
  }

  others.insert(best, place)
  stretch.copy_from(others)
}
