// Finds the parts of a campus that hang off one place and have no kept place. A route between kept
// places could only leave such a part where it came in, so none of its ducts affects the chance.
import ./campus { Campus, Neighbors }

// For each place, the entrance of the dead end that it's in, or else itself. An island with no kept
// place counts as a dead end too. Merging by these hubs leaves the chance as it is.
pub fn hubs(campus: Campus) -> List<Size> {
  neighbors = campus.neighbors()
  var found = List.filled_by(neighbors.size, place => Size(place))
  kept = found.filter(place => campus.places[place].is_kept)
  for entrance in 0..neighbors.size {
    // What hangs off a place in a dead end is already part of that one.
    if found[entrance] != entrance { continue }
    for place, is_reached in flood(neighbors, copy kept, entrance) {
      if not is_reached { found[place] = entrance }
    }
  }

  found
}

// Marks `closed`, and each place that one of `pending` reaches without passing through it.
fn flood(neighbors: Neighbors, take pending: List<Size>, closed: Size) -> List<Bool> {
  var is_reached = List.filled(neighbors.size, false)
  is_reached[closed] = true
  while pending.pop() is some(place) {
    if not is_reached[place] {
      is_reached[place] = true
      pending.extend(neighbors[place])
    }
  }

  is_reached
}
