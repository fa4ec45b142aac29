// The junctions of a map, and which of them are joined. Manholes along a street and spurs off it
// are folded away, so a street grid has the same skeleton with them as without.
import ./campus { Neighbors }

// A place that was folded away, and the one or two neighbors that it had by then.
data Fold { place: Size, ends: List<Size> }

// In `neighbors`, a junction is known by its position in `junctions`.
pub type Skeleton { pub readonly neighbors: Neighbors, junctions: List<Size>, folds: List<Fold> }

// Folds away each place that has one or two neighbors, until there's none.
pub fn Skeleton.new(take neighbors: Neighbors) -> Skeleton {
  places = List.filled_by(neighbors.size, place => Size(place))
  var folds = List<Fold>(), is_folded = List.filled(places.size, false)
  var waiting = copy places, done = 0
  while waiting.get(done) is some(place) {
    done += 1
    if neighbors[place].size is not 1 | 2 { continue }
    ends = replace(edit neighbors[place], [])
    for end in ends {
      neighbors[end].retain(other => other != place)
      for other in ends {
        if other != end { neighbors[end].push_unique(other) }
      }
    }

    is_folded[place] = true
    folds.push(Fold { place, ends })
    waiting.extend(ends)
  }

  junctions = places.filter(place => not is_folded[place])
  joined = junctions.map(place => {
    neighbors[place].map(other => Size(junctions.partition_point(junction => junction < other)))
  })

  Skeleton { neighbors: joined, junctions, folds }
}

// Turns an order of the junctions into one of all the places. A street is followed just before the
// junction that it leads to, and a spur just after the place that it leaves.
pub fn Skeleton.unfold(self, order: [Size]) -> List<Size> {
  var places = order.map(junction => @junctions[junction])
  for fold in reverse @folds {
    later_end = places.find_last_where(place => fold.ends.has(place))
      else panic("a place is folded before its ends")
    places.insert(if fold.ends.size == 1 { later_end + 1 } else { later_end }, fold.place)
  }

  places
}
