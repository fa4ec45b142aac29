// Orders of a campus's places, and the boundary and the effort of a sweep that follows one.
import ./campus { Neighbors }

// Roughly how many times the number of situations grows with each boundary point.
const growth_per_point = 4.0

// An order of the places. Its `effort` is a guess at the part of a sweep's time that depends on it.
pub data Tour { places: List<Size> = [], width: Int = 0, effort: F64 = 0.0 }

pub fn Tour.add(edit self, place: Size, width_after: Int) {
  @places.push(place)
  @width = max(@width, width_after)
  @effort += effort_at(width_after)
}

// The effort of one place's ducts, with this many points on the boundary.
pub fn effort_at(width: Int) -> F64 { growth_per_point.powi(width) }

// The places that have been visited. `width` counts those that have a neighbor that hasn't.
pub type Walk {
  pub readonly is_visited: List<Bool>,
  pub readonly unvisited_neighbors: List<Int>,
  pub readonly width: Int = 0,
}

pub fn Walk.new(neighbors: Neighbors) -> Walk {
  Walk {
    is_visited: List.filled(neighbors.size, false),
    unvisited_neighbors: neighbors.map(them => Int(them.size)),
  }
}

pub fn Walk.visit(edit self, neighbors: Neighbors, place: Size) {
  @width += @widening(neighbors, place)
  @is_visited[place] = true
  for other in neighbors[place] { @unvisited_neighbors[other] -= 1 }
}

// How many points the boundary would gain by a visit to this place. It may be negative.
pub fn Walk.widening(self, neighbors: Neighbors, place: Size) -> Int {
  Int(@unvisited_neighbors[place] > 0)
    - neighbors[place].count(other => @has_one_neighbor_left(other))
}

pub fn Walk.has_one_neighbor_left(self, place: Size) -> Bool {
  @is_visited[place] & (@unvisited_neighbors[place] == 1)
}

// Returns the width after a visit to each of these places in turn, and takes the visits back.
pub fn Walk.look_ahead(edit self, neighbors: Neighbors, places: [Size]) -> List<Int> {
  width = @width
  widths = places.map(place => {
    @visit(neighbors, place)
    @width
  })

  for place in places {
    @is_visited[place] = false
    for other in neighbors[place] { @unvisited_neighbors[other] += 1 }
  }

  @width = width
  widths
}
