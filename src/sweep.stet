// Sweeps through the ducts, and builds the campus's decision diagram.
//
// The boundary is the places that have both a duct that's been swept and one that hasn't. All that
// the ducts ahead need to know of those behind is which boundary points are still joined, and which
// of them reach a kept place. Combinations of cuts that agree on that share one node.
import ./campus { Campus }
import ./diagram { Diagram, Node, Step, connected, separated, settled_nodes }
import ./ordering

// What's known of one boundary point. `group` is the position of the first point that it's joined
// to, or its own, so the same situation is always spelled the same way.
data Point { group: u16, reaches_kept: Bool }

// How one duct moves the boundary. Positions count the old boundary first, and then `entering`.
data Move {
  entering: List<Point>,
  from: Size,
  to: Size,
  staying: List<Size>,
  leaving: List<Size>,
  has_met_every_kept: Bool,
}

pub fn diagram_of(campus: Campus) -> Diagram { build(campus, ordering.choose(campus).ducts) }

// `order` lists each duct's position once. It affects the diagram's size, but not its answers.
pub fn build(campus: Campus, order: [Size]) -> Diagram {
  var boundary = Boundary(campus), steps = List<Step>()

  // The sweep would never meet a kept place that has no ducts.
  is_hopeless = boundary.has_kept_without_ducts(campus)
  var situations = Situations {}
  start = if is_hopeless { separated } else { situations.node_for([]) }

  for duct in order {
    move = boundary.cross(campus, duct)
    var nodes = settled_nodes(), next = Situations {}, scratch = Scratch {}
    for points, _ in situations.nodes {
      intact = move.follow(points, true, edit scratch, edit next)
      cut = move.follow(points, false, edit scratch, edit next)
      nodes.push(Node { intact, cut })
    }

    steps.push(Step { duct, nodes })
    situations = next
  }

  if not situations.nodes.is_empty() { panic("the last duct settles every combination") }
  Diagram { start, steps }
}

// The unsettled situations between two steps, in the order of their nodes.
type Situations { nodes: Map<List<Point>, u32> = Map() }

fn Situations.node_for(edit self, points: List<Point>) -> u32 {
  unused = u32(connected + 1 + @nodes.size)
  @nodes.get_or_insert(points, unused)
}

// Lists that `follow` reuses, so that it only allocates for a new situation.
type Scratch { points: List<Point> = [], staying: List<Point> = [] }

// Returns the node that this situation leads to, and adds it to `next` if it's new.
fn Move.follow(
  self,
  before: [Point],
  is_intact: Bool,
  edit scratch: Scratch,
  edit next: Situations,
) -> u32 {
  edit points = scratch.points
  points.clear()
  points.extend(before)
  points.extend(@entering)
  if is_intact { join(edit points, @from, @to) }

  if @has_met_every_kept and are_kept_joined(points) { return connected }

  // A group that leaves the boundary can never be joined to the other kept places.
  for position in @leaving {
    point = points[position]
    if point.reaches_kept and not @staying.any(at => points[at].group == point.group) {
      return separated
    }
  }

  scratch.staying.clear()
  for position in @staying {
    point = points[position]
    first = @staying.find_where(at => points[at].group == point.group)
      else panic("a point is in its own group")
    scratch.staying.push(Point { ..point, group: u16(first) })
  }

  next.node_for(scratch.staying)
}

fn join(edit points: [Point], from: Size, to: Size) {
  (a, b) = (points[from], points[to])
  joined = Point { group: a.group, reaches_kept: a.reaches_kept or b.reaches_kept }
  for edit point in points {
    if point.group == a.group or point.group == b.group { point = joined }
  }
}

fn are_kept_joined(points: [Point]) -> Bool {
  first = points.first_where(point => point.reaches_kept)
    else panic("an unsettled situation has the kept places on its boundary")
  points.all(point => not point.reaches_kept or point.group == first.group)
}

// Where the sweep stands. This is the same for every combination of cuts.
type Boundary { places: List<Size>, ducts_ahead: List<Int>, kept_ahead: Int }

fn Boundary.new(campus: Campus) -> Boundary {
  var ducts_ahead = List.filled(campus.places.size, 0)
  for duct in campus.ducts {
    ducts_ahead[duct.from] += 1
    ducts_ahead[duct.to] += 1
  }

  Boundary { places: [], ducts_ahead, kept_ahead: campus.kept_count() }
}

fn Boundary.has_kept_without_ducts(self, campus: Campus) -> Bool {
  for place, count in @ducts_ahead {
    if count == 0 and campus.places[place].is_kept { return true }
  }

  false
}

// Moves the boundary past a duct.
fn Boundary.cross(edit self, campus: Campus, duct: Size) -> Move {
  var entering = List<Point>(), ends = List<Size>()
  for place in [campus.ducts[duct].from, campus.ducts[duct].to] {
    position = @places.find(place) else @places.size
    if position == @places.size {
      is_kept = campus.places[place].is_kept
      entering.push(Point { group: u16(position), reaches_kept: is_kept })
      @places.push(place)
      if is_kept { @kept_ahead -= 1 }
    }

    ends.push(position)
    @ducts_ahead[place] -= 1
  }

  var staying = List<Size>(), leaving = List<Size>()
  for position, place in @places {
    if @ducts_ahead[place] > 0 { staying.push(position) } else { leaving.push(position) }
  }

  @places = staying.map(position => @places[position])
  Move {
    entering,
    from: ends[0],
    to: ends[1],
    staying,
    leaving,
    has_met_every_kept: @kept_ahead == 0,
  }
}
