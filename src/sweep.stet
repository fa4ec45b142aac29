// Sweeps through the ducts, and builds the campus's decision diagram.
//
// The boundary is the places that have both a duct that's been swept and one that hasn't. All that
// the ducts ahead need to know of those behind is which boundary points are still joined, and which
// of them reach a kept place. Combinations of cuts that agree on that share one node.
part proofs/boundary, proofs/situations

import ./campus { Campus }
import ./connectivity { is_each_duct_once, is_kept, stays_connected }
import ./proofs/groups { Ends, are_ends_of, ends_ahead, group, is_met }
import ./diagram { Diagram, Node, Step, connected, node_after, separated, settled_nodes }
import ./ordering

// What's known of one boundary point. `group` is the position of the first point that it's joined
// to, or its own, so the same situation is always spelled the same way.
data Point { group: u16, reaches_kept: Bool }

// How one duct moves the boundary. Positions count the old boundary first, and then `entering`.
data Move {
  entering: List<Point>,
  from: Size,
  to: Size,
  staying: List<Size>,
  leaving: List<Size>,
  has_met_every_kept: Bool,
  places: ProofOnly<List<Size>>,  // The place at each position.
}

pub fn diagram_of(campus: Campus) -> Diagram {
  claim identical(result.campus, campus)

  build(campus, ordering.choose(campus).ducts)
}

// The order affects the diagram's size, but not its answers. So it's only checked, and whatever
// chooses it needs no proof.
pub fn build(campus: Campus, order: [Size]) -> Diagram {
  require campus.kept_count() >= 2
  claim identical(result.campus, campus)

  if not has_each_duct_once(campus, order) { panic("the order has each duct once") }
  spec ends = ends_of(campus, order)
  proof order_has_every_end(campus, order)
  var boundary = Boundary(campus, order), steps = List<Step>()

  // The sweep would never meet a kept place that has no ducts.
  is_hopeless = boundary.has_kept_without_ducts(campus)
  var situations = Situations {}
  start = if is_hopeless { separated } else { situations.node_for([]) }
  proof start_is_true(campus, ends, boundary, start, situations.list())

  for at, duct in order {
    // The boundary is right, and so is the node that each combination of cuts has reached.
    invariant boundary.stands_at(campus, ends, at)
    invariant steps.size == at and every i, step in steps { step.duct == order[i] }
    invariant are_true(campus, ends, start, steps, boundary.places, situations.list())

    spec places = boundary.places
    move = boundary.cross(campus, duct, proof_only(ends), proof_only(at))
    var next = Situations {}
    step = Step { duct, nodes: move.follow_all(situations, edit next) }
    proof step_keeps_the_truth(
      campus,
      ends,
      start,
      steps,
      step,
      move,
      places,
      boundary.places,
      situations.list(),
      next.list(),
    )
    steps.push(step)
    situations = next
  }

  if not situations.nodes.is_empty() { panic("the last duct settles every combination") }
  Diagram(campus, start, steps)
}

fn has_each_duct_once(campus: Campus, order: [Size]) -> Bool {
  claim if result { is_each_duct_once(campus, order) }

  var is_swept = List.filled(campus.ducts.size, false)
  for at, duct in order {
    invariant every other, is_done in is_swept { is_done == order[..at].has(other) }

    if is_swept.get(duct) != false { return false }
    is_swept[duct] = true
  }

  order.size == campus.ducts.size and not is_swept.has(false)
}

// The unsettled situations between two steps, in the order of their nodes.
type Situations { nodes: Map<List<Point>, u32> = Map() }
  claim every i, entry in @nodes.entry_list() { entry.value == connected + 1 + i }

spec fn Situations.list(self) -> List<List<Point>> { @nodes.entry_list().map(entry => entry.key) }

fn Situations.node_for(edit self, points: List<Point>) -> u32 {
  claim (old self).list().is_prefix_of(@list())
  claim result > connected and @list().get(result - 2) == points

  unused = u32(connected + 1 + @nodes.size)
  @nodes.get_or_insert(points, unused)
}

// Returns a step's nodes, and adds the situations that they lead to to `next`.
fn Move.follow_all(self, situations: Situations, edit next: Situations) -> List<Node> {
  claim result.size == 2 + situations.nodes.size and @links(situations.list(), result, next.list())

  var nodes = settled_nodes(), scratch = Scratch {}
  for points, _ in situations.nodes {
    // `next` only grows, so the earlier links stay right.
    invariant @links(situations.list(), nodes, next.list())

    intact = @follow(points, true, edit scratch, edit next)
    cut = @follow(points, false, edit scratch, edit next)
    nodes.push(Node { intact, cut })
  }

  nodes
}

// Lists that `follow` reuses, so that it only allocates for a new situation.
type Scratch { points: List<Point> = [], staying: List<Point> = [] }

// Returns the node that this situation leads to, and adds it to `next` if it's new.
fn Move.follow(
  self,
  before: [Point],
  is_intact: Bool,
  edit scratch: Scratch,
  edit next: Situations,
) -> u32 {
  claim (old next).list().is_prefix_of(next.list())
  claim @leads_to(@crossed(before, is_intact), result, next.list())

  edit points = scratch.points
  points.clear()
  points.extend(before)
  points.extend(@entering)
  if is_intact { join(edit points, @from, @to) }

  if @has_met_every_kept and are_kept_joined(points) { return connected }

  // A group that leaves the boundary can never be joined to the other kept places.
  for done, position in @leaving {
    invariant every i in 0..done { not @is_stranded(points, @leaving[i]) }

    point = points[position]
    if point.reaches_kept and not @staying.any(at => points[at].group == point.group) {
      return separated
    }
  }

  scratch.staying.clear()
  for done, position in @staying {
    invariant scratch.staying.size == done
    invariant every i in 0..done { @is_renamed(points, i, scratch.staying[i]) }

    point = points[position]
    first = @staying.find_where(at => points[at].group == point.group)
      else panic("a point is in its own group")
    scratch.staying.push(Point { ..point, group: u16(first) })
  }

  next.node_for(scratch.staying)
}

fn join(edit points: [Point], from: Size, to: Size) {
  claim points == joined_points(old points, from, to)

  (a, b) = (points[from], points[to])
  joined = Point { group: a.group, reaches_kept: a.reaches_kept or b.reaches_kept }
  for edit point in points {
    if point.group == a.group or point.group == b.group { point = joined }
  }
}

fn are_kept_joined(points: [Point]) -> Bool {
  claim result == have_one_kept_group(points)

  first = points.first_where(point => point.reaches_kept)
    else panic("an unsettled situation has the kept places on its boundary")
  points.all(point => not point.reaches_kept or point.group == first.group)
}

// Where the sweep stands. This is the same for every combination of cuts.
type Boundary { places: List<Size>, ducts_ahead: List<Int>, kept_ahead: Int }

fn Boundary.new(campus: Campus, order: [Size]) -> Boundary {
  claim result.places.is_empty() and result.stands_at(campus, ends_of(campus, order), 0)

  spec ends = ends_of(campus, order)
  var ducts_ahead = List.filled(campus.places.size, 0)
  for at, duct in order {
    invariant every place, count in ducts_ahead {
      count + ends_ahead(ends, at, place) == ends_ahead(ends, 0, place)
    }

    ducts_ahead[campus.ducts[duct].from] += 1
    ducts_ahead[campus.ducts[duct].to] += 1
  }

  proof no_kept_is_met_at_first(campus, ends, campus.places.size)
  Boundary { places: [], ducts_ahead, kept_ahead: campus.kept_count() }
}

fn Boundary.has_kept_without_ducts(self, campus: Campus) -> Bool {
  claim if result {
    any place, count in @ducts_ahead { count == 0 and is_kept(campus, place) }
  }

  for place, count in @ducts_ahead {
    if count == 0 and campus.places[place].is_kept { return true }
  }

  false
}

// Moves the boundary past a duct, which is the one at `at` in the order.
fn Boundary.cross(
  edit self,
  campus: Campus,
  duct: Size,
  order: ProofOnly<List<Ends>>,
  at: ProofOnly<Int>,
) -> Move {
  proved require @stands_at(campus, order, at)
  proved require order.get(at) == ends_of_duct(campus, duct)
  claim @stands_at(campus, order, at + 1)
  claim result.is_between(campus, order, at, old @places, @places)

  var entering = List<Point>()
  from = @meet(campus, campus.ducts[duct].from, edit entering)
  to = @meet(campus, campus.ducts[duct].to, edit entering)
  places: ProofOnly<List<Size>> = proof_only(@places)
  proof kept_ahead_after(campus, order, at, campus.places.size)
  proof kept_ahead_is_zero(campus, order, at + 1, campus.places.size)
  prove every place, count in @ducts_ahead { count == ends_ahead(order, at + 1, place) }
  prove every place in @places { is_met(order, at + 1, place) }
  prove covers(order, at + 1, @places)

  var staying = List<Size>(), leaving = List<Size>()
  for position, place in @places {
    invariant every i in leaving { i < position }
    invariant every i in 0..position {
      staying.has(i) or (leaving.has(i) and @ducts_ahead[@places[i]] <= 0)
    }

    if @ducts_ahead[place] > 0 { staying.push(position) } else { leaving.push(position) }
  }

  @places = staying.map(position => @places[position])
  Move { entering, from, to, staying, leaving, has_met_every_kept: @kept_ahead == 0, places }
}

// Sweeps one end of a duct, and returns its position. A place that's new enters the boundary.
fn Boundary.meet(edit self, campus: Campus, place: Size, edit entering: List<Point>) -> Size {
  position = @places.find(place) else @places.size
  if position == @places.size {
    is_kept = campus.places[place].is_kept
    entering.push(Point { group: u16(position), reaches_kept: is_kept })
    @places.push(place)
    if is_kept { @kept_ahead -= 1 }
  }

  @ducts_ahead[place] -= 1
  position
}
