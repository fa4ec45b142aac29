// Chooses the order of the sweep. Each extra boundary point multiplies the sweep's work several
// times over, so the order decides whether a map takes a moment or a day. It can't change an
// answer.
//
// The order follows a tour of the places, which greedy.stet finds and refining.stet may improve.
import ./campus { Campus, Neighbors }
import ./greedy
import ./refining { refine }
import ./skeleton { Skeleton }
import ./tours { Tour, Walk }

// `width` is the most boundary points after any place's ducts. `effort` is a guess at the sweep's
// time, of which a core does some ten million a second.
pub data Order { ducts: List<Size>, width: Int, effort: F64 }

// One tour is refined for each this much effort per place, so refining takes far less than
// sweeping.
const effort_per_refined_place = 1000.0

// How many tours to refine. More seldom finds a better order.
const max_refinements = 16

// Effort is only a guess, so a refined tour is used only if it has at most this share of the
// effort.
const clear_gain = 0.7

pub fn choose(campus: Campus) -> Order {
  neighbors = campus.neighbors()
  tour = best_tour(neighbors)
  ducts = ducts_along(campus, neighbors, tour)
  Order { ducts, width: tour.width, effort: tour.effort + overhead(campus) }
}

// A greedy walk sees only one place ahead, so manholes hide the map's shape from it, and a long
// duct can lead it astray. So if the sweep would be slow, walks of the skeleton are refined too.
fn best_tour(neighbors: Neighbors) -> Tour {
  unrefined = greedy.best_tours(neighbors, 1)[0]
  effort_per_refinement = effort_per_refined_place * F64(neighbors.size)
  if unrefined.effort < effort_per_refinement { return unrefined }

  skeleton = Skeleton(neighbors)
  var best = unrefined
  for done, skeleton_tour in greedy.best_tours(skeleton.neighbors, max_refinements) {
    if best.effort < effort_per_refinement * F64(done + 1) { break }
    junctions = refine(skeleton.neighbors, skeleton_tour.places).places
    tour = refine(neighbors, skeleton.unfold(junctions))
    if tour.effort < best.effort and tour.width <= unrefined.width { best = tour }
  }

  if best.effort <= clear_gain * unrefined.effort { best } else { unrefined }
}

// At each place of the tour, the sweep takes its ducts to the places that came before it.
fn ducts_along(campus: Campus, neighbors: Neighbors, tour: Tour) -> List<Size> {
  var ducts_between = Map<(Size, Size), List<Size>>()
  for index, duct in campus.ducts {
    ducts_between.get_or_insert(lower_first(duct.from, duct.to), []).push(index)
  }

  var walk = Walk(neighbors), order = List<Size>()
  for place in tour.places {
    // A duct that takes its other end off the boundary goes before the rest.
    var later = List<Size>()
    for other in neighbors[place] {
      if not walk.is_visited[other] { continue }
      ducts = ducts_between.get(lower_first(place, other)) else panic("neighbors share a duct")
      if walk.has_one_neighbor_left(other) { order.extend(ducts) } else { later.extend(ducts) }
    }

    order.append(later)
    walk.visit(neighbors, place)
  }

  order
}

fn lower_first(a: Size, b: Size) -> (Size, Size) { (min(a, b), max(a, b)) }

// An effort that the chosen order won't exceed. It's quicker to find than the order.
pub fn estimated_effort(campus: Campus) -> F64 {
  greedy.best_tours(campus.neighbors(), 1)[0].effort + overhead(campus)
}

// Even the narrowest sweep takes about this much effort.
fn overhead(campus: Campus) -> F64 { 200.0 * F64(campus.ducts.size) }
