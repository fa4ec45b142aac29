// Merges some places into one, as if ducts that can't be cut joined them all. No real ducts between
// those places could do better, so one sweep gives a ceiling for every choice of them.
part proofs/merging

import big { power }
import ./campus { Campus, Duct, Place }
import ./chance { Chance, exceeds }
import ./connectivity { is_connection_chance }
import ./ordering
import ./reliability
import ./sweep

// The ducts that don't have both ends among these places.
pub spec fn outside(ducts: [Duct], places: [Size]) -> [Duct] {
  ducts.filter(duct => not (places.has(duct.from) and places.has(duct.to)))
}

// No campus that differs from this one only by ducts between these places has a higher chance.
pub spec fn is_ceiling(limit: Chance, campus: Campus, places: [Size]) -> Bool {
  every other: Campus, chance: Chance {
    if other.places == campus.places
        and outside(other.ducts, places) == outside(campus.ducts, places)
        and is_connection_chance(other, chance) {
      not exceeds(chance, limit)
    }
  }
}

// A connection chance that the campus can't exceed, whichever ducts are added between these places.
// Returns none if they include every kept place, since the ceiling would then be certainty.
pub fn ceiling(campus: Campus, places: [Size]) -> Chance? {
  require not places.is_empty()
  claim if result is some(limit) { is_ceiling(limit, campus, places) }

  merged = merge(campus, places)
  if merged.kept_count() < 2 { return none }

  // In the campus's own order, merging adds at most one boundary point. An order that's chosen for
  // the merged campus can be far wider, since the hub makes distant places neighbors.
  remaining = List
    .filled_by(campus.ducts.size, duct => Size(duct))
    .filter(duct => not is_between(campus.ducts[duct], places))
  order = ordering.choose(campus).ducts.filter_map(duct => Size(try remaining.find(duct)))
  limit = reliability.connection_chance(sweep.build(merged, order))
  proof merger_gives_a_ceiling(merged, campus, places, limit)
  limit
}

// The first of `places` is the hub, which takes over the others' ducts. Those between them vanish.
fn merge(campus: Campus, places: [Size]) -> Campus {
  claim is_merger(result, campus, places)

  hub = places[0]
  is_hub_kept = places.any(place => campus.places[place].is_kept)
  Campus {
    places: List.filled_by(campus.places.size, at => {
      place = campus.places[at]
      if places.has(Size(at)) {
        Place { ..place, is_kept: at == hub and is_hub_kept }
      } else {
        place
      }
    }),
    ducts: campus.ducts
      .filter(duct => not is_between(duct, places))
      .map(duct => Duct { ..duct, from: moved(duct.from, places), to: moved(duct.to, places) }),
  }
}

fn moved(place: Size, places: [Size]) -> Size {
  if places.has(place) { places[0] } else { place }
}

fn is_between(duct: Duct, places: [Size]) -> Bool { places.has(duct.from) and places.has(duct.to) }
