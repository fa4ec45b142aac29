// Merges groups of places, as if ducts that can't be cut joined each group. No real ducts inside
// the groups could do better, so one sweep gives a ceiling for every choice of them.
//
// `hubs` has, for each place, the one that it's merged into. That may be itself.
part proofs/merging

import big { power }
import ./campus { Campus, Duct, Place }
import ./chance { Chance, exceeds }
import ./connectivity { is_connection_chance }

pub spec fn target(place: Int, hubs: [Size]) -> Int {
  if hubs.get(place) is some(hub) { hub } else { place }
}

// The ducts whose ends aren't merged into one.
pub spec fn outside(ducts: [Duct], hubs: [Size]) -> [Duct] {
  ducts.filter(duct => target(duct.from, hubs) != target(duct.to, hubs))
}

// Leaving some ducts out of `whole` gives `part`.
pub spec fn is_among(part: [Duct], whole: [Duct]) -> Bool {
  decreases whole.size

  first = whole.first() else return part.size == 0
  is_among(part, whole[1..]) or (part.first() == first and is_among(part[1..], whole[1..]))
}

// No campus that has some of this one's ducts, and any others inside the groups, has a higher
// chance.
pub spec fn is_ceiling(limit: Chance, campus: Campus, hubs: [Size]) -> Bool {
  every other: Campus, chance: Chance {
    if other.places == campus.places
        and is_among(outside(other.ducts, hubs), outside(campus.ducts, hubs))
        and is_connection_chance(other, chance) {
      not exceeds(chance, limit)
    }
  }
}

// The hubs that merge these places into the first of them.
pub fn one_hub(campus: Campus, places: [Size]) -> List<Size> {
  claim every place in places { target(place, result) == places[0] }

  var hubs = List.filled_by(campus.places.size, place => Size(place))
  for place in places { hubs[place] = places[0] }
  hubs
}

// Each hub takes over its group's ducts, and is kept if any of the group is.
pub fn merge(campus: Campus, hubs: [Size]) -> Campus {
  claim every limit: Chance {
    if is_connection_chance(result, limit) { is_ceiling(limit, campus, hubs) }
  } by {
    merger_gives_a_ceiling(result, campus, hubs, limit)
  }

  var places = campus.places.map(place => Place { ..place, is_kept: false })
  for at, place in campus.places {
    if place.is_kept { places[hubs[at]].is_kept = true }
  }

  ducts = campus.ducts
    .filter(duct => not vanishes(duct, hubs))
    .map(duct => Duct { ..duct, from: hubs[duct.from], to: hubs[duct.to] })
  Campus { places, ducts }
}

pub fn vanishes(duct: Duct, hubs: [Size]) -> Bool { hubs[duct.from] == hubs[duct.to] }
