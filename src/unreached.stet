// Refuses a map in which no duct or trench reaches some kept place. That's checked once the map has
// been read, and again if --keep changes which places are kept.
part of map_file

spec fn is_end_of(ducts: [Duct], place: Int) -> Bool {
  any duct in ducts { duct.from == place or duct.to == place }
}

pub spec fn is_reached(map: MapFile, place: Int) -> Bool {
  is_end_of(map.campus.ducts + map.trenches.map(trench => trench.duct), place)
}

pub spec fn is_every_kept_reached(map: MapFile) -> Bool {
  every position, place in map.campus.places {
    if place.is_kept { is_reached(map, position) }
  }
}

pub fn check_kept_are_reached(map: MapFile) {
  claim succeeds == is_every_kept_reached(map)

  place = first_unreached_kept(map) else return
  fail Mistake {
    line_number: map.place_line_numbers[place],
    message: "no duct or trench reaches the kept place '{map.campus.places[place].name}'",
  }
}

fn first_unreached_kept(map: MapFile) -> Size? {
  claim (result is none) == is_every_kept_reached(map)
  claim if result is some(first) {
    is_kept(map.campus, first) and not is_reached(map, first) and every place in 0..first {
      if is_kept(map.campus, place) { is_reached(map, place) }
    }
  }

  ducts = map.campus.ducts + map.trenches.map(trench => trench.duct)
  var is_end = List.filled(map.campus.places.size, false)
  for done, duct in ducts {
    invariant every place, is_marked in is_end { is_marked == is_end_of(ducts[..done], place) }

    is_end[duct.from] = true
    is_end[duct.to] = true
  }

  for position, place in map.campus.places {
    if place.is_kept and not is_end[position] { return position }
  }

  none
}
