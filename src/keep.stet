// The rules of --keep, which names the places that must stay connected for one run.
//
// The names are checked by themselves before the map is read, and against it afterward. So a map
// has to be sound as it's written, whichever places are named.
import ./campus { Campus }
import ./map_file { MapFile, check_kept_are_reached, is_every_kept_reached, is_reached }

pub data UnknownPlace { name: Text }

// There are no names, or two or more that all differ.
pub spec fn is_usable(names: [Text]) -> Bool {
  names.size != 1 and every j in 0..names.size {
    every i in 0..j { names[i] != names[j] }
  }
}

spec fn is_declared(map: MapFile, name: Text) -> Bool {
  any place in map.campus.places { place.name == name }
}

// `map` keeps exactly the named places, and differs from `written` in nothing else.
pub spec fn keeps_only(map: MapFile, written: MapFile, names: [Text]) -> Bool {
  identical(map, MapFile {
    ..written,
    campus: Campus { ..written.campus, places: map.campus.places },
  })
    and map.campus.places.size == written.campus.places.size
    and (every position, place in map.campus.places {
      place.name == written.campus.places[position].name and place.is_kept == names.has(place.name)
    })
    and every name in names { is_declared(written, name) }
}

// Returns what's wrong with the names of --keep, as far as that can be told without the map.
pub fn problem_with(names: [Text]) -> Text? {
  claim (result is none) == is_usable(names)

  if names is [only] {
    return "names only '{only}', and has to be given for two places or more"
  }

  var seen = Set<Text>()
  for done, name in names {
    invariant every other in seen { names[..done].has(other) }

    if seen.has(name) { return "names '{name}' twice" }
    seen.add(name)
  }

  none
}

// With no names, the map's keep lines apply.
pub fn map_in_force(take written: MapFile, names: [Text]) -> MapFile {
  if names.is_empty() { written } else { keeping_only(written, names) }
}

// Returns the map as if its keep lines had just these names, and its place lines all the rest.
fn keeping_only(take map: MapFile, names: [Text]) -> MapFile {
  claim if succeeds {
    keeps_only(result, old map, names) and is_every_kept_reached(result)
  }

  // It's refused only for a name that isn't a place, or for a named place that nothing reaches.
  claim succeeds
    == ((every name in names { is_declared(old map, name) })
      and every position, place in (old map).campus.places {
        if names.has(place.name) { is_reached(old map, position) }
      })

  declared = Set.of(map.campus.places.map(place => place.name))
  for name in names {
    if not declared.has(name) { fail UnknownPlace { name } }
  }

  named = Set.of(names)
  for edit place in map.campus.places { place.is_kept = named.has(place.name) }

  // A place line may declare a place that nothing reaches, which is only a mistake once it's kept.
  check_kept_are_reached(map)
  map
}
