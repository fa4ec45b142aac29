// Draws small maps, and writes them out as a planner might.
import big { Nat }
import random
import ./campus { Campus, Duct, Euros, Trench }
import ./model

// What a map says, before it has any lines.
pub data DrawnMap {
  campus: Campus,
  trenches: List<Trench>,
  rivals: List<Set<Size>> = [],
  budget: Euros,
}

pub fn random_map(edit rng: random.Rng) -> DrawnMap {
  var campus = model.with_mixed_chances(edit rng, model.random_campus(edit rng))
  campus.ducts.truncate(7)
  count = rng.between(1, 6)
  proposed = model.random_trenches(edit rng, campus.places.size, count, has_mixed_chances: true)
  DrawnMap { campus, trenches: proposed, budget: Euros.units(rng.below(4) * 50) }
}

// The positions of the kept places that no duct or trench reaches.
pub fn unreached_kept(map: DrawnMap) -> List<Size> {
  ducts = map.campus.ducts + map.trenches.map(trench => trench.duct)
  List
    .filled_by(map.campus.places.size, place => Size(place))
    .filter(place => map.campus.places[place].is_kept)
    .filter(place => ducts.all(duct => duct.from != place and duct.to != place))
}

// The lines of different kinds are mixed up, but those of one kind stay in order.
pub fn map_text(edit rng: random.Rng, map: DrawnMap, budget: Euros) -> Text {
  var kinds: List<List<Text>> = [[], [], [], ["budget {budget}"]], text = ""
  for place in map.campus.places {
    kinds[0].push("{if place.is_kept { "keep" } else { "place" }} {place.name}")
  }

  for duct in map.campus.ducts { kinds[1].push("duct {duct_words(edit rng, duct)}") }
  for trench in map.trenches {
    kinds[2].push("trench {duct_words(edit rng, trench.duct)} {trench.cost}")
  }

  for line in map.rivals {
    kinds[3].push("either {line.map(trench => map.trenches[trench].duct.name).join(" ")}")
  }

  while kinds.any(lines => not lines.is_empty()) {
    edit lines = kinds[rng.below(4)]
    if not lines.is_empty() { text.add("{lines.remove(0)}\n") }
  }

  text
}

fn duct_words(edit rng: random.Rng, duct: Duct) -> Text {
  (units, places) = (duct.cut_chance.units, duct.cut_chance.places)
  chance = if rng.below(2) == 0 {
    model.decimal_text(units, places)
  } else {
    "{model.decimal_text(units.mul(Nat.from_u64(100)), places)}%"
  }

  "{duct.name} p{duct.from} p{duct.to} {chance}"
}
