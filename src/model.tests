// Test campuses, and a slow model that tries every combination of cuts. It's written from the spec,
// and shares no logic with the sweep.
import big { Nat }
import random
import ./campus { Campus, Duct, Euros, Place, Trench }
import ./chance { Chance }
import ./trench_sets { Offer }

// Building campuses

pub fn tenths(count: Int) -> Chance {
  Chance.of(Nat.from_u64(u64(count)), 1) else panic("there are at most ten tenths")
}

// A campus whose ducts are each cut half of the time.
pub fn campus_of(is_kept: [Bool], ends: [(Size, Size)]) -> Campus {
  places = List.filled_by(is_kept.size, i => Place { name: "p{i}", is_kept: is_kept[i] })
  ducts = List.filled_by(ends.size, i => {
    Duct { name: "d{i}", from: ends[i].0, to: ends[i].1, cut_chance: tenths(5) }
  })

  Campus { places, ducts }
}

// A grid in which every place is kept. Place `row * columns + column` is joined to those beside it.
pub fn grid(rows: Size, columns: Size) -> Campus {
  var ends = List<(Size, Size)>()
  for place in 0..rows * columns {
    if (place + 1) % columns != 0 { ends.push((place, place + 1)) }
    if place >= columns { ends.push((place - columns, place)) }
  }

  campus_of(List.filled(rows * columns, true), ends)
}

pub fn file_order(campus: Campus) -> List<Size> { List.filled_by(campus.ducts.size, i => Size(i)) }

// Drawing campuses and trenches

// Up to 7 places and 10 ducts. It may have parallel ducts, islands, and chances of 0 and 1.
pub fn random_campus(edit rng: random.Rng) -> Campus {
  var is_kept: List<Bool> = [true, true]
  for _ in 0..rng.below(6) { is_kept.push(rng.below(3) == 0) }
  rng.shuffle(edit is_kept)

  var campus = campus_of(is_kept, [])
  for i in 0..rng.below(11) {
    campus.ducts.push(random_duct(edit rng, "d{i}", is_kept.size))
  }

  campus
}

pub fn random_duct(edit rng: random.Rng, name: Str, place_count: Size) -> Duct {
  from = rng.below(place_count)
  to = (from + 1 + rng.below(place_count - 1)) % place_count
  Duct { name, from, to, cut_chance: tenths(rng.below(11)) }
}

// A chance of up to 24 decimal places, which may be 0, 1 or very near either.
pub fn random_chance(edit rng: random.Rng) -> Chance {
  places = rng.below(if rng.below(3) == 0 { 25 } else { 5 })
  var units = Nat.zero()
  for _ in 0..rng.below(places + 1) {
    units = units.mul(Nat.from_u64(10)).add(Nat.from_u64(u64(rng.below(10))))
  }

  if rng.below(4) == 0 { units = opposite(units, places) }
  Chance.of(units, places) else panic("it's at most 1")
}

pub fn with_mixed_chances(edit rng: random.Rng, take campus: Campus) -> Campus {
  for edit duct in campus.ducts { duct.cut_chance = random_chance(edit rng) }
  campus
}

// Renumbers the places and reorders the ducts, so that the file's order is no help.
pub fn scrambled(take campus: Campus, seed: u64) -> Campus {
  var rng = random.new(seed), numbers = List.filled_by(campus.places.size, i => Size(i))
  rng.shuffle(edit numbers)
  places = copy campus.places
  for old_number, number in numbers { campus.places[number] = places[old_number] }
  for edit duct in campus.ducts {
    (duct.from, duct.to) = (numbers[duct.from], numbers[duct.to])
  }

  rng.shuffle(edit campus.ducts)
  campus
}

// Some trenches repeat an earlier one, and there are few costs, so ties are common.
pub fn random_trenches(
  edit rng: random.Rng,
  place_count: Size,
  count: Int,
  has_mixed_chances: Bool = false,
) -> List<Trench> {
  var trenches = List<Trench>()
  for i in 0..count {
    var duct = random_duct(edit rng, "t{i}", place_count)
    if has_mixed_chances { duct.cut_chance = random_chance(edit rng) }
    if rng.below(3) == 0 and rng.choice(trenches) is some(earlier) {
      duct = Duct { ..earlier.duct, name: "t{i}" }
    }

    trenches.push(Trench { duct, cost: Euros.units(rng.below(4) * 50) })
  }

  trenches
}

pub fn random_offer(edit rng: random.Rng, place_count: Size, most_trenches: Int) -> Offer {
  count = rng.between(0, most_trenches)
  trenches = random_trenches(edit rng, place_count, count)
  var rivals = List<Set<Size>>()
  positions = List.filled_by(trenches.size, i => Size(i))
  while trenches.size > 2 and rng.below(2) == 0 {
    rivals.push(Set.of(rng.sample(positions, Size(rng.between(2, 3)))))
  }

  Offer { trenches, rivals, budget: Euros.units(rng.below(10) * 50) }
}

// The model of cuts and chances

// `cuts` has a bit for each duct, which is set if it's cut.
pub fn is_cut(cuts: Int, duct: Int) -> Bool { (cuts >> duct) & 1 == 1 }

pub fn cut_ducts(campus: Campus, cuts: Int) -> List<Size> {
  file_order(campus).filter(duct => is_cut(cuts, duct))
}

pub fn stays_connected(campus: Campus, cuts: Int) -> Bool {
  survives(campus, List.filled_by(campus.ducts.size, duct => is_cut(cuts, duct)))
}

// Floods the intact ducts from one kept place, and looks whether that reached the others.
pub fn survives(campus: Campus, is_lost: [Bool]) -> Bool {
  var is_reached = List.filled(campus.places.size, false), is_spreading = true
  is_reached[campus.places.find_where(place => place.is_kept) else panic("one is kept")] = true
  while is_spreading {
    is_spreading = false
    for index, duct in campus.ducts {
      if not is_lost[index] and is_reached[duct.from] != is_reached[duct.to] {
        (is_reached[duct.from], is_reached[duct.to], is_spreading) = (true, true, true)
      }
    }
  }

  every i in 0..campus.places.size { is_reached[i] or not campus.places[i].is_kept }
}

// Adds up the chances of the connected combinations, in units of 10^-ducts. Every duct's chance has
// to be in tenths.
pub fn connected_units(campus: Campus) -> Int {
  var total = 0
  for cuts in 0..1 << campus.ducts.size {
    if not stays_connected(campus, cuts) { continue }
    var product = 1
    for index, duct in campus.ducts {
      cut = Int(duct.cut_chance.units.to_u64() else panic("it's at most ten"))
      product *= if is_cut(cuts, index) { cut } else { 10 - cut }
    }

    total += product
  }

  total
}

// Adds up the chances of the connected combinations, whatever their lengths.
pub fn connection_chance(campus: Campus) -> Chance {
  cut = campus.ducts.map(duct => duct.cut_chance.units)
  intact = campus.ducts.map(duct => opposite(duct.cut_chance.units, duct.cut_chance.places))
  var total = Nat.zero()
  for cuts in 0..1 << campus.ducts.size {
    if not stays_connected(campus, cuts) { continue }
    var product = Nat.from_u64(1)
    for index in 0..campus.ducts.size {
      product = product.mul(if is_cut(cuts, index) { cut[index] } else { intact[index] })
    }

    total = total.add(product)
  }

  Chance.of(total, campus.ducts.sum(duct => duct.cut_chance.places)) else panic("it's at most 1")
}

// 1 - units / 10^places, in the same units.
pub fn opposite(units: Nat, places: Size) -> Nat {
  Nat.from_u64(10).pow(places).checked_sub(units) else panic("it's at most 1")
}

// Writes units / 10^places a digit at a time, with no trailing zeros.
pub fn decimal_text(units: Nat, places: Int) -> Text {
  var rest = copy units, fraction = ""
  for _ in 0..places {
    division = rest.div_rem(Nat.from_u64(10)) else panic("ten isn't zero")
    if not (fraction.is_empty() and division.remainder.is_zero()) {
      fraction = "{division.remainder}{fraction}"
    }

    rest = division.quotient
  }

  if fraction.is_empty() { "{rest}" } else { "{rest}.{fraction}" }
}

// The model of the plan

pub fn total_cost(offer: Offer, set: [Size]) -> Euros {
  Euros.units(set.sum(trench => offer.trenches[trench].cost.units))
}

// Tries every set. Each is its trenches' positions, in rising order.
pub fn allowed_sets(offer: Offer) -> List<List<Size>> {
  var sets: List<List<Size>> = [[]]
  for trench in 0..offer.trenches.size { sets += sets.map(set => set + [Size(trench)]) }
  sets
    .filter(set => total_cost(offer, set) <= offer.budget)
    .filter(set => offer.rivals.all(line => set.count(trench => line.has(trench)) <= 1))
}

// `dug` is the campus with the set's trenches.
pub data Plan { set: List<Size>, names: Text, cost: Euros, dug: Campus, connection: Chance }

// The plan at each budget from zero up to the offer's, with no repeats.
pub fn plans(campus: Campus, offer: Offer) -> List<Plan> {
  plans_by(campus, offer, connection_chance)
}

// The same, with another way to find a campus's chance.
pub fn plans_by(campus: Campus, offer: Offer, chance_of: fn(Campus) -> Chance) -> List<Plan> {
  var all = allowed_sets(offer).map(set => {
    ducts = set.map(trench => offer.trenches[trench].duct)
    dug = Campus { ..campus, ducts: campus.ducts + ducts }
    names = ducts.map(duct => duct.name).join(" ")
    Plan { set, names, cost: total_cost(offer, set), dug, connection: chance_of(dug) }
  })

  // Chances of separation that are written in full sort as their texts do.
  all.sort_by(plan => {
    (units, places) = (plan.connection.units, plan.connection.places)
    (decimal_text(opposite(units, places), places), plan.cost, plan.set.size, copy plan.set)
  })

  var found = List<Plan>()
  for cents in 0..=offer.budget.units {
    best = all.first_where(plan => plan.cost.units <= cents) else panic("the empty set is free")
    if not found.any(plan => plan.set == best.set) { found.push(best) }
  }

  found
}
