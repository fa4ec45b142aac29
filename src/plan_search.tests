import random
import ./campus { Duct, Place, Trench }
import ./map_file
import ./model

fn buys_for(campus: Campus, offer: Offer) -> List<Buy> {
  today = reliability.connection_chance(sweep.diagram_of(campus))
  ranking = trenches.advise(campus, today, offer.trenches, none).ranking
  buys = best_buys(campus, today, offer, ranking)

  // A small map seldom needs the thorough search, so every test tries that too.
  expect search(campus, today, offer, best_first(offer, ranking), :thorough) == buys
  buys
}

fn names(offer: Offer, buy: Buy) -> Text {
  offer.trenches_in(buy.set).map(trench => trench.duct.name).join(" ")
}

test "the buys are those of trying every combination with every set and budget" (seed: u64) {
  set_time_limit(120s)
  var rng = random.new(seed), campus = model.random_campus(edit rng)
  campus.ducts.truncate(4)
  offer = model.random_offer(edit rng, campus.places.size, 6)
  expect buys_for(campus, offer).map(buy => (names(offer, buy), buy.set.cost, buy.connection))
    == model.plans(campus, offer).map(plan => (plan.names, plan.cost, plan.connection))
}

// A grid with few places kept, and ducts that are seldom cut. Most of its branches are hopeless.
fn reliable_site(edit rng: random.Rng) -> (Campus, Offer) {
  var campus = model.grid(3, 4), offer = model.random_offer(edit rng, 12, 9)
  campus.ducts.retain(_ => rng.below(6) > 0)
  for at, edit place in campus.places { place.is_kept = at is 0 | 11 or rng.below(4) == 0 }
  for edit duct in campus.ducts { duct.cut_chance = model.tenths(rng.between(1, 2)) }
  (campus, offer)
}

test "ruling out branches changes none of the buys" (seed: u64) {
  set_time_limit(120s)
  var rng = random.new(seed)
  (campus, offer) = reliable_site(edit rng)
  swept = model.plans_by(campus, offer, dug => reliability.connection_chance(sweep.diagram_of(dug)))
  expect buys_for(campus, offer).map(buy => (names(offer, buy), buy.connection))
    == swept.map(plan => (plan.names, plan.connection))
}

// Adds five places that hang off `vault`, and fifteen trenches among them and it. Half are free.
fn add_dead_end(edit rng: random.Rng, edit campus: Campus, edit offer: Offer, vault: Size) {
  var places: List<Size> = [vault]
  for _ in 0..5 {
    places.push(campus.places.size)
    campus.places.push(Place { name: "p{campus.places.size}", is_kept: false })
  }

  for i in 0..20 {
    drawn = model.random_duct(edit rng, "x{campus.places.size}-{i}", places.size)
    duct = Duct { ..drawn, from: places[drawn.from], to: places[drawn.to] }
    if i < 5 {
      campus.ducts.push(duct)
    } else {
      offer.trenches.push(Trench { duct, cost: Euros.units(rng.below(2) * rng.below(20)) })
    }
  }
}

test "thirty trenches that can't help neither change the buys nor hold them up" (seed: u64) {
  set_time_limit(120s)
  var rng = random.new(seed), campus = model.random_campus(edit rng)
  campus.ducts.truncate(4)
  place_count = campus.places.size
  var offer = model.random_offer(edit rng, place_count, 4)
  expected = model.plans(campus, offer).map(plan => (plan.names, plan.connection.exact_text()))

  // These make far too many sets to try.
  for _ in 0..2 {
    vault = Size(rng.below(place_count))
    add_dead_end(edit rng, edit campus, edit offer, vault)
  }

  expect buys_for(campus, offer).map(buy => (names(offer, buy), buy.connection.exact_text()))
    == expected
}

test "more branches than one batch holds are all explored" {
  // Trenches between all the kept places have no rough ceiling, and most of the 1,024 sets tie with
  // others.
  twins = List.filled_by(10, i => "t{i}")
  proposals = twins.map(name => "trench {name} a b 0.5 1\n").join("")
  expect buys_on("{proposals}budget 10") == List.filled_by(11, count => twins[..count].join(" "))
}

fn buys_on(proposals: Str) -> List<Text> {
  map = map_file.parse("keep a b\nplace shed\nduct d a b 0.5\n{proposals}")
  budget = map.budget else panic("it has a budget")
  offer = Offer { trenches: map.trenches, rivals: map.rivals, budget }
  buys_for(map.campus, offer).map(buy => names(offer, buy))
}

test "of equal chances, the cheaper wins, then the smaller, then the earlier" {
  pair = "trench x a b 0.5 1\ntrench y a b 0.5 1\n"
  expect buys_on("trench one a b 0.25 2.01\n{pair}budget 2.50") == ["", "x", "x y"]
  expect buys_on("{pair}trench one a b 0.25 2\nbudget 2") == ["", "x", "one"]

  // Only w with z and x with y are allowed, so the earliest trench and the latest disagree.
  twins = ["w", "x", "y", "z"].map(name => "trench {name} a b 0.5 1\n").join("")
  expect buys_on("{twins}either w x\neither w y\neither x z\neither y z\nbudget 9")
    == ["", "w", "w z"]
}

test "free trenches are dug at every budget if they help, and otherwise at none" {
  proposals = "trench spur a shed 0 0\ntrench doomed a b 1 0\ntrench paid a b 0.5 1\nbudget 1"
  expect buys_on(proposals) == ["", "paid"]
  expect buys_on("{proposals}\ntrench gift a b 0.9 0") == ["gift", "paid gift"]
}

test "a difference that no float could hold decides the plan" {
  expect buys_on("trench cheap a b 0.1{"0".repeat(400)}1 1\ntrench dear a b 10% 2\nbudget 2")
    == ["", "cheap", "dear"]
}
