import random
import ./map_file
import ./model

fn advice_for(campus: Campus, trenches: [Trench], budget: Euros?) -> Advice {
  today = reliability.connection_chance(sweep.diagram_of(campus))
  advise(campus, today, trenches, budget)
}

fn Advice.names(self) -> List<Text> { @ranking.map(appraisal => appraisal.trench.duct.name) }

fn Advice.recommended_name(self) -> Text? { @names()[try @recommended] }

test "the advice is that of trying every combination with every trench" (seed: u64) {
  var rng = random.new(seed), campus = model.random_campus(edit rng)
  campus.ducts.truncate(7)
  budget = Euros.units(rng.below(4))

  // Each entry is the negated improvement, the cost and the name, so sorting them ranks them.
  var trenches = List<Trench>(), expected = List<(Int, Euros, Text)>()
  for i in 0..rng.below(6) {
    duct = model.random_duct(edit rng, "t{i}", campus.places.size)
    cost = Euros.units(rng.below(4))
    dug = Campus { ..campus, ducts: campus.ducts + [duct] }
    expected.push(
      (10 * model.connected_units(campus) - model.connected_units(dug), cost, duct.name)
    )
    trenches.push(Trench { duct, cost })
  }

  expected.sort()
  advice = advice_for(campus, trenches, budget)
  expect advice.names() == expected.map(entry => entry.2)
  expect advice.recommended_name()
    == expected.first_where(entry => entry.0 < 0 and entry.1 <= budget).map(entry => entry.2)
}

fn advice_on(proposals: Str) -> Advice {
  map = map_file.parse("keep a b\nplace shed\nduct d a b 0.5\n{proposals}")
  advice_for(map.campus, map.trenches, map.budget)
}

test "a trench that costs the whole budget is affordable, and one cent more isn't" {
  proposals = "trench poor a b 0.4 1\ntrench exact a b 0.2 100\ntrench over a b 0.1 100.01"
  expect advice_on("{proposals}\nbudget 100").recommended_name() == "exact"
  expect advice_on("{proposals}\nbudget 0.99").recommended is none
  expect advice_on(proposals).recommended is none
}

test "a difference that no float could hold decides the ranking" {
  advice = advice_on("trench cheap a b 0.1{"0".repeat(40)}1 1\ntrench dear a b 10% 2\nbudget 2")
  expect advice.names() == ["dear", "cheap"]
}

test "a trench that improves nothing isn't recommended, even if it's free" {
  expect advice_on("trench spur a shed 0 0\ntrench doomed a b 1 0\nbudget 5").recommended is none
}
