import random
import ./campus { Duct }
import ./model

fn Offer.list_sets(self, order: [Size]) -> List<TrenchSet> {
  var sets: List<TrenchSet> = [@empty_set()], pending = @branches(order)
  while pending.pop() is some(branch) {
    split = @split(branch)
    sets.push(split.first)
    pending.extend(split.rest)
  }

  sets
}

test "splitting finds each allowed set once, with its cost, in any order of trenches" (seed: u64) {
  var rng = random.new(seed)
  offer = model.random_offer(edit rng, 3, 8)
  var order = offer.positions()
  rng.shuffle(edit order)

  found =
    offer.list_sets(order).map(set => (offer.positions().filter(at => set.is_dug[at]), set.cost))
  expect found.sorted()
    == model.allowed_sets(offer).map(set => (set, model.total_cost(offer, set))).sorted()
}

fn offer_of(count: Size, cost: Euros, budget: Euros) -> Offer {
  duct = Duct { name: "t", from: 0, to: 1, cut_chance: model.tenths(5) }
  Offer { trenches: List.filled(count, Trench { duct, cost }), rivals: [], budget }
}

test "costs whose sum no amount could hold aren't affordable together" {
  most = Euros.units(Int.max_value())
  expect offer_of(3, most, most).list_sets([0, 1, 2]).map(set => set.size()) == [0, 1, 1, 1]
}

test "a hundred trenches have few sets if they're dear, or all rivals" {
  var offer = offer_of(100, Euros.units(1), Euros.units(2))
  expect offer.list_sets(offer.positions()).size == 1 + 100 + 4950
  offer.rivals.push(Set.of(offer.positions()))
  expect offer.list_sets(offer.positions()).size == 1 + 100
}

test "the survey counts the allowed sets, and finds the earliest of the largest" (seed: u64) {
  var rng = random.new(seed)
  offer = model.random_offer(edit rng, 3, 8)
  sets = model.allowed_sets(offer).sorted_by(set => (-set.size, copy set))
  survey = offer.survey(1000)
  expect survey.count == sets.size - 1
  expect offer.positions().filter(at => survey.largest.is_dug[at]) == sets[0]
  expect offer.survey(5).count == min(survey.count, 5)
}
