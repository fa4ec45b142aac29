// Ranks the proposed trenches, and recommends one. Each is judged alone against today's campus.
import parallel
import ./campus { Campus, Duct, Euros, Trench }
import ./chance { Chance, exceeds, is_difference }
import ./connectivity { is_connection_chance }
import ./reliability
import ./sweep

// `connection` is the campus's chance once the trench is dug.
pub data Appraisal { trench: Trench, connection: Chance }

// `ranking` has the greatest improvement first. `recommended` is a position in it.
pub data Advice { ranking: List<Appraisal>, recommended: Size? }

// The ranking has each of these trenches once, with its true chance.
pub spec fn are_appraised(campus: Campus, trenches: [Trench], ranking: [Appraisal]) -> Bool {
  is_permutation(ranking.map(appraisal => appraisal.trench), trenches)
    and every appraisal in ranking { is_true_of(campus, appraisal) }
}

// The appraisal's chance is that of a campus with the same places and ducts, and the trench too.
spec fn is_true_of(campus: Campus, appraisal: Appraisal) -> Bool {
  any dug: Campus {
    dug.places == campus.places
      and dug.ducts == campus.ducts + [appraisal.trench.duct]
      and is_connection_chance(dug, appraisal.connection)
  }
}

// No trench comes after one that it should precede.
pub spec fn is_ranked(ranking: [Appraisal]) -> Bool {
  every later in 0..ranking.size {
    every earlier in 0..later { not is_preferred(ranking[later], ranking[earlier]) }
  }
}

// The first helps more than the second, or just as much for less money.
spec fn is_preferred(a: Appraisal, b: Appraisal) -> Bool {
  exceeds(a.connection, b.connection)
    or (not exceeds(b.connection, a.connection) and a.trench.cost < b.trench.cost)
}

// The choice is affordable and helps, and no affordable trench helps more. Nothing is chosen only
// if no affordable trench helps.
pub spec fn is_sound(choice: Size?, all: [Appraisal], today: Chance, budget: Euros?) -> Bool {
  position = choice else return is_none_better(today, all, budget)
  best = all.get(position) else return false
  budget is some(limit)
    and best.trench.cost <= limit
    and exceeds(best.connection, today)
    and is_none_better(best.connection, all, budget)
}

// No affordable trench gives a higher chance than this.
spec fn is_none_better(chance: Chance, all: [Appraisal], budget: Euros?) -> Bool {
  every other in all {
    if budget is some(limit) and other.trench.cost <= limit {
      not exceeds(other.connection, chance)
    }
  }
}

pub fn advise(campus: Campus, today: Chance, trenches: [Trench], budget: Euros?) -> Advice {
  proved require is_connection_chance(campus, today)
  claim are_appraised(campus, trenches, result.ranking)
  claim is_ranked(result.ranking)
  claim is_sound(result.recommended, result.ranking, today, budget)

  unranked = parallel.map(trenches, trench => appraise(campus, trench))
  ranking = rank(unranked)

  // These steps spare the prover a long search.
  proof {
    prove unranked.map(appraisal => appraisal.trench) == trenches
    permutation_map(ranking, unranked, appraisal => appraisal.trench)
  }

  recommended = recommend(ranking, today, budget)
  Advice { ranking, recommended }
}

// A new duct can change which order is best, so the campus gets a sweep of its own.
fn appraise(campus: Campus, trench: Trench) -> Appraisal {
  claim identical(result.trench, trench) and is_true_of(campus, result)

  diagram = sweep.diagram_of(with_trench(campus, trench))
  Appraisal { trench, connection: reliability.connection_chance(diagram) }
}

pub fn with_trench(campus: Campus, trench: Trench) -> Campus {
  Campus { places: campus.places, ducts: campus.ducts + [trench.duct] }
}

// Of two that improve the chance equally, the cheaper comes first, and then the earlier in the map.
// std's sorts only promise an order if comparing can't panic, which big numbers can't be shown to.
fn rank(appraisals: [Appraisal]) -> List<Appraisal> {
  claim is_permutation(result, appraisals) and is_ranked(result)

  var ranking = List<Appraisal>()
  for done, appraisal in appraisals {
    invariant is_permutation(ranking, appraisals[..done]) and is_ranked(ranking)

    at = ranking.partition_point(other => not comes_before(appraisal, other))
    proof fits_between(ranking, at, appraisal)
    ranking.insert(at, appraisal)
  }

  ranking
}

fn comes_before(a: Appraisal, b: Appraisal) -> Bool {
  claim result == is_preferred(a, b)

  a.connection.is_above(b.connection)
    or (not b.connection.is_above(a.connection) and a.trench.cost < b.trench.cost)
}

// A trench that's in order with its two neighbors is in order with all the rest.
proof fn fits_between(ranking: [Appraisal], at: Int, added: Appraisal) {
  require is_ranked(ranking), 0 <= at <= ranking.size
  require at == 0 or not is_preferred(added, ranking[at - 1])
  require at == ranking.size or is_preferred(added, ranking[at])
  claim every i in 0..at { not is_preferred(added, ranking[i]) }
  claim every i in at..ranking.size { not is_preferred(ranking[i], added) }
}

// Without a budget, nothing is affordable.
pub fn is_affordable(trench: Trench, budget: Euros?) -> Bool {
  budget is some(limit) and trench.cost <= limit
}

// Of the affordable trenches that help most, this picks the first.
fn recommend(appraisals: [Appraisal], today: Chance, budget: Euros?) -> Size? {
  claim is_sound(result, appraisals, today, budget)

  var best: Size? = none, chance_to_beat = today
  for position, appraisal in appraisals {
    invariant is_sound(best, appraisals[..position], today, budget)
    invariant chance_to_beat == if best is some(at) { appraisals[at].connection } else { today }

    if is_affordable(appraisal.trench, budget) and appraisal.connection.is_above(chance_to_beat) {
      (best, chance_to_beat) = (position, appraisal.connection)
    }
  }

  best
}

pub fn Appraisal.improvement(self, today: Chance) -> Chance {
  claim is_difference(result, @connection, today)

  @connection.minus(today) else panic("one more duct can't lower the chance")
}
