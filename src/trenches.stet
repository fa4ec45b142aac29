// Ranks the proposed trenches, and recommends one. Each is judged alone against today's campus.
import parallel
import ./campus { Campus, Duct, Euros, Trench }
import ./chance { Chance }
import ./reliability
import ./sweep

// `connection` is the campus's chance once the trench is dug.
pub data Appraisal { trench: Trench, connection: Chance }

// `ranking` has the greatest improvement first. `recommended` is a position in it.
pub data Advice { ranking: List<Appraisal>, recommended: Size? }

// `today` is the campus's connection chance as it stands.
pub fn advise(campus: Campus, today: Chance, trenches: [Trench], budget: Euros?) -> Advice {
  var ranking = parallel.map(trenches, trench => {
    Appraisal { trench, connection: chance_with(campus, trench.duct) }
  })

  rank(edit ranking)
  recommended = recommend(ranking, today, budget)
  Advice { ranking, recommended }
}

// A new duct can change which order is best, so the campus gets a sweep of its own.
fn chance_with(campus: Campus, duct: Duct) -> Chance {
  dug = Campus { places: campus.places, ducts: campus.ducts + [duct] }
  reliability.connection_chance(sweep.diagram_of(dug), dug.ducts)
}

// Of two that improve the chance equally, the cheaper comes first, and then the earlier in the map.
fn rank(edit appraisals: [Appraisal]) {
  appraisals.sort_with((a, b) => {
    a.connection.is_above(b.connection)
      or (not b.connection.is_above(a.connection) and a.trench.cost < b.trench.cost)
  })
}

// Without a budget, nothing is affordable.
pub fn is_affordable(trench: Trench, budget: Euros?) -> Bool {
  budget is some(limit) and trench.cost <= limit
}

fn recommend(ranking: [Appraisal], today: Chance, budget: Euros?) -> Size? {
  best = try ranking.find_where(appraisal => is_affordable(appraisal.trench, budget))
  if ranking[best].connection.is_above(today) { best } else { none }
}

pub fn Appraisal.improvement(self, today: Chance) -> Chance {
  @connection.minus(today) else panic("one more duct can't lower the chance")
}
