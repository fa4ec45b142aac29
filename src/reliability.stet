// Works out the exact chance that the kept places stay connected. Ducts are cut independently.
part proofs/reliability

import big { Nat }
import parallel
import ./chance { Chance }
import ./connectivity { is_connection_chance }
import ./diagram { Diagram, connected }
import ./proofs/any_order

pub fn connection_chance(diagram: Diagram) -> Chance {
  claim is_connection_chance(diagram.campus, result)

  proof diagram.begins_with_every_duct()
  proof weighs_the_rest(diagram, 0, range_list(0, diagram.campus.ducts.size), SpecSet<Int>())

  // The chance of ending up connected from each node of a step, in units of 10^-places.
  var after: List<Nat> = [Nat.zero(), Nat.from_u64(1)], places = 0
  for at, step in reverse diagram.steps {
    invariant every node, units in after { units.value() == units_from(diagram, at, node) }
    invariant places == places_from(diagram, at)

    cut = diagram.campus.ducts[step.duct].cut_chance
    intact = cut.complement()
    after = parallel.map(step.nodes, node => {
      after[node.intact].mul(intact.units).add(after[node.cut].mul(cut.units))
    })

    places += cut.places
  }

  Chance.of(after[diagram.start], places) else panic("an average of chances is a chance")
}
