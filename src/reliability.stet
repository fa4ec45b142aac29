// Works out the exact chance that the kept places stay connected. Ducts are cut independently.
import big { Nat }
import parallel
import ./campus { Duct }
import ./chance { Chance }
import ./diagram { Diagram }

pub fn connection_chance(diagram: Diagram, ducts: [Duct]) -> Chance {
  // The chance of ending up connected from each node of a step, in units of 10^-places.
  var after: List<Nat> = [Nat.zero(), Nat.from_u64(1)], places = 0
  for step in reverse diagram.steps {
    cut = ducts[step.duct].cut_chance
    intact = cut.complement()
    after = parallel.map(step.nodes, node => {
      after[node.intact].mul(intact.units).add(after[node.cut].mul(cut.units))
    })

    places += cut.places
  }

  Chance.of(after[diagram.start], places) else panic("an average of chances is a chance")
}
