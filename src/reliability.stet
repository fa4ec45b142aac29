// Works out the exact chance that the kept places stay connected. Ducts are cut independently.
import big { Nat, power }
import parallel
import ./campus { Duct }
import ./chance { Chance }
import ./diagram { Diagram, connected }

// The chance of ending up connected from this node, as a numerator and a number of decimal places.
// Over every combination of cuts, it adds up the product of the ducts' chances of their fates.
spec fn units_from(diagram: Diagram, ducts: [Duct], at: Int, node: Int) -> Int {
  decreases diagram.steps.size - at

  step = diagram.steps.get(at) else return Int(node == connected)
  duct = ducts.get(step.duct) else return 0
  cut = duct.cut_chance.units.value()
  intact = power(10, duct.cut_chance.places) - cut
  units_from(diagram, ducts, at + 1, step.link(node, false)) * intact
    + units_from(diagram, ducts, at + 1, step.link(node, true)) * cut
}

spec fn places_from(diagram: Diagram, ducts: [Duct], at: Int) -> Int {
  decreases diagram.steps.size - at

  step = diagram.steps.get(at) else return 0
  duct = ducts.get(step.duct) else return 0
  duct.cut_chance.places + places_from(diagram, ducts, at + 1)
}

pub fn connection_chance(diagram: Diagram, ducts: [Duct]) -> Chance {
  claim result.units.value() == units_from(diagram, ducts, 0, diagram.start)
  claim result.places == places_from(diagram, ducts, 0)

  // The chance of ending up connected from each node of a step, in units of 10^-places.
  var after: List<Nat> = [Nat.zero(), Nat.from_u64(1)], places = 0
  for at, step in reverse diagram.steps {
    invariant every node, units in after { units.value() == units_from(diagram, ducts, at, node) }
    invariant places == places_from(diagram, ducts, at)

    cut = ducts[step.duct].cut_chance
    intact = cut.complement()
    after = parallel.map(step.nodes, node => {
      after[node.intact].mul(intact.units).add(after[node.cut].mul(cut.units))
    })

    places += cut.places
  }

  Chance.of(after[diagram.start], places) else panic("an average of chances is a chance")
}
