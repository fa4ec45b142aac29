// Why weighing the diagram's links gives the campus's chance.
part of reliability

// The chance of ending up connected from this node, as a numerator and a number of decimal places.
spec fn units_from(diagram: Diagram, at: Int, node: Int) -> Int {
  decreases diagram.steps.size - at

  step = diagram.steps.get(at) else return Int(node == connected)
  units_from(diagram, at + 1, step.link(node, false)) * connectivity.intact_units(
    diagram.campus, step.duct,
  )
    + units_from(diagram, at + 1, step.link(node, true)) * connectivity.cut_units(
      diagram.campus, step.duct,
    )
}

spec fn places_from(diagram: Diagram, at: Int) -> Int {
  decreases diagram.steps.size - at

  step = diagram.steps.get(at) else return 0
  connectivity.decimal_places(diagram.campus, step.duct) + places_from(diagram, at + 1)
}

proof fn weighs_the_rest(diagram: Diagram, at: Int, undecided: [Int], cuts: SpecSet<Int>) {
  require diagram.has_left(at, undecided, cuts)
  decreases diagram.steps.size - at
  claim units_from(diagram, at, diagram.node_at(at, cuts))
    == connectivity.connected_units(diagram.campus, undecided, cuts)
  claim places_from(diagram, at)
    == undecided.sum(duct => connectivity.decimal_places(diagram.campus, duct))

  if at == diagram.steps.size {
    diagram.ends_rightly(cuts)  // With every duct decided, the node has the true outcome.
  } else if undecided.find(diagram.steps[at].duct) is some(i) {
    diagram.decides_one_duct(at, undecided, i, cuts)
    any_order.weigh_any_duct_first(diagram.campus, undecided, i, cuts)
    weighs_the_rest(diagram, at + 1, undecided.without(i), cuts)
    weighs_the_rest(diagram, at + 1, undecided.without(i), cuts.with_key(undecided[i]))
  }
}
