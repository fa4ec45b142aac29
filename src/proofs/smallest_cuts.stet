// Why the size that's found is the least that separates.
part of smallest_cuts

spec fn fewest_from(diagram: Diagram, at: Int, node: Int) -> Int {
  decreases diagram.steps.size - at
  claim result >= 0

  step = diagram.steps.get(at)
    else return if node == connected { diagram.steps.size + 1 } else { 0 }
  min(
    fewest_from(diagram, at + 1, step.link(node, false)),
    fewest_from(diagram, at + 1, step.link(node, true)) + 1,
  )
}

proof fn fewest_separates(diagram: Diagram, at: Int, node: Int) {
  decreases diagram.steps.size - at
  claim if fewest_from(diagram, at, node) <= diagram.steps.size {
    diagram.combinations(at, node, fewest_from(diagram, at, node), false) > 0
  }

  if diagram.steps.get(at) is some(step) {
    fewest_separates(diagram, at + 1, step.link(node, false))
    fewest_separates(diagram, at + 1, step.link(node, true))
  }
}

proof fn fewer_never_separate(diagram: Diagram, at: Int, node: Int, cuts: Int) {
  require cuts < fewest_from(diagram, at, node)
  decreases diagram.steps.size - at
  claim diagram.combinations(at, node, cuts, false) == 0

  if diagram.steps.get(at) is some(step) {
    fewer_never_separate(diagram, at + 1, step.link(node, false), cuts)
    fewer_never_separate(diagram, at + 1, step.link(node, true), cuts - 1)
  }
}
