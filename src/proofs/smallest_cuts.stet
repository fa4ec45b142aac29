// Why the size that's found is the least that separates, and why the search lists each such cut.
part of smallest_cuts

spec fn fewest_from(diagram: Diagram, at: Int, node: Int) -> Int {
  decreases diagram.steps.size - at
  claim result >= 0

  step = diagram.steps.get(at)
    else return if node == connected { diagram.steps.size + 1 } else { 0 }
  min(
    fewest_from(diagram, at + 1, step.link(node, false)),
    fewest_from(diagram, at + 1, step.link(node, true)) + 1,
  )
}

proof fn fewest_separates(diagram: Diagram, at: Int, node: Int) {
  decreases diagram.steps.size - at
  claim if fewest_from(diagram, at, node) <= diagram.steps.size {
    diagram.combinations(at, node, fewest_from(diagram, at, node), false) > 0
  }

  if diagram.steps.get(at) is some(step) {
    fewest_separates(diagram, at + 1, step.link(node, false))
    fewest_separates(diagram, at + 1, step.link(node, true))
  }
}

spec fn has_fewest_at(row: [u32], diagram: Diagram, at: Int) -> Bool {
  every node, fewest in row { fewest == fewest_from(diagram, at, node) }
}

spec fn has_fewest(needed: [List<u32>], diagram: Diagram) -> Bool {
  every at, row in needed { has_fewest_at(row, diagram, at) }
}

// Every way to add `more` cuts to `ducts` that leads from this node to separation.
spec fn cuts_from(
  diagram: Diagram,
  at: Int,
  node: Int,
  more: Int,
  ducts: [Size],
) -> List<List<Size>> {
  decreases diagram.steps.size - at
  claim result.size == diagram.combinations(at, node, more, false)
  claim every cut in result { cut.size == ducts.size + more }

  step = diagram.steps.get(at)
    else return if more == 0 and node != connected { [ducts] } else { [] }
  cuts_from(diagram, at + 1, step.link(node, true), more - 1, ducts + [step.duct])
    + cuts_from(diagram, at + 1, step.link(node, false), more, ducts)
}

spec fn Prefix.is_smallest(self, diagram: Diagram, size: Int) -> Bool {
  fewest_from(diagram, @step, @node) == size - @ducts.size
}

spec fn Prefix.completions(self, diagram: Diagram, size: Int) -> List<List<Size>> {
  cuts_from(diagram, @step, @node, size - @ducts.size, @ducts)
}

spec fn completions(diagram: Diagram, size: Int, pending: [Prefix]) -> List<List<Size>> {
  last = pending.last() else return []
  last.completions(diagram, size) + completions(diagram, size, pending[..pending.size - 1])
}

proof fn too_few_list_nothing(diagram: Diagram, at: Int, node: Int, more: Int, ducts: [Size]) {
  claim if more < fewest_from(diagram, at, node) {
    cuts_from(diagram, at, node, more, ducts).is_empty()
  }
}

proof fn no_more_lists_itself(diagram: Diagram, at: Int, node: Int, ducts: [Size]) {
  require fewest_from(diagram, at, node) == 0
  decreases diagram.steps.size - at
  claim cuts_from(diagram, at, node, 0, ducts) == [ducts]

  if diagram.steps.get(at) is some(step) {
    too_few_list_nothing(diagram, at + 1, step.link(node, true), -1, ducts + [step.duct])
    no_more_lists_itself(diagram, at + 1, step.link(node, false), ducts)
  }
}

// Each of these ducts belongs to one of the first `at` steps.
spec fn are_behind(diagram: Diagram, at: Int, ducts: [Size]) -> Bool {
  every duct in ducts {
    any i in 0..min(at, diagram.steps.size) { diagram.steps[i].duct == duct }
  }
}

spec fn agree_behind(diagram: Diagram, at: Int, ducts: [Size], cuts: SpecSet<Int>) -> Bool {
  every i in 0..min(at, diagram.steps.size) {
    ducts.has(diagram.steps[i].duct) == cuts.has(diagram.steps[i].duct)
  }
}

proof fn only_ducts_are_listed(diagram: Diagram, at: Int, node: Int, more: Int, ducts: [Size]) {
  require every duct in ducts { duct < diagram.campus.ducts.size }
  decreases diagram.steps.size - at
  claim every cut in cuts_from(diagram, at, node, more, ducts) {
    every duct in cut { duct < diagram.campus.ducts.size }
  }

  if diagram.steps.get(at) is some(step) {
    only_ducts_are_listed(diagram, at + 1, step.link(node, true), more - 1, ducts + [step.duct])
    only_ducts_are_listed(diagram, at + 1, step.link(node, false), more, ducts)
  }
}

proof fn lists_once(
  diagram: Diagram,
  at: Int,
  node: Int,
  more: Int,
  ducts: [Size],
  cuts: SpecSet<Int>,
) {
  require 0 <= at <= diagram.steps.size, are_behind(diagram, at, ducts)
  require if agree_behind(diagram, at, ducts, cuts) { node == diagram.node_at(at, cuts) }
  decreases diagram.steps.size - at
  claim cuts_from(diagram, at, node, more, ducts)
      .count(cut => is_same_cut(diagram.campus, cut, cuts))
    == Int(
      agree_behind(diagram, at, ducts, cuts)
        and diagram.cuts_ahead(at, cuts) == more
        and not stays_connected(diagram.campus, cuts)
    )

  diagram.takes_each_duct_once()
  if diagram.steps.get(at) is some(step) {
    lists_once(diagram, at + 1, step.link(node, true), more - 1, ducts + [step.duct], cuts)
    lists_once(diagram, at + 1, step.link(node, false), more, ducts, cuts)
  } else {
    prove is_same_cut(diagram.campus, ducts, cuts) == agree_behind(diagram, at, ducts, cuts)
  }
}

proof fn lists_each_once(diagram: Diagram, size: Int, cuts: SpecSet<Int>) {
  claim cuts_from(diagram, 0, diagram.start, size, [])
      .count(cut => is_same_cut(diagram.campus, cut, cuts))
    == Int(cut_count(diagram.campus, cuts) == size and not stays_connected(diagram.campus, cuts))

  diagram.begins_with_every_duct()
  diagram.counts_cuts_ahead(0, range_list(0, diagram.campus.ducts.size), cuts)
  lists_once(diagram, 0, diagram.start, size, [], cuts)
}

proof fn lists_the_smallest(diagram: Diagram, size: Int) {
  require size == fewest_from(diagram, 0, diagram.start), size <= diagram.steps.size

  spec listed = cuts_from(diagram, 0, diagram.start, size, [])
  claim are_smallest_cuts(diagram.campus, size, listed)
  claim listed.size == combinations(diagram.campus, size, false) > 0

  diagram.counts_the_campus()
  fewest_separates(diagram, 0, diagram.start)
  only_ducts_are_listed(diagram, 0, diagram.start, size, [])
  prove every ducts in listed { not stays_connected(diagram.campus, SpecSet<Int>.of(ducts)) } by {
    prove is_same_cut(diagram.campus, ducts, SpecSet<Int>.of(ducts))
    lists_each_once(diagram, size, SpecSet<Int>.of(ducts))
  }

  prove every cuts: SpecSet<Int> {
    stays_connected(diagram.campus, cuts) or cut_count(diagram.campus, cuts) >= size
  } by {
    lists_each_once(diagram, cut_count(diagram.campus, cuts), cuts)
    too_few_list_nothing(diagram, 0, diagram.start, cut_count(diagram.campus, cuts), [])
  }

  // None is left out, and none is repeated.
  prove every cuts: SpecSet<Int> {
    listed.count(ducts => is_same_cut(diagram.campus, ducts, cuts))
      == Int(cut_count(diagram.campus, cuts) == size and not stays_connected(diagram.campus, cuts))
  } by {
    lists_each_once(diagram, size, cuts)  // No smallest cut is missed or repeated.
  }
}
