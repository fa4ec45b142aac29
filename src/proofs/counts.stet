// Why the packed numbers hold the right counts.
part of counts

spec fn base(diagram: Diagram) -> Int { power(2, diagram.steps.size + 1) }

// A node's connected counts for `cuts` cuts and more, as the digits of one number.
spec fn packed_from(diagram: Diagram, at: Int, node: Int, cuts: Int) -> Int {
  decreases diagram.steps.size + 1 - cuts
  claim result >= 0

  if cuts > diagram.steps.size { return 0 }
  diagram.combinations(at, node, cuts, true)
    + base(diagram) * packed_from(diagram, at, node, cuts + 1)
}

spec fn are_packed(numbers: [Nat], diagram: Diagram, at: Int) -> Bool {
  every node, number in numbers { number.value() == packed_from(diagram, at, node, 0) }
}

proof fn outcomes_sum_to_ways(diagram: Diagram, at: Int, node: Int, cuts: Int) {
  require 0 <= at <= diagram.steps.size
  decreases diagram.steps.size - at
  claim diagram.combinations(at, node, cuts, true) + diagram.combinations(at, node, cuts, false)
    == choose(diagram.steps.size - at, cuts)

  if diagram.steps.get(at) is some(step) {
    outcomes_sum_to_ways(diagram, at + 1, step.link(node, false), cuts)
    outcomes_sum_to_ways(diagram, at + 1, step.link(node, true), cuts - 1)
  }
}

proof fn all_survive_once_connected(diagram: Diagram, at: Int, cuts: Int) {
  require 0 <= at <= diagram.steps.size
  decreases diagram.steps.size - at
  claim diagram.combinations(at, connected, cuts, true) == choose(diagram.steps.size - at, cuts)

  if at < diagram.steps.size {
    all_survive_once_connected(diagram, at + 1, cuts)
    all_survive_once_connected(diagram, at + 1, cuts - 1)
  }
}

proof fn bounds_of_choose(n: Int, k: Int) {
  require 0 <= n
  claim choose(n, k) <= power(2, n)
  claim if k < 0 or k > n { choose(n, k) == 0 }

  if n > 0 {
    bounds_of_choose(n - 1, k)
    bounds_of_choose(n - 1, k - 1)
  }
}

proof fn packed_at_end(diagram: Diagram, node: Int, cuts: Int) {
  require 0 <= cuts
  decreases diagram.steps.size + 1 - cuts
  claim packed_from(diagram, diagram.steps.size, node, cuts) == Int(node == connected and cuts == 0)

  if cuts <= diagram.steps.size { packed_at_end(diagram, node, cuts + 1) }
}

// Cutting a step's duct moves each count up by one digit.
proof fn packed_digits_step(diagram: Diagram, at: Int, node: Int, cuts: Int) {
  require 0 <= at < diagram.steps.size, 0 <= cuts <= diagram.steps.size + 1
  decreases diagram.steps.size + 1 - cuts
  claim packed_from(diagram, at, node, cuts)
    == packed_from(diagram, at + 1, diagram.steps[at].link(node, false), cuts)
      + packed_from(diagram, at + 1, diagram.steps[at].link(node, true), cuts - 1)

  if cuts <= diagram.steps.size {
    packed_digits_step(diagram, at, node, cuts + 1)
  } else {
    outcomes_sum_to_ways(diagram, at + 1, diagram.steps[at].link(node, true), cuts - 1)
    bounds_of_choose(diagram.steps.size - at - 1, cuts - 1)
  }
}

proof fn packed_step(diagram: Diagram, at: Int, node: Int) {
  require 0 <= at < diagram.steps.size
  claim packed_from(diagram, at, node, 0)
    == packed_from(diagram, at + 1, diagram.steps[at].link(node, false), 0)
      + packed_from(diagram, at + 1, diagram.steps[at].link(node, true), 0) * base(diagram)

  packed_digits_step(diagram, at, node, 0)
  outcomes_sum_to_ways(diagram, at + 1, diagram.steps[at].link(node, true), -1)
  bounds_of_choose(diagram.steps.size - at - 1, -1)
}

proof fn lowest_count_comes_off(diagram: Diagram, node: Int, cuts: Int) {
  require 0 <= cuts <= diagram.steps.size
  claim packed_from(diagram, 0, node, cuts) % base(diagram)
    == diagram.combinations(0, node, cuts, true)
  claim packed_from(diagram, 0, node, cuts) / base(diagram)
    == packed_from(diagram, 0, node, cuts + 1)

  outcomes_sum_to_ways(diagram, 0, node, cuts)
  bounds_of_choose(diagram.steps.size, cuts)
}
