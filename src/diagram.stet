// A decision diagram, which says for every combination of cuts whether the campus stays connected.
//
// Each step decides one duct. Begin at the node `start` of the first step, and at each step follow
// the node's `intact` or `cut` link to a node of the next. After the last step only two nodes are
// left, `separated` and `connected`. Every step has those two as well, linked to themselves, for
// the combinations whose outcome is already settled.
part proofs/diagram

import ./campus { Campus }
import ./connectivity { is_each_duct_once, stays_connected }
import ./proofs/any_order

pub const separated: u32 = 0
pub const connected: u32 = 1

pub data Node { intact: u32, cut: u32 }

// `duct` is a position in the campus's list.
pub data Step { duct: Size, nodes: List<Node> }
  where nodes.size >= 2 and nodes[connected] == Node { intact: connected, cut: connected }

pub type Diagram {
  pub readonly campus: Campus,
  pub readonly start: u32,
  pub readonly steps: List<Step>,
}
  claim decides(@campus, @start, @steps)

pub fn Diagram.new(campus: Campus, start: u32, take steps: List<Step>) -> Diagram {
  proved require decides(campus, start, steps)

  Diagram { campus, start, steps }
}

// Returns the nodes that every step begins with.
pub fn settled_nodes() -> List<Node> {
  [Node { intact: separated, cut: separated }, Node { intact: connected, cut: connected }]
}

// Where a node leads. The default only gives claims a value everywhere: code panics at a bad link.
pub spec fn Step.link(self, node: Int, is_cut: Bool) -> Int {
  links = @nodes.get(node) else return separated
  if is_cut { links.cut } else { links.intact }
}

// Where this combination of cuts has led, once all of these steps are taken.
pub spec fn node_after(start: Int, steps: [Step], cuts: SpecSet<Int>) -> Int {
  last = steps.last() else return start
  last.link(node_after(start, steps[..steps.size - 1], cuts), cuts.has(last.duct))
}

// The steps take each of the campus's ducts once, and a combination of cuts ends at `connected`
// exactly when the kept places can still reach each other.
pub spec fn decides(campus: Campus, start: Int, steps: [Step]) -> Bool {
  opaque
  is_each_duct_once(campus, steps.map(step => step.duct)) and every cuts: SpecSet<Int> {
    (node_after(start, steps, cuts) == connected) == stays_connected(campus, cuts)
  }
}

// How many combinations of exactly `cuts` cuts, among the ducts from step `at` on, lead from this
// node to this outcome. It tries both fates of every duct.
pub spec fn Diagram.combinations(self, at: Int, node: Int, cuts: Int, is_connected: Bool) -> Int {
  decreases @steps.size - at
  claim result >= 0

  step = @steps.get(at) else return Int(cuts == 0 and (node == connected) == is_connected)
  @combinations(at + 1, step.link(node, false), cuts, is_connected)
    + @combinations(at + 1, step.link(node, true), cuts - 1, is_connected)
}
