// A decision diagram, which says for every combination of cuts whether the campus stays connected.
//
// Each step decides one duct. Begin at the node `start` of the first step, and at each step follow
// the node's `intact` or `cut` link to a node of the next. After the last step only two nodes are
// left, `separated` and `connected`. Every step has those two as well, linked to themselves, for
// the combinations whose outcome is already settled.

pub const separated: u32 = 0
pub const connected: u32 = 1

pub data Node { intact: u32, cut: u32 }

// `duct` is a position in the campus's list.
pub data Step { duct: Size, nodes: List<Node> }

pub data Diagram { start: u32, steps: List<Step> }

// Returns the nodes that every step begins with.
pub fn settled_nodes() -> List<Node> {
  [Node { intact: separated, cut: separated }, Node { intact: connected, cut: connected }]
}
