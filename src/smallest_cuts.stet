// Lists the sets of fewest ducts whose loss separates the kept places. There may be far more of
// them than would fit in memory, so they're found one at a time.
part proofs/smallest_cuts

import ./diagram { Diagram, connected }

// `size` is 0 if the kept places are apart even with nothing cut. `needed` has, for each step's
// nodes, the fewest further cuts that end in separation.
pub type SmallestCuts {
  pub readonly size: Size,
  diagram: read Diagram,
  needed: List<List<u32>>,
  pending: List<Prefix>,
}

// The beginning of at least one smallest cut: the ducts that it cuts on its way to this node.
data Prefix { step: Size, node: u32, ducts: List<Size> }

pub fn find(diagram: Diagram) -> SmallestCuts {
  claim diagram.combinations(0, diagram.start, result.size, false) > 0
  claim every cuts in 0..result.size { diagram.combinations(0, diagram.start, cuts, false) == 0 }

  // Once the places are connected for good, it would take more cuts than there are ducts.
  var needed: List<List<u32>> = [[0, u32(diagram.steps.size + 1)]]
  for at, step in reverse diagram.steps {
    invariant every node, fewest in needed[needed.size - 1] {
      fewest == fewest_from(diagram, at, node)
    }

    after = needed[needed.size - 1]
    needed.push(step.nodes.map(node => min(after[node.intact], after[node.cut] + 1)))
  }

  needed.reverse()
  size = needed[0][diagram.start]
  if size > diagram.steps.size { panic("cutting every duct separates two kept places") }
  proof fewest_separates(diagram, 0, diagram.start)
  prove every cuts in 0..size { diagram.combinations(0, diagram.start, cuts, false) == 0 } by {
    fewer_never_separate(diagram, 0, diagram.start, cuts)
  }

  SmallestCuts {
    size,
    diagram,
    needed,
    pending: [Prefix { step: 0, node: diagram.start, ducts: [] }],
  }
}

// Each cut is its ducts' positions in the campus, in rising order.
pub SmallestCuts is Iterator {
  fn next(edit self) -> List<Size>? {
    var prefix = try @pending.pop()
    while prefix.ducts.size < @size {
      step = @diagram.steps[prefix.step]
      node = step.nodes[prefix.node]
      cuts_left = @size - prefix.ducts.size
      prefix.step += 1

      can_spare = @needed[prefix.step][node.intact] == cuts_left
      can_cut = @needed[prefix.step][node.cut] == cuts_left - 1
      if can_cut {
        if can_spare { @pending.push(Prefix { ..prefix, node: node.intact }) }
        prefix.ducts.push(step.duct)
        prefix.node = node.cut
      } else {
        prefix.node = node.intact
      }
    }

    prefix.ducts.sorted()
  }
}
