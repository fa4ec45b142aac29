// Lists the sets of fewest ducts whose loss separates the kept places. There may be far more of
// them than would fit in memory, so they're found one at a time.
part proofs/smallest_cuts

import ./campus { Campus }
import ./connectivity { combinations, cut_count, stays_connected }
import ./diagram { Diagram, connected }

// `size` is 0 if the kept places are apart even with nothing cut. `needed` has, for each step's
// nodes, the fewest further cuts that end in separation.
pub type SmallestCuts {
  pub readonly size: Size,
  diagram: read Diagram,
  needed: List<List<u32>>,
  pending: List<Prefix>,
}
  claim @size <= @diagram.steps.size and has_fewest(@needed, @diagram)
  claim every prefix in @pending { prefix.is_smallest(@diagram, @size) }

// The cuts that are still to come.
pub spec fn SmallestCuts.remaining(self) -> List<List<Size>> {
  completions(@diagram, @size, @pending)
}

// The beginning of at least one smallest cut: the ducts that it cuts on its way to this node.
data Prefix { step: Size, node: u32, ducts: List<Size> }

// The list and the set have the same ducts of the campus.
pub spec fn is_same_cut(campus: Campus, ducts: [Size], cuts: SpecSet<Int>) -> Bool {
  every duct in 0..campus.ducts.size { ducts.has(duct) == cuts.has(duct) }
}

// Each listed cut has `size` ducts and separates the kept places, and no fewer ducts would. Every
// combination of that size that separates them is listed exactly once.
pub spec fn are_smallest_cuts(campus: Campus, size: Int, listed: [List<Size>]) -> Bool {
  (every ducts in listed {
    ducts.size == size
      and (every duct in ducts { duct < campus.ducts.size })
      and not stays_connected(campus, SpecSet<Int>.of(ducts))
  })
    and (every cuts: SpecSet<Int> {
      stays_connected(campus, cuts) or cut_count(campus, cuts) >= size
    })
    and every cuts: SpecSet<Int> {
      listed.count(ducts => is_same_cut(campus, ducts, cuts))
        == Int(cut_count(campus, cuts) == size and not stays_connected(campus, cuts))
    }
}

// There are `total` combinations of `size` cuts that separate the kept places, and none of fewer.
pub spec fn is_tally_of(campus: Campus, size: Int, total: Int) -> Bool {
  total == combinations(campus, size, false) > 0 and every cuts: SpecSet<Int> {
    stays_connected(campus, cuts) or cut_count(campus, cuts) >= size
  }
}

pub fn find(diagram: Diagram) -> SmallestCuts {
  claim are_smallest_cuts(diagram.campus, result.size, result.remaining())
  claim result.remaining().size == combinations(diagram.campus, result.size, false) > 0

  // Once the places are connected for good, it would take more cuts than there are ducts.
  var needed: List<List<u32>> = [[0, u32(diagram.steps.size + 1)]]
  for at, step in reverse diagram.steps {
    invariant needed.size == diagram.steps.size - at + 1
    invariant every back, row in needed { has_fewest_at(row, diagram, diagram.steps.size - back) }

    after = needed[needed.size - 1]
    needed.push(step.nodes.map(node => min(after[node.intact], after[node.cut] + 1)))
  }

  needed.reverse()
  size = needed[0][diagram.start]
  if size > diagram.steps.size { panic("cutting every duct separates two kept places") }
  proof lists_the_smallest(diagram, size)

  SmallestCuts {
    size,
    diagram,
    needed,
    pending: [Prefix { step: 0, node: diagram.start, ducts: [] }],
  }
}

// Each cut is its ducts' positions in the campus, in rising order.
pub SmallestCuts is Iterator {
  fn next(edit self) -> List<Size>? {
    claim @size == old @size
    claim if result is some(ducts) {
      (old self).remaining().first() is some(first)
        and is_permutation(ducts, first)
        and @remaining() == (old self).remaining()[1..]
    } else {
      (old self).remaining().is_empty() and @remaining().is_empty()
    }

    spec before = @remaining()
    var prefix = try @pending.pop()
    while prefix.ducts.size < @size {
      invariant prefix.is_smallest(@diagram, @size)
      invariant before
        == prefix.completions(@diagram, @size) + completions(@diagram, @size, @pending)

      step = @diagram.steps[prefix.step]
      node = step.nodes[prefix.node]
      cuts_left = @size - prefix.ducts.size
      prefix.step += 1

      // A link that needs more cuts than are left hides no smallest cut.
      proof {
        too_few_list_nothing(@diagram, prefix.step, node.intact, cuts_left, prefix.ducts)
        too_few_list_nothing(
          @diagram,
          prefix.step,
          node.cut,
          cuts_left - 1,
          prefix.ducts + [step.duct],
        )
      }

      can_spare = @needed[prefix.step][node.intact] == cuts_left
      can_cut = @needed[prefix.step][node.cut] == cuts_left - 1
      if can_cut {
        if can_spare { @pending.push(Prefix { ..prefix, node: node.intact }) }
        prefix.ducts.push(step.duct)
        prefix.node = node.cut
      } else {
        prefix.node = node.intact
      }
    }

    proof no_more_lists_itself(@diagram, prefix.step, prefix.node, prefix.ducts)
    prefix.ducts.sorted()
  }
}
