// Counts the connected and the separated combinations, for each number of cuts.
//
// A node's counts are packed into one big number, with a fixed number of bits for each number of
// cuts and the count for no cuts lowest. One more cut is then a shift, and two nodes' counts add up
// in one step.
part proofs/counts

import big { Nat, power }
import parallel
import ./campus { Campus }
import ./connectivity { combinations }
import ./diagram { Diagram, connected }

// `ways` is the number of ways to choose that many ducts.
pub data Row { connected: Nat, separated: Nat, ways: Nat }

// The number of ways to choose k of n things, by Pascal's triangle.
pub spec fn choose(n: Int, k: Int) -> Int {
  if n <= 0 { Int(k == 0) } else { choose(n - 1, k) + choose(n - 1, k - 1) }
}

// There's a row for each number of cuts, from none to all. It counts the campus's combinations of
// that many, and its two outcomes sum to the ways to choose those ducts.
pub spec fn are_counts_of(campus: Campus, rows: [Row]) -> Bool {
  rows.size == campus.ducts.size + 1 and every cuts, row in rows {
    row.connected.value() == combinations(campus, cuts, true)
      and row.separated.value() == combinations(campus, cuts, false)
      and row.ways.value() == choose(campus.ducts.size, cuts)
      and row.connected.value() + row.separated.value() == row.ways.value()
  }
}

pub fn by_cuts(diagram: Diagram) -> List<Row> {
  claim are_counts_of(diagram.campus, result)

  proof diagram.counts_the_campus()
  packed = pack(diagram)
  surviving = unpack(diagram, packed, diagram.start)

  // From the node that's already connected, every combination survives.
  all = unpack(diagram, packed, connected)
  prove every cuts in 0..all.size {
    all[cuts].value() == choose(diagram.steps.size, cuts)
      and surviving[cuts].value() + diagram.combinations(0, diagram.start, cuts, false)
        == all[cuts].value()
  } by {
    all_survive_once_connected(diagram, 0, cuts)
    outcomes_sum_to_ways(diagram, 0, diagram.start, cuts)
  }

  List.filled_by(all.size, cuts => {
    separated = all[cuts].checked_sub(surviving[cuts]) else panic("at most all of them survive")
    Row { connected: surviving[cuts], separated, ways: all[cuts] }
  })
}

// No count of n ducts' combinations exceeds 2^n, so none can spill into the next.
fn bits_per_count(diagram: Diagram) -> Size { diagram.steps.size + 1 }

// Returns the packed counts of connected combinations, for each node of the first step.
fn pack(diagram: Diagram) -> List<Nat> {
  claim are_packed(result, diagram, 0)

  bits = bits_per_count(diagram)
  var after: List<Nat> = [Nat.zero(), Nat.from_u64(1)]
  prove are_packed(after, diagram, diagram.steps.size) by {
    packed_at_end(diagram, 0, 0)
    packed_at_end(diagram, 1, 0)  // This is the connected node, and the one above the separated.
  }

  for at, step in reverse diagram.steps {
    invariant are_packed(after, diagram, at)

    after = parallel.map(step.nodes, node => after[node.intact].add(after[node.cut].shl(bits)))
    prove every node in 0..after.size {
      after[node].value() == packed_from(diagram, at, node, 0)
    } by {
      packed_step(diagram, at, node)
    }
  }

  after
}

fn unpack(diagram: Diagram, packed: [Nat], node: u32) -> List<Nat> {
  proved require are_packed(packed, diagram, 0)
  claim result.size == diagram.steps.size + 1
  claim every cuts, count in result { count.value() == diagram.combinations(0, node, cuts, true) }

  bits = bits_per_count(diagram)
  var counts = List<Nat>(), rest = packed[node]
  for cuts in 0..diagram.steps.size + 1 {
    invariant counts.size == cuts and rest.value() == packed_from(diagram, 0, node, cuts)

    // The counts that have come off so far are right.
    invariant every k, count in counts { count.value() == diagram.combinations(0, node, k, true) }

    proof lowest_count_comes_off(diagram, node, cuts)
    counts.push(rest.low_bits(bits))
    rest = rest.shr(bits)
  }

  counts
}
