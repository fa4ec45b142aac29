// Counts the connected and the separated combinations, for each number of cuts.
//
// A node's counts are packed into one big number, with `bits` bits for each number of cuts and the
// count for no cuts lowest. One more cut is then a shift, and two nodes' counts add up in one step.
import big { Nat }
import parallel
import ./diagram { Diagram, connected }

// `ways` is the number of ways to choose that many ducts.
pub data Row { connected: Nat, separated: Nat, ways: Nat }

// Returns a row for each number of cuts, from none to all.
pub fn by_cuts(diagram: Diagram) -> List<Row> {
  // No count of n ducts' combinations exceeds 2^n, so none can spill into the next.
  bits = diagram.steps.size + 1
  packed = pack(diagram, bits)
  surviving = unpack(packed[diagram.start], bits, diagram.steps.size + 1)

  // From the node that's already connected, every combination survives.
  all = unpack(packed[connected], bits, diagram.steps.size + 1)
  List.filled_by(all.size, cuts => {
    separated = all[cuts].checked_sub(surviving[cuts]) else panic("at most all of them survive")
    Row { connected: surviving[cuts], separated, ways: all[cuts] }
  })
}

// Returns the packed counts of connected combinations, for each node of the first step.
fn pack(diagram: Diagram, bits: Size) -> List<Nat> {
  var after: List<Nat> = [Nat.zero(), Nat.from_u64(1)]
  for step in reverse diagram.steps {
    after = parallel.map(step.nodes, node => after[node.intact].add(after[node.cut].shl(bits)))
  }

  after
}

fn unpack(packed: Nat, bits: Size, size: Size) -> List<Nat> {
  var counts = List<Nat>(), rest = packed
  for _ in 0..size {
    counts.push(rest.low_bits(bits))
    rest = rest.shr(bits)
  }

  counts
}
