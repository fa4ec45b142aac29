// Why preference puts the buys in an order.
part of plan

proof fn earlier_is_an_order(a: TrenchSet, b: TrenchSet, c: TrenchSet, trench: Int, agreed: Int) {
  require 0 <= agreed <= trench, a.has(trench), not c.has(trench)
  require every earlier in 0..trench { a.has(earlier) == c.has(earlier) }
  require every earlier in 0..agreed { a.has(earlier) == b.has(earlier) }
  decreases trench - agreed
  claim has_earlier_trench(a, b) or has_earlier_trench(b, c)

  if agreed < trench and a.has(agreed) == b.has(agreed) {
    earlier_is_an_order(a, b, c, trench, agreed + 1)
  }
}

pub proof fn preference_is_an_order(a: Buy, b: Buy, c: Buy) {
  claim if is_preferred(a, c) { is_preferred(a, b) or is_preferred(b, c) }

  prove every trench in 0..a.set.is_dug.size {
    if a.set.has(trench)
        and not c.set.has(trench)
        and (every earlier in 0..trench { a.set.has(earlier) == c.set.has(earlier) }) {
      has_earlier_trench(a.set, b.set) or has_earlier_trench(b.set, c.set)
    }
  } by {
    // The first trench at which b parts from a decides which of the two it is.
    earlier_is_an_order(a.set, b.set, c.set, trench, 0)
  }
}

pub proof fn preference_goes_one_way(a: Buy, b: Buy) {
  about is_preferred(a, b)
  claim not (is_preferred(a, b) and is_preferred(b, a))
}
