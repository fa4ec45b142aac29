// Why the ladder stays in order, and keeps the best buy at each price.
part of ladder

// The buy's cost already buys one that it isn't preferred to.
pub spec fn is_matched_by(buy: Buy, other: Buy) -> Bool {
  other.set.cost <= buy.set.cost and not is_preferred(buy, other)
}

pub spec fn is_matched(buy: Buy, buys: [Buy]) -> Bool {
  any other in buys { is_matched_by(buy, other) }
}

// The first buy is free, and each later one costs more and is preferred.
pub spec fn is_rising(buys: [Buy]) -> Bool {
  buys.size > 0 and buys[0].set.cost.units == 0 and is_in_order(buys)
}

spec fn is_in_order(buys: [Buy]) -> Bool {
  every j in 0..buys.size {
    every i in 0..j {
      buys[i].set.cost < buys[j].set.cost and is_preferred(buys[j], buys[i])
    }
  }
}

pub spec fn is_ladder(campus: Campus, offer: Offer, buys: [Buy]) -> Bool {
  is_rising(buys) and every buy in buys { is_possible(campus, offer, buy) }
}

pub spec fn keeps_the_best(before: [Buy], candidate: Buy, after: [Buy]) -> Bool {
  is_matched(candidate, after)
    and (every buy in before { is_matched(buy, after) })
    and every buy in after {
      identical(buy, candidate) or any kept in before { identical(kept, buy) }
    }
}

pub proof fn match_carries_over(buy: Buy, known: Buy, buys: [Buy]) {
  require is_matched_by(buy, known), is_matched(known, buys)
  claim is_matched(buy, buys)

  prove every other in buys {
    if is_matched_by(known, other) { is_matched_by(buy, other) }
  } by {
    preference_is_an_order(buy, known, other)
  }
}

proof fn insertion_is_right(buys: [Buy], candidate: Buy, best: Buy, cheaper: [Buy], dearer: [Buy]) {
  spec cost = candidate.set.cost

  require is_rising(buys), cost.units >= 0, is_preferred(candidate, best)
  require buys.last_where(buy => buy.set.cost <= cost) == best
  require cheaper == buys.filter(buy => buy.set.cost < cost)
  require dearer == buys.filter(buy => buy.set.cost > cost and is_preferred(buy, candidate))

  claim is_rising(cheaper + [candidate] + dearer)
  claim keeps_the_best(buys, candidate, cheaper + [candidate] + dearer)

  after = cheaper + [candidate] + dearer
  prove every buy in buys {
    if buy.set.cost <= cost { is_preferred(candidate, buy) }
  } by {
    preference_is_an_order(candidate, buy, best)
  }

  prove is_in_order(cheaper)
  prove is_in_order(dearer)
  prove every low in cheaper {
    every high in dearer { is_preferred(high, low) }
  }

  prove every buy in buys { is_matched(buy, after) }
}

pub proof fn rung_is_the_plan(campus: Campus, offer: Offer, buys: [Buy], at: Int, other: Buy) {
  require is_rising(buys), 0 <= at < buys.size, is_matched(other, buys)
  require other.set.cost.units < end_of_turn(offer, buys, at)
  claim not is_preferred(other, buys[at])

  prove every i, known in buys {
    if is_matched_by(other, known) { not is_preferred(other, buys[at]) }
  } by {
    prove i <= at
    preference_is_an_order(other, known, buys[at])
  }
}
