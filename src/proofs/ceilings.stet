// Why no set of a branch exceeds its ceilings.
part of ceilings

// Each of the set's trenches is in `swept` too, or has its ends merged.
spec fn is_covered(offer: Offer, set: TrenchSet, swept: TrenchSet, hubs: [Size]) -> Bool {
  every at, trench in offer.trenches {
    if set.has(at) and not swept.has(at) {
      merging.target(trench.duct.from, hubs) == merging.target(trench.duct.to, hubs)
    }
  }
}

proof fn adds_no_more(offer: Offer, set: TrenchSet, swept: TrenchSet, hubs: [Size], count: Int) {
  require is_covered(offer, set, swept, hubs)
  decreases count
  claim merging.is_among(
    merging.outside(offer.ducts_among(set, count), hubs),
    merging.outside(offer.ducts_among(swept, count), hubs),
  )

  if offer.trenches.get(count - 1) is some(last) {
    adds_no_more(offer, set, swept, hubs, count - 1)
    added = merging.outside([last.duct], hubs)
    merging.parts_join(
      merging.outside(offer.ducts_among(set, count - 1), hubs),
      merging.outside(offer.ducts_among(swept, count - 1), hubs),
      if set.has(count - 1) { added } else { [] },
      if swept.has(count - 1) { added } else { [] },
    )
  }
}

proof fn covered_sets_are_bounded(
  campus: Campus,
  offer: Offer,
  swept: TrenchSet,
  site: Campus,
  hubs: [Size],
  ceiling: Chance,
) {
  require offer.is_dug_as(site, campus, swept), merging.is_ceiling(ceiling, site, hubs)
  claim every set: TrenchSet {
    if is_covered(offer, set, swept, hubs) { is_within(ceiling, campus, offer, set) }
  } by {
    today = merging.outside(campus.ducts, hubs)
    merging.is_among_itself(today)
    adds_no_more(offer, set, swept, hubs, offer.trenches.size)
    merging.parts_join(
      today,
      today,
      merging.outside(offer.ducts_among(set, offer.trenches.size), hubs),
      merging.outside(offer.ducts_among(swept, offer.trenches.size), hubs),
    )
  }
}
