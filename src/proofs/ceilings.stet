// Why no set of a branch exceeds its ceilings.
part of ceilings

proof fn only_options_differ(
  offer: Offer,
  branch: Branch,
  set: TrenchSet,
  hubs: [Size],
  count: Int,
) {
  require branch.holds(set),
    set.is_dug.size == offer.trenches.size,
    merges_each_option(offer, branch, hubs)
  decreases count
  claim merging.outside(offer.ducts_among(set, count), hubs)
    == merging.outside(offer.ducts_among(branch.base, count), hubs)

  if count > 0 { only_options_differ(offer, branch, set, hubs, count - 1) }
}

spec fn merges_each_option(offer: Offer, branch: Branch, hubs: [Size]) -> Bool {
  every option in branch.options {
    offer.trenches.get(option) is some(trench)
      and merging.target(trench.duct.from, hubs) == merging.target(trench.duct.to, hubs)
  }
}

proof fn branch_is_bounded(
  campus: Campus,
  offer: Offer,
  branch: Branch,
  base: Campus,
  hubs: [Size],
  ceiling: Chance,
) {
  require offer.is_sound(branch), offer.is_dug_as(base, campus, branch.base)
  require merges_each_option(offer, branch, hubs), merging.is_ceiling(ceiling, base, hubs)
  claim bounds(ceiling, campus, offer, branch)

  prove every set: TrenchSet, dug: Campus {
    if offer.allows(set) and branch.holds(set) and offer.is_dug_as(dug, campus, set) {
      merging.outside(dug.ducts, hubs) == merging.outside(base.ducts, hubs)
    }
  } by {
    only_options_differ(offer, branch, set, hubs, offer.trenches.size)
  }
}
