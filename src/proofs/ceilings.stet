// Why no set of a branch exceeds its ceilings.
part of ceilings

proof fn only_options_differ(
  offer: Offer,
  branch: Branch,
  set: TrenchSet,
  ends: [Size],
  count: Int,
) {
  require branch.holds(set),
    set.is_dug.size == offer.trenches.size,
    are_ends_of(offer, branch, ends)
  decreases count
  claim merging.outside(offer.ducts_among(set, count), ends)
    == merging.outside(offer.ducts_among(branch.base, count), ends)

  if count > 0 { only_options_differ(offer, branch, set, ends, count - 1) }
}

spec fn are_ends_of(offer: Offer, branch: Branch, ends: [Size]) -> Bool {
  every option in branch.options {
    offer.trenches.get(option) is some(trench)
      and ends.has(trench.duct.from)
      and ends.has(trench.duct.to)
  }
}

proof fn branch_is_bounded(
  campus: Campus,
  offer: Offer,
  branch: Branch,
  base: Campus,
  ends: [Size],
  ceiling: Chance,
) {
  require offer.is_sound(branch), offer.is_dug_as(base, campus, branch.base)
  require are_ends_of(offer, branch, ends), merging.is_ceiling(ceiling, base, ends)
  claim bounds(ceiling, campus, offer, branch)

  prove every set: TrenchSet, dug: Campus {
    if offer.allows(set) and branch.holds(set) and offer.is_dug_as(dug, campus, set) {
      merging.outside(dug.ducts, ends) == merging.outside(base.ducts, ends)
    }
  } by {
    only_options_differ(offer, branch, set, ends, offer.trenches.size)
  }
}
