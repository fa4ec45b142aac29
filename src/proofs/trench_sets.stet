// Why splitting a branch keeps every allowed set, and makes no other.
part of trench_sets

spec fn is_subset(part: TrenchSet, whole: TrenchSet) -> Bool {
  every trench in 0..part.is_dug.size {
    if part.has(trench) { whole.has(trench) }
  }
}

spec fn cost_among(offer: Offer, set: TrenchSet, count: Int) -> Int {
  range_list(0, count).sum(trench => offer.paid_for(set, trench))
}

proof fn costs_more_by(offer: Offer, part: TrenchSet, whole: TrenchSet, extra: Int, count: Int) {
  require is_subset(part, whole), not part.has(extra), 0 <= extra, 0 <= count
  decreases count
  claim cost_among(offer, whole, count)
    >= cost_among(offer, part, count) + if extra < count { offer.paid_for(whole, extra) } else { 0 }

  if count > 0 { costs_more_by(offer, part, whole, extra, count - 1) }
}

proof fn each_costs_at_most_its_set(offer: Offer) {
  claim every set: TrenchSet {
    every trench in 0..offer.trenches.size {
      if offer.allows(set) and set.has(trench) { offer.trenches[trench].cost <= set.cost }
    }
  }
}

spec fn is_with(offer: Offer, more: TrenchSet, base: TrenchSet, added: Size) -> Bool {
  added < offer.trenches.size
    and added < base.is_dug.size
    and more.is_dug == base.is_dug.with_item_at(added, true)
    and more.cost.units == base.cost.units + offer.trenches[added].cost.units
}

proof fn adding_costs(offer: Offer, base: TrenchSet, added: Size, more: TrenchSet, count: Int) {
  require is_with(offer, more, base, added), not base.has(added), 0 <= count
  decreases count
  claim cost_among(offer, more, count)
    == cost_among(offer, base, count) + if added < count { offer.paid_for(more, added) } else { 0 }

  if count > 0 { adding_costs(offer, base, added, more, count - 1) }
}

proof fn adding_is_allowed(offer: Offer, base: TrenchSet, added: Size, more: TrenchSet) {
  require offer.allows(base), offer.can_add(base, added), is_with(offer, more, base, added)
  claim offer.allows(more)

  adding_costs(offer, base, added, more, offer.trenches.size)
}

// Any trench that an allowed set has could be added to a part of that set.
pub proof fn could_be_added(offer: Offer, part: TrenchSet, whole: TrenchSet, extra: Size) {
  require offer.allows(part), offer.allows(whole), is_subset(part, whole)
  require whole.has(extra), not part.has(extra)
  claim offer.can_add(part, extra)
  claim part.cost.units + offer.trenches[extra].cost.units <= whole.cost.units

  costs_more_by(offer, part, whole, extra, offer.trenches.size)
}

proof fn pays_for_an_option(offer: Offer, branch: Branch, set: TrenchSet) {
  require offer.is_sound(branch), offer.allows(set), branch.holds(set)
  claim every option in branch.options {
    if set.has(option) {
      set.cost.units >= branch.base.cost.units + offer.trenches[option].cost.units
    }
  } by {
    could_be_added(offer, branch.base, set, option)
  }
}

pub proof fn is_larger_than_base(offer: Offer, branch: Branch, set: TrenchSet) {
  require offer.is_sound(branch), offer.allows(set), branch.holds(set)
  claim set.is_dug.count_of(true) > branch.base.is_dug.count_of(true)
}

spec fn are_fitting(offer: Offer, branch: Branch, first: TrenchSet, fitting: [Size]) -> Bool {
  every trench in branch.options[1..] {
    if offer.can_add(first, trench) { fitting.has(trench) }
  }
}

spec fn is_held(set: TrenchSet, base: TrenchSet, options: [Size]) -> Bool {
  (any trench in options { set.has(trench) }) and every trench in 0..set.is_dug.size {
    set.has(trench) == base.has(trench) or (set.has(trench) and options.has(trench))
  }
}

proof fn split_keeps(
  offer: Offer,
  branch: Branch,
  first: TrenchSet,
  fitting: [Size],
  set: TrenchSet,
) {
  require offer.is_sound(branch),
    offer.allows(first),
    is_with(offer, first, branch.base, branch.options[0])
  require are_fitting(offer, branch, first, fitting), offer.allows(set), branch.holds(set)
  claim set == first
    or is_held(set, branch.base, branch.options[1..])
    or is_held(set, first, fitting)

  if set.has(branch.options[0]) {
    prove every trench in 0..offer.trenches.size {
      if set.has(trench) and not first.has(trench) { fitting.has(trench) }
    } by {
      could_be_added(offer, first, set, trench)
    }
  }
}

proof fn split_loses_nothing(offer: Offer, branch: Branch, first: TrenchSet, fitting: [Size]) {
  require offer.is_sound(branch),
    offer.allows(first),
    is_with(offer, first, branch.base, branch.options[0])
  require are_fitting(offer, branch, first, fitting)
  claim every set: TrenchSet {
    if offer.allows(set) and branch.holds(set) {
      set == first or is_held(set, branch.base, branch.options[1..]) or is_held(set, first, fitting)
    }
  } by {
    split_keeps(offer, branch, first, fitting, set)
  }
}
