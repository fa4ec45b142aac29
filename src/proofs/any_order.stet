// A total over every combination of cuts is the same whichever duct is decided first.
import ../campus { Campus }
import ../connectivity {
  Route, can_reach, combinations_among, connected_units, cut_units, intact_units, is_route,
  stays_connected,
}

pub proof fn same_cuts_same_outcome(campus: Campus, a: SpecSet<Int>, b: SpecSet<Int>) {
  require a == b
  claim stays_connected(campus, a) == stays_connected(campus, b)

  prove every from in 0..campus.places.size {
    every to in 0..campus.places.size {
      can_reach(campus, a, from, to) == can_reach(campus, b, from, to)
    }
  }
}

proof fn same_cuts_same_count(
  campus: Campus,
  undecided: [Int],
  a: SpecSet<Int>,
  b: SpecSet<Int>,
  more: Int,
  is_connected: Bool,
) {
  require a == b
  claim combinations_among(campus, undecided, a, more, is_connected)
    == combinations_among(campus, undecided, b, more, is_connected)

  if undecided.first() is some(duct) {
    same_cuts_same_count(campus, undecided[1..], a, b, more, is_connected)
    same_cuts_same_count(
      campus,
      undecided[1..],
      a.with_key(duct),
      b.with_key(duct),
      more - 1,
      is_connected,
    )
  } else {
    same_cuts_same_outcome(campus, a, b)
  }
}

pub proof fn count_any_duct_first(
  campus: Campus,
  undecided: [Int],
  i: Int,
  cuts: SpecSet<Int>,
  more: Int,
  is_connected: Bool,
) {
  require 0 <= i < undecided.size
  decreases i
  claim combinations_among(campus, undecided, cuts, more, is_connected)
    == combinations_among(campus, undecided.without(i), cuts, more, is_connected)
      + combinations_among(
        campus,
        undecided.without(i),
        cuts.with_key(undecided[i]),
        more - 1,
        is_connected,
      )

  if i > 0 {
    (first, duct) = (undecided[0], undecided[i])
    rest = undecided[1..].without(i - 1)
    count_any_duct_first(campus, undecided[1..], i - 1, cuts, more, is_connected)
    count_any_duct_first(
      campus,
      undecided[1..],
      i - 1,
      cuts.with_key(first),
      more - 1,
      is_connected,
    )
    same_cuts_same_count(
      campus,
      rest,
      cuts.with_key(first).with_key(duct),
      cuts.with_key(duct).with_key(first),
      more - 2,
      is_connected,
    )
  }
}

proof fn same_cuts_same_units(campus: Campus, undecided: [Int], a: SpecSet<Int>, b: SpecSet<Int>) {
  require a == b
  claim connected_units(campus, undecided, a) == connected_units(campus, undecided, b)

  if undecided.first() is some(duct) {
    same_cuts_same_units(campus, undecided[1..], a, b)
    same_cuts_same_units(campus, undecided[1..], a.with_key(duct), b.with_key(duct))
  } else {
    same_cuts_same_outcome(campus, a, b)
  }
}

pub proof fn weigh_any_duct_first(campus: Campus, undecided: [Int], i: Int, cuts: SpecSet<Int>) {
  require 0 <= i < undecided.size
  decreases i

  spec duct = undecided[i]
  claim connected_units(campus, undecided, cuts)
    == connected_units(campus, undecided.without(i), cuts) * intact_units(campus, duct)
      + connected_units(campus, undecided.without(i), cuts.with_key(duct)) * cut_units(campus, duct)

  if i > 0 {
    first = undecided[0]
    rest = undecided[1..].without(i - 1)
    prove undecided.without(i)[1..] == rest
    weigh_any_duct_first(campus, undecided[1..], i - 1, cuts)
    weigh_any_duct_first(campus, undecided[1..], i - 1, cuts.with_key(first))
    same_cuts_same_units(
      campus,
      rest,
      cuts.with_key(first).with_key(duct),
      cuts.with_key(duct).with_key(first),
    )
  }
}
