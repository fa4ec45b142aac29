// Why trying both links of each step tries every combination of the campus's ducts once.
part of diagram

pub spec fn Diagram.node_at(self, at: Int, cuts: SpecSet<Int>) -> Int {
  node_after(@start, @steps[..at.clamp(0, @steps.size)], cuts)
}

// The ducts from step `at` on are still to be decided: the list has just those, and none is cut.
pub spec fn Diagram.has_left(self, at: Int, undecided: [Int], cuts: SpecSet<Int>) -> Bool {
  0 <= at <= @steps.size and undecided.size == @steps.size - at and every i in at..@steps.size {
    undecided.has(@steps[i].duct) and not cuts.has(@steps[i].duct)
  }
}

pub proof fn Diagram.takes_each_duct_once(self) {
  claim @steps.size == @campus.ducts.size
  claim every step in @steps { step.duct < @campus.ducts.size }
  claim every duct in 0..@campus.ducts.size {
    any step in @steps { step.duct == duct }
  }

  claim every j in 0..@steps.size {
    every i in 0..j { @steps[i].duct != @steps[j].duct }
  }
}

pub proof fn Diagram.ends_rightly(self, cuts: SpecSet<Int>) {
  claim (@node_at(@steps.size, cuts) == connected) == stays_connected(@campus, cuts)
}

pub proof fn Diagram.begins_with_every_duct(self) {
  claim @has_left(0, range_list(0, @campus.ducts.size), SpecSet<Int>())

  prove every step in @steps { range_list(0, @campus.ducts.size)[step.duct] == step.duct }
}

pub proof fn Diagram.decides_one_duct(self, at: Int, undecided: [Int], i: Int, cuts: SpecSet<Int>) {
  require @has_left(at, undecided, cuts), 0 <= i < undecided.size, undecided[i] == @steps[at].duct

  spec more_cuts = cuts.with_key(undecided[i])
  claim @node_at(at + 1, cuts) == @steps[at].link(@node_at(at, cuts), false)
  claim @node_at(at + 1, more_cuts) == @steps[at].link(@node_at(at, cuts), true)
  claim @has_left(at + 1, undecided.without(i), cuts)
  claim @has_left(at + 1, undecided.without(i), more_cuts)
}

proof fn Diagram.counts_the_rest(
  self,
  at: Int,
  undecided: [Int],
  cuts: SpecSet<Int>,
  more: Int,
  is_connected: Bool,
) {
  require @has_left(at, undecided, cuts)
  decreases @steps.size - at
  claim @combinations(at, @node_at(at, cuts), more, is_connected)
    == connectivity.combinations_among(@campus, undecided, cuts, more, is_connected)

  if at == @steps.size {
    @ends_rightly(cuts)  // With every duct decided, the node has the true outcome.
  } else if undecided.find(@steps[at].duct) is some(i) {
    @decides_one_duct(at, undecided, i, cuts)
    any_order.count_any_duct_first(@campus, undecided, i, cuts, more, is_connected)
    @counts_the_rest(at + 1, undecided.without(i), cuts, more, is_connected)
    @counts_the_rest(
      at + 1,
      undecided.without(i),
      cuts.with_key(undecided[i]),
      more - 1,
      is_connected,
    )
  }
}

pub proof fn Diagram.counts_the_campus(self) {
  claim @steps.size == @campus.ducts.size
  claim every size in 0..=@steps.size {
    @combinations(0, @start, size, true) == connectivity.combinations(@campus, size, true)
      and @combinations(0, @start, size, false) == connectivity.combinations(@campus, size, false)
  } by {
    @begins_with_every_duct()
    @counts_the_rest(0, range_list(0, @campus.ducts.size), SpecSet<Int>(), size, true)
    @counts_the_rest(0, range_list(0, @campus.ducts.size), SpecSet<Int>(), size, false)
  }
}

// How many of the ducts from step `at` on this combination cuts.
pub spec fn Diagram.cuts_ahead(self, at: Int, cuts: SpecSet<Int>) -> Int {
  decreases @steps.size - at

  step = @steps.get(at) else return 0
  Int(cuts.has(step.duct)) + @cuts_ahead(at + 1, cuts)
}

pub proof fn Diagram.counts_cuts_ahead(self, at: Int, undecided: [Int], cuts: SpecSet<Int>) {
  require @has_left(at, undecided, SpecSet<Int>())
  decreases @steps.size - at
  claim @cuts_ahead(at, cuts) == undecided.count(duct => cuts.has(duct))

  if @steps.get(at) is some(step) and undecided.find(step.duct) is some(i) {
    @counts_cuts_ahead(at + 1, undecided.without(i), cuts)
  }
}
