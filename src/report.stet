// The sections of the report.
import big { Nat }
import unicode
import ./campus { Campus, Euros }
import ./chance { Chance }
import ./counts
import ./plan { Buy }
import ./smallest_cuts { SmallestCuts }
import ./trench_sets { Offer }
import ./trenches { Advice, Appraisal, is_affordable }

pub fn summary(campus: Campus) -> Text {
  kept = campus.places.filter(place => place.is_kept).map(place => place.name)
  """
    Map: {campus.places.size.with_noun("place")} and {campus.ducts.size.with_noun("duct")}
    Must stay connected: {kept.join(" ")}

    """
}

pub fn connection(chance: Chance) -> Text {
  separation = chance.complement()
  section(
    "Chance",
    """
      Connected, exactly:  {chance.exact_text()}
      Separated, exactly:  {separation.exact_text()}
      Separated, rounded:  {separation.rounded_text()}
      """,
  )
}

pub fn count_table(rows: [counts.Row]) -> Text {
  var cells: List<List<Text>> = [["Cuts", "Connected", "Separated", "Ways to choose"]]
  for cuts, row in rows {
    cells.push(["{cuts}", grouped(row.connected), grouped(row.separated), grouped(row.ways)])
  }

  section("Combinations by number of cuts", unicode.format_table(cells, List.filled(4, :right)))
}

// Trenches share a rank only if their improvements are exactly equal.
pub fn trench_table(ranking: [Appraisal], today: Chance, budget: Euros?) -> Text {
  var cells: List<List<Text>> = [
    ["Rank", "Trench", "Cost", "Affordable", "Improvement", "Separated with it"],
  ]

  var rank = 1
  for index, appraisal in ranking {
    if index > 0 and ranking[index - 1].connection.is_above(appraisal.connection) {
      rank = index + 1
    }

    cells.push([
      "{rank}",
      appraisal.trench.duct.name,
      money(appraisal.trench.cost),
      if budget is none {
        "-"
      } else if is_affordable(appraisal.trench, budget) {
        "yes"
      } else {
        "no"
      },
      appraisal.improvement(today).rounded_text(),
      appraisal.connection.complement().rounded_text(),
    ])
  }

  section("Trenches by exact improvement (shown rounded)", unicode.format_table(cells, [
    :right,
    :left,
    :right,
  ]))
}

pub fn recommendation(advice: Advice, today: Chance, budget: Euros?) -> Text {
  limit = budget else return section("Recommended: none, since no budget was given", "")
  title = "Recommended within {money(limit)}"
  position = advice.recommended else {
    is_any_affordable = advice.ranking.any(appraisal => is_affordable(appraisal.trench, budget))
    reason = if is_any_affordable {
      "no affordable trench helps"
    } else {
      "no trench is affordable"
    }

    return section("{title}: none, since {reason}", "")
  }

  best = advice.ranking[position]
  section(
    "{title}: {best.trench.duct.name}, for {money(best.trench.cost)}",
    """
      Improvement, exactly:        {best.improvement(today).exact_text()}
      Connected with it, exactly:  {best.connection.exact_text()}
      """,
  )
}

pub fn no_plan_without_budget() -> Text { section("Plan: none, since no budget was given", "") }

pub fn no_plan_helps(budget: Euros) -> Text {
  section("Plan within {money(budget)}: none, since no affordable set of trenches helps", "")
}

// With the plan dug, there are `cut_total` smallest cuts, of `cut_size` ducts each.
pub fn best_plan(offer: Offer, best: Buy, today: Chance, cut_size: Size, cut_total: Nat) -> Text {
  section(
    "Plan within {money(offer.budget)}: {trench_names(offer, best)}, for {money(best.set.cost)}",
    """
      Improvement, exactly:        {best.improvement(today).exact_text()}
      Connected with it, exactly:  {best.connection.exact_text()}
      Smallest cuts with it:       {cut_tally(cut_size, cut_total)}
      """,
  )
}

// Digging nothing gets no row.
pub fn budget_table(offer: Offer, buys: [Buy]) -> Text {
  var cells: List<List<Text>> = [["Cost", "Separated", "Trenches"]]
  for buy in buys {
    if buy.set.size() == 0 { continue }
    separation = buy.connection.complement()
    cells.push([money(buy.set.cost), separation.rounded_text(), trench_names(offer, buy)])
  }

  section("What each budget buys (shown rounded)", unicode.format_table(cells, [:right]))
}

fn trench_names(offer: Offer, buy: Buy) -> Text {
  offer.trenches_in(buy.set).map(trench => trench.duct.name).join(" ")
}

// Prints at most `limit` cuts, if there's a limit. `total` is how many there are.
pub fn print_cuts<E>(
  campus: Campus,
  take cuts: SmallestCuts,
  total: Nat,
  limit: Size?,
  print: fn([u8]) fails E,
) {
  title = "Smallest separating cuts"
  if cuts.size == 0 {
    print(section(title, "None is needed: the places are apart even with every duct intact."))
    return
  }

  print(section("{title} ({cut_tally(cuts.size, total)})", ""))
  var listed = 0
  for cut in take cuts {
    if limit == listed {
      rest = total.checked_sub(Nat.from_u64(u64(listed))) else panic("each cut was counted")
      print("  ({grouped(rest)} not listed, because of --max-cuts)\n")
      return
    }

    print("  {cut.map(duct => campus.ducts[duct].name).join(" ")}\n")
    listed += 1
  }
}

fn cut_tally(size: Size, total: Nat) -> Text {
  "{size.with_noun("duct")} each, {grouped(total)} in all"
}

fn money(amount: Euros) -> Text { "€{amount.text().with_commas()}" }

fn grouped(count: Nat) -> Text { count.decimal().with_commas() }

fn section(title: Str, body: Str) -> Text {
  var text = "\n{title}\n"
  for line in body.lines() { text.add("  {line}\n") }
  text
}
