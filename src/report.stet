// The sections of the report.
import big { Nat }
import unicode
import ./campus { Campus }
import ./chance { Chance }
import ./counts
import ./smallest_cuts { SmallestCuts }

pub fn summary(campus: Campus) -> Text {
  kept = campus.places.filter(place => place.is_kept).map(place => place.name)
  """
    Map: {campus.places.size.with_noun("place")} and {campus.ducts.size.with_noun("duct")}
    Must stay connected: {kept.join(" ")}

    """
}

pub fn connection(chance: Chance) -> Text {
  separation = chance.complement()
  section(
    "Chance",
    """
      Connected, exactly:  {chance.exact_text()}
      Separated, exactly:  {separation.exact_text()}
      Separated, rounded:  {separation.rounded_text()}
      """,
  )
}

pub fn count_table(rows: [counts.Row]) -> Text {
  var cells: List<List<Text>> = [["Cuts", "Connected", "Separated", "Ways to choose"]]
  for cuts, row in rows {
    cells.push(["{cuts}", grouped(row.connected), grouped(row.separated), grouped(row.ways)])
  }

  section("Combinations by number of cuts", unicode.format_table(cells, List.filled(4, :right)))
}

// Prints at most `limit` cuts, if there's a limit. `total` is how many there are.
pub fn print_cuts<E>(
  campus: Campus,
  take cuts: SmallestCuts,
  total: Nat,
  limit: Size?,
  print: fn([u8]) fails E,
) {
  title = "Smallest separating cuts"
  if cuts.size == 0 {
    print(section(title, "None is needed: the places are apart even with every duct intact."))
    return
  }

  print(section("{title}: {grouped(total)} of {cuts.size.with_noun("duct")} each", ""))
  var listed = 0
  for cut in take cuts {
    if limit == listed {
      rest = total.checked_sub(Nat.from_u64(u64(listed))) else panic("each cut was counted")
      print("  ({grouped(rest)} not listed, because of --max-cuts)\n")
      return
    }

    print("  {cut.map(duct => campus.ducts[duct].name).join(" ")}\n")
    listed += 1
  }
}

fn grouped(count: Nat) -> Text { count.decimal().with_commas() }

fn section(title: Str, body: Str) -> Text {
  var text = "\n{title}\n"
  for line in body.lines() { text.add("  {line}\n") }
  text
}
