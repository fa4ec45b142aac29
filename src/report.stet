// The sections of the report, as text.
import big { Nat }
import unicode
import ./campus { Campus }
import ./chance { Chance }
import ./counts

pub fn summary(campus: Campus) -> Text {
  kept = campus.places.filter(place => place.is_kept).map(place => place.name)
  """
    Map: {campus.places.size.with_noun("place")} and {campus.ducts.size.with_noun("duct")}
    Must stay connected: {kept.join(" ")}

    """
}

pub fn connection(chance: Chance) -> Text {
  separation = chance.complement()
  section(
    "Chance",
    """
      Connected, exactly:  {chance.exact_text()}
      Separated, exactly:  {separation.exact_text()}
      Separated, rounded:  {separation.rounded_text()}
      """,
  )
}

pub fn count_table(rows: [counts.Row]) -> Text {
  var cells: List<List<Text>> = [["Cuts", "Connected", "Separated", "Ways to choose"]]
  for cuts, row in rows {
    cells.push(["{cuts}", grouped(row.connected), grouped(row.separated), grouped(row.ways)])
  }

  section("Combinations by number of cuts", unicode.format_table(cells, List.filled(4, :right)))
}

fn grouped(count: Nat) -> Text { count.decimal().with_commas() }

fn section(title: Str, body: Str) -> Text {
  var text = "\n{title}\n"
  for line in body.lines() { text.add("  {line}\n") }
  text
}
