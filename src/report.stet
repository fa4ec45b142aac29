// The sections of the report, as text.
import ./campus { Campus }

pub fn summary(campus: Campus) -> Text {
  kept = campus.places.filter(place => place.is_kept).map(place => place.name)
  """
    Map: {campus.places.size.with_noun("place")} and {campus.ducts.size.with_noun("duct")}
    Must stay connected: {kept.join(" ")}

    """
}
