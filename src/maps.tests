// The texts of the maps that several files of tests run the command on.

pub const sample: [u8] = embed "../examples/liffey.map"

pub const chain = """
  keep hall gate
  place vault
  duct west hall vault 10%
  duct east vault gate 20%

  """

// Nothing reaches the spare place.
pub const chain_and_spare = """
  keep hall gate
  place vault spare
  duct west hall vault 1%
  duct east vault gate 2%

  """

// Trenches to go with `chain`.
pub const proposals = """
  trench spur vault shed 0 500
  trench second-west hall vault 10% 20000
  trench second-west-cheap hall vault 0.1 15000.50
  trench direct hall gate 0.5% 90000
  place shed

  """

// Whichever trench is dug, a kept place is left with no duct. That settles each sweep at once, so a
// test of the warning stays quick.
pub const islands = """
  keep island rock
  place pier
  trench to-island pier island 1% 500
  trench to-rock pier rock 1% 500

  """

// Nothing can join these two to the rest. They're swept first, which settles each sweep at once,
// with no need of a trench.
pub const cut_off = "keep island rock\nduct causeway island rock 1%\n"

// Places that are each joined to every other have a width of one less than their number. The first
// two are joined again until there are `duct_count` ducts.
pub fn dense_map(places: Int, duct_count: Int) -> Text {
  var text = ""
  for a in 0..places {
    text.add("keep p{a}\n")
    for b in 0..a { text.add("duct d{a}-{b} p{a} p{b} 1%\n") }
  }

  for i in places * (places - 1) / 2..duct_count { text.add("duct again{i} p0 p1 1%\n") }
  text
}
