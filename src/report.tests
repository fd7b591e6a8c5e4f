// What the command's report looks like.
import server/scenarios
import ./tool { expect_report }

test "each transect has its own heading and table, with a total for every layer" with scenarios {
  input = """
    layers: ground, canopy
    transect Bog: 2 points
    1 skipped
    2 skipped
    transect Scree: 2 points
    1 empty
    2 skipped
    transect Wood: 3 points
    1 ground: Oxalis acetosella
    2 ground: Hedera helix
    2 canopy: Hedera helix
    3 ground: Allium ursinum
    """
  expected = """
    Transect Bog: 0 points surveyed (including 0 empty), 2 skipped
    No point was surveyed, so the cover is unknown.

    Transect Scree: 1 point surveyed (including 1 empty), 1 skipped
    Layer   Species  Hits  Cover
    ground  (total)     0   0.0%
    canopy  (total)     0   0.0%

    Transect Wood: 3 points surveyed (including 0 empty), 0 skipped
    Layer   Species            Hits   Cover
    ground  Allium ursinum        1   33.3%
    ground  Hedera helix          1   33.3%
    ground  Oxalis acetosella     1   33.3%
    ground  (total)               3  100.0%
    canopy  Hedera helix          1   33.3%
    canopy  (total)               1   33.3%

    """
  expect_report(input, expected)
}

test "keywords may be in any case and points in any order, and a tie rounds up" with scenarios {
  var input =
    "\u{feff}# Saved on Windows\r\nLAYERS: ground\r\nTransect Dune #2, 09:30: 16 Points\r\n"
  for point in reverse 4..17 { input.add("{point} Empty\r\n") }
  input.add("2 ground: Ammophila\r\n1 ground: Carex\r\n3 ground: Ammophila\r\n1 ground: Ammophila")
  expected = """
    Transect Dune #2, 09:30: 16 points surveyed (including 13 empty), 0 skipped
    Layer   Species    Hits  Cover
    ground  Ammophila     3  18.8%
    ground  Carex         1   6.3%
    ground  (total)       4  25.0%

    """
  expect_report(input, expected, "-")
}
