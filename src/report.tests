// What the command's report looks like.
import server/scenarios
import ./tool { expect_report }

test "each transect has its own heading and table, with a total for every layer" with scenarios {
  input = """
    layers: ground, canopy
    transect Bog: 2 points
    1 skipped
    2 skipped
    transect Scree: 2 points
    1 empty
    2 skipped
    transect Wood: 3 points
    1 ground: Oxalis acetosella
    2 ground: Hedera helix
    2 canopy: Hedera helix
    3 ground: Allium ursinum
    """
  expected = """
    Transect Bog: 0 points surveyed (including 0 empty), 2 skipped
    No point was surveyed, so the cover is unknown.

    Transect Scree: 1 point surveyed (including 1 empty), 1 skipped
    Layer   Species  Hits  Cover
    ground  (total)     0   0.0%
    canopy  (total)     0   0.0%

    Transect Wood: 3 points surveyed (including 0 empty), 0 skipped
    Layer   Species            Hits   Cover
    ground  Allium ursinum        1   33.3%
    ground  Hedera helix          1   33.3%
    ground  Oxalis acetosella     1   33.3%
    ground  (total)               3  100.0%
    canopy  Hedera helix          1   33.3%
    canopy  (total)               1   33.3%

    """
  expect_report(input, expected)
}

test "keywords may be in any case and points in any order, and a tie rounds up" with scenarios {
  var input =
    "\u{feff}# Saved on Windows\r\nLAYERS: ground\r\nTransect Dune #2, 09:30: 16 Points\r\n"
  for point in reverse 4..17 { input.add("{point} Empty\r\n") }
  input.add("2 ground: Ammophila\r\n1 ground: Carex\r\n3 ground: Ammophila\r\n1 ground: Ammophila")
  expected = """
    Transect Dune #2, 09:30: 16 points surveyed (including 13 empty), 0 skipped
    Layer   Species    Hits  Cover
    ground  Ammophila     3  18.8%
    ground  Carex         1   6.3%
    ground  (total)       4  25.0%

    """
  expect_report(input, expected, "-")
}

test "a skipped transect has no cover, and an empty one has zero" with scenarios {
  input = "layers: ground\ntransect Bog: 1 point\n1 skipped\ntransect Scree: 1 point\n1 empty\n"
  expected = """
    Transect Bog: 0 points surveyed (including 0 empty), 1 skipped
    No point was surveyed, so the cover is unknown.

    Transect Scree: 1 point surveyed (including 1 empty), 0 skipped
    Layer   Species  Hits  Cover
    ground  (total)     0   0.0%

    """
  expect_report(input, expected)
}

test "a transect may be called empty, and a plant's name may start with none" with scenarios {
  input = """
    layers: ground
    transect Empty quarter: 3 points
    1 ground: None-so-pretty, Empetrum nigrum
    2 ground: Empetrum nigrum
    3 skipped
    """
  expected = """
    Transect Empty quarter: 2 points surveyed (including 0 empty), 1 skipped
    Layer   Species          Hits   Cover
    ground  Empetrum nigrum     2  100.0%
    ground  None-so-pretty      1   50.0%
    ground  (total)             3  150.0%

    """
  expect_report(input, expected)
}

test "tied species go word by word, and a sign is passed over" with scenarios {
  input = """
    layers: ground
    transect A: 2 points
    1 ground: Salix viminalis, Meadow vetchling, Meadow-grass, Salix × rubens, Zea
    2 ground: Meadow foxtail, Salix alba, Meadow buttercup, Poa?, Poa annua, Poa, Zea
    """
  expected = """
    Transect A: 2 points surveyed (including 0 empty), 0 skipped
    Layer   Species           Hits   Cover
    ground  Zea                  2  100.0%
    ground  Meadow buttercup     1   50.0%
    ground  Meadow foxtail       1   50.0%
    ground  Meadow-grass         1   50.0%
    ground  Meadow vetchling     1   50.0%
    ground  Poa                  1   50.0%
    ground  Poa?                 1   50.0%
    ground  Poa annua            1   50.0%
    ground  Salix alba           1   50.0%
    ground  Salix × rubens       1   50.0%
    ground  Salix viminalis      1   50.0%
    ground  (total)             12  600.0%

    """
  expect_report(input, expected)
}

test "columns line up, whatever the width of a name's characters" with scenarios {
  input = "layers: 地面\ntransect A: 1 point\n1 地面: ススキ, Isoe\u{308}tes\n"
  expected = """
    Transect A: 1 point surveyed (including 0 empty), 0 skipped
    Layer  Species  Hits   Cover
    地面   Isoe\u{308}tes     1  100.0%
    地面   ススキ      1  100.0%
    地面   (total)     2  200.0%

    """
  expect_report(input, expected)
}
