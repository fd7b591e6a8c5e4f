// What the command prints with --site.
import server/scenarios
import ./tool { expect_refusal, expect_report }

fn expect_summary(input: Str, expected: Str) {
  for arguments in ["--site", "- --site"] { expect_report(input, expected, arguments) }
}

// A transect whose first points have these entries, and whose others are empty.
fn typed_transect(name: Str, length: Int, entries: [Str]) -> Text {
  lines = List.filled_by(length, at => "{at + 1} {entries.get(at) else "empty"}\n")
  "transect {name}: {length} points\n" + lines.join("")
}

test "the example is summed up by layer, and then with height ignored" with scenarios {
  expected = """
    Site: 2 transects, 6 points surveyed (including 1 empty), 2 skipped
    Transect Bog is left out, since no point was surveyed.
    Layer        Species           Found    Mean     SE  Lowest  Highest
    ground       Festuca ovina         2   75.0%  25.0%   50.0%   100.0%
    ground       Thymus praecox        1   50.0%  50.0%    0.0%   100.0%
    ground       Calluna vulgaris      1   12.5%  12.5%    0.0%    25.0%
    ground       (total)               2  137.5%  62.5%   75.0%   200.0%
    ground       (any plant)           2   75.0%  25.0%   50.0%   100.0%
    shrub        Calluna vulgaris      1   25.0%  25.0%    0.0%    50.0%
    shrub        (total)               1   25.0%  25.0%    0.0%    50.0%
    shrub        (any plant)           1   25.0%  25.0%    0.0%    50.0%
    (any layer)  Festuca ovina         2   75.0%  25.0%   50.0%   100.0%
    (any layer)  Thymus praecox        1   50.0%  50.0%    0.0%   100.0%
    (any layer)  Calluna vulgaris      1   25.0%  25.0%    0.0%    50.0%
    (any layer)  (total)               2  150.0%  50.0%  100.0%   200.0%
    (any layer)  (any plant)           2   87.5%  12.5%   75.0%   100.0%

    """
  expect_report("", expected, "--site site")
}

test "one transect has no standard error, and species are spelled as listed" with scenarios {
  input = """
    layers: ground, shrub, canopy
    species: Salix × rubens, Poa annua, Quercus robur
    transect Bank: 3 points
    1 ground: poa annua, salix ×rubens
    1 shrub: SALIX × RUBENS
    2 shrub: Salix × rubens
    3 empty
    """
  expected = """
    Site: 1 transect, 3 points surveyed (including 1 empty), 0 skipped
    Layer        Species         Found    Mean  SE  Lowest  Highest
    ground       Poa annua           1   33.3%   -   33.3%    33.3%
    ground       Salix × rubens      1   33.3%   -   33.3%    33.3%
    ground       (total)             1   66.7%   -   66.7%    66.7%
    ground       (any plant)         1   33.3%   -   33.3%    33.3%
    shrub        Salix × rubens      1   66.7%   -   66.7%    66.7%
    shrub        (total)             1   66.7%   -   66.7%    66.7%
    shrub        (any plant)         1   66.7%   -   66.7%    66.7%
    canopy       (total)             0    0.0%   -    0.0%     0.0%
    canopy       (any plant)         0    0.0%   -    0.0%     0.0%
    (any layer)  Salix × rubens      1   66.7%   -   66.7%    66.7%
    (any layer)  Poa annua           1   33.3%   -   33.3%    33.3%
    (any layer)  (total)             1  100.0%   -  100.0%   100.0%
    (any layer)  (any plant)         1   66.7%   -   66.7%    66.7%

    """
  expect_summary(input, expected)
}

test "one layer has no block for any layer, and ties round up" with scenarios {
  input = "layers: ground\n"
    + typed_transect("A", 8, ["ground: Poa, Carex, Zea", "ground: Zea", "ground: Zea"])
    + typed_transect("B", 1, [])
  expected = """
    Site: 2 transects, 9 points surveyed (including 6 empty), 0 skipped
    Layer   Species      Found   Mean     SE  Lowest  Highest
    ground  Zea              1  18.8%  18.8%    0.0%    37.5%
    ground  Carex            1   6.3%   6.3%    0.0%    12.5%
    ground  Poa              1   6.3%   6.3%    0.0%    12.5%
    ground  (total)          1  31.3%  31.3%    0.0%    62.5%
    ground  (any plant)      1  18.8%  18.8%    0.0%    37.5%

    """
  expect_summary(input, expected)
}

test "species with the same exact mean go by name" with scenarios {
  input = "layers: ground\n"
    + typed_transect("A", 10, ["ground: Zea, Agrostis", "ground: Agrostis", "ground: Agrostis"])
    + typed_transect("B", 10, ["ground: Zea", "ground: Zea"])
    + typed_transect("C", 3, ["ground: Poa", "ground: Poa"])
    + typed_transect("D", 3, ["ground: Poa"])
  expected = """
    Site: 4 transects, 26 points surveyed (including 18 empty), 0 skipped
    Layer   Species      Found   Mean     SE  Lowest  Highest
    ground  Poa              2  25.0%  16.0%    0.0%    66.7%
    ground  Agrostis         1   7.5%   7.5%    0.0%    30.0%
    ground  Zea              2   7.5%   4.8%    0.0%    20.0%
    ground  (total)          4  40.0%   9.8%   20.0%    66.7%
    ground  (any plant)      4  37.5%  10.1%   20.0%    66.7%

    """
  expect_summary(input, expected)
}

test "tied species go word by word in the summary too" with scenarios {
  input = """
    layers: ground
    transect A: 1 point
    1 ground: Meadow-grass, Meadow vetchling, Cat's-ear
    transect B: 1 point
    1 ground: Meadow foxtail, Cat´s-ear
    """
  expected = """
    Site: 2 transects, 2 points surveyed (including 0 empty), 0 skipped
    Layer   Species           Found    Mean     SE  Lowest  Highest
    ground  Cat's-ear             2  100.0%   0.0%  100.0%   100.0%
    ground  Meadow foxtail        1   50.0%  50.0%    0.0%   100.0%
    ground  Meadow-grass          1   50.0%  50.0%    0.0%   100.0%
    ground  Meadow vetchling      1   50.0%  50.0%    0.0%   100.0%
    ground  (total)               2  250.0%  50.0%  200.0%   300.0%
    ground  (any plant)           2  100.0%   0.0%  100.0%   100.0%

    """
  expect_summary(input, expected)
}

test "the lengths' common multiple needn't fit an Int" with scenarios {
  var input = "layers: g\n"
  for length in [2, 3, 5, 7, 11, 13, 17, 19, 23, 29, 31, 37, 41, 43, 47, 53] {
    var entries = List<Str>.filled(length - 1, "g: Poa")
    entries[0] = "g: Poa, Zea"
    input.add(typed_transect("T{length}", length, entries))
  }

  expected = """
    Site: 16 transects, 381 points surveyed (including 16 empty), 0 skipped
    Layer  Species      Found    Mean    SE  Lowest  Highest
    g      Poa             16   89.5%  3.4%   50.0%    98.1%
    g      Zea             16   10.5%  3.4%    1.9%    50.0%
    g      (total)         16  100.0%  0.0%  100.0%   100.0%
    g      (any plant)     16   89.5%  3.4%   50.0%    98.1%

    """
  expect_summary(input, expected)
}

test "the summary has one row for a species, however it was typed" with scenarios {
  input = """
    layers: ground
    species FEOV: Festuca ovina
    species THPR: Thymus praecox
    transect North: 2 points
    1 ground: FEOV, THPR
    2 ground: FEOV
    transect South: 4 points
    1 ground: Festuca ovina
    2 ground: Festuca ovina
    3 ground: Thymus praecox
    4 empty
    """
  expected = """
    Site: 2 transects, 6 points surveyed (including 1 empty), 0 skipped
    Layer   Species         Found    Mean     SE  Lowest  Highest
    ground  Festuca ovina       2   75.0%  25.0%   50.0%   100.0%
    ground  Thymus praecox      2   37.5%  12.5%   25.0%    50.0%
    ground  (total)             2  112.5%  37.5%   75.0%   150.0%
    ground  (any plant)         2   87.5%  12.5%   75.0%   100.0%

    """
  expect_summary(input, expected)
}

test "a site that was wholly skipped has no table" with scenarios {
  input = """
    layers: ground, shrub
    transect Bog: 2 points
    1 skipped
    2 skipped
    transect Pool, east: 1 point
    1 skipped
    """
  expected = """
    Site: 0 transects, 0 points surveyed (including 0 empty), 3 skipped
    Transect Bog is left out, since no point was surveyed.
    Transect Pool, east is left out, since no point was surveyed.
    No point was surveyed, so the cover is unknown.

    """
  expect_summary(input, expected)
}

test "a duplicate gets its message, and no summary" with scenarios {
  input = """
    layers: ground
    transect A: 1 point
    1 ground: Poa annua
    transect B: 1 point
    1 ground: Poa annua
    1 ground: poa annua
    """
  expect_refusal(
    input,
    `line 6: duplicate: "poa annua" in layer "ground" at point 1 was already noted on line 5`,
    "--site",
  )
}

test "the summary's labels are refused, with or without the option" with scenarios {
  input = "layers: ground\ntransect A: 1 point\n1 ground: Poa annua, (Any Plant)\n"
  arguments = each("", "--site")
  expect_refusal(
    input,
    `line 3: "(any plant)" can't be a name, since the site summary uses it`,
    arguments,
  )
}
