// What the command does with a list of species, and with its codes.
import server/scenarios
import ./tool { expect_refusal, expect_report }

test "a listed species is spelled as the list does, and has a row only where it was noted"
    with scenarios {
  input = """
    layers: ground, shrub
    species: Thymus praecox, Festuca ovina
    # Woody plants
    Species: Salix × rubens, Quercus robur
    transect North: 4 points
    1 ground: thymus PRAECOX, festuca ovina
    1 shrub: salix ×rubens
    2 ground: Festuca ovina, Thymus praecox, Salix × rubens
    3 empty
    4 skipped
    """
  expected = """
    Transect North: 3 points surveyed (including 1 empty), 1 skipped
    Layer   Species         Hits   Cover
    ground  Festuca ovina      2   66.7%
    ground  Thymus praecox     2   66.7%
    ground  Salix × rubens     1   33.3%
    ground  (total)            5  166.7%
    shrub   Salix × rubens     1   33.3%
    shrub   (total)            1   33.3%

    """
  expect_report(input, expected)
}

test "with a list, another spelling doesn't hide a duplicate" with scenarios {
  input = """
    layers: shrub
    species: Salix × rubens
    transect Bank: 2 points
    1 shrub: Salix × rubens
    1 shrub: Salix x rubens
    2 empty
    """
  expect_refusal(input, `line 5: "Salix x rubens" isn't one of the listed species`)
}

test "a species has one row under its full name, however it was typed" with scenarios {
  input = """
    layers: ground, shrub
    species FEOV: Festuca ovina
    species CAVU, ling: Calluna vulgaris
    species: Thymus praecox

    transect Bank: 5 points
    1 ground: FEOV, Thymus praecox
    2 ground: Festuca ovina, ling
    3 ground: FEOV
    3 shrub: CAVU
    4 empty
    5 skipped
    """
  expected = """
    Transect Bank: 4 points surveyed (including 1 empty), 1 skipped
    Layer   Species           Hits   Cover
    ground  Festuca ovina        3   75.0%
    ground  Calluna vulgaris     1   25.0%
    ground  Thymus praecox       1   25.0%
    ground  (total)              5  125.0%
    shrub   Calluna vulgaris     1   25.0%
    shrub   (total)              1   25.0%

    """
  expect_report(input, expected)
}

test "a code may be respelled or name a layer or a transect, and ties go by the full name"
    with scenarios {
  input = """
    layers: G
    Species  A1 , G : Zea mays
    species Z9: Avena sativa
    species POAN: Poa annua
    transect Z9: 4 points
    1 G: a 1
    2 G: z9
    3 G: g
    4 G: AVENA SATIVA
    """
  expected = """
    Transect Z9: 4 points surveyed (including 0 empty), 0 skipped
    Layer  Species       Hits   Cover
    G      Avena sativa     2   50.0%
    G      Zea mays         2   50.0%
    G      (total)          4  100.0%

    """
  expect_report(input, expected)
}

test "a mistake with a code gives its line, and no figures" with scenarios {
  (lines, message) = each(
    (
      "species CAVU: Calluna vulgaris\nspecies CAVU: Carex vulpina\ntransect A: 1 point\n1 ground: CAVU\n",
      `line 3: "CAVU" was already listed on line 2`,
    ),
    (
      "species Poa: Poa annua\nspecies: Festuca ovina, Poa\ntransect A: 1 point\n1 ground: Poa\n",
      `line 3: "Poa" was already listed on line 2`,
    ),
    (
      "species FEOV, POAN: Festuca ovina, Poa annua\ntransect A: 1 point\n1 ground: FEOV\n",
      `line 2: a line with a code lists just one species`,
    ),
    (
      "species FEOV: Festuca ovina\ntransect A: 2 points\n1 ground: FEOV\n2 ground: FEVO\n",
      `line 5: "FEVO" isn't one of the listed species`,
    ),
    (
      "species empty: Empetrum nigrum\ntransect A: 1 point\n1 ground: Empetrum nigrum\n",
      `line 2: "empty", "skipped" and "none" can't be names: leave out a layer where nothing grew, or mark the whole point, as in "3 empty"`,
    ),
  )
  expect_refusal("layers: ground\n{lines}", message)
}
