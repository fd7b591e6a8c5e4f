// These tests run the real main on a simulated machine.
import tasks
import server/scenarios { CommandResult, run_command, start_command }
import ./tool { expect_refusal, expect_report, expect_result, heath, with_tool }

const heath_report = """
  Transect North ridge: 5 points surveyed (including 1 empty), 1 skipped
  Layer   Species           Hits   Cover
  ground  Festuca ovina        4   80.0%
  ground  Thymus praecox       2   40.0%
  ground  Calluna vulgaris     1   20.0%
  ground  (total)              7  140.0%
  shrub   Calluna vulgaris     2   40.0%
  shrub   (total)              2   40.0%
  canopy  (total)              0    0.0%

  """

test "the example is read from a file or from standard input" with scenarios {
  expect_report("", heath_report, "heath")
  for arguments in ["", "-"] { expect_report(heath, heath_report, arguments) }
}

test "a tally saved on Windows reads the same" with scenarios {
  input = "\u{feff}" + heath.trim().replace("\n", "\r\n")
  expect_report(input, heath_report)
}

test "a skipped transect has no cover, and an empty one has zero" with scenarios {
  input = "layers: ground\ntransect Bog: 1 point\n1 skipped\ntransect Scree: 1 point\n1 empty\n"
  expected = """
    Transect Bog: 0 points surveyed (including 0 empty), 1 skipped
    No point was surveyed, so the cover is unknown.

    Transect Scree: 1 point surveyed (including 1 empty), 0 skipped
    Layer   Species  Hits  Cover
    ground  (total)     0   0.0%

    """
  expect_report(input, expected)
}

test "a duplicate gives both lines, and no figures" with scenarios {
  expect_refusal(
    heath + "1 ground: thymus praecox\n",
    `line 14: duplicate: "thymus praecox" in layer "ground" at point 1 was already noted on line 5`,
  )
}

test "a list with Chinese commas isn't counted as one species" with scenarios {
  expect_refusal(
    "layers: 地面\ntransect A: 1 point\n1 地面: 芒，白茅，芒\n",
    `line 3: a name can't have any kind of comma, colon, semicolon or "#" in it: put a plain "," between names`,
  )
}

test "a point that's skipped with a remark isn't counted as surveyed" with scenarios {
  input = """
    layers: ground, shrub
    transect Marsh: 4 points
    1 ground: Carex nigra
    2 ground: Carex nigra
    3 empty
    4 ground: skipped (flooded)
    """
  expect_refusal(
    input,
    `line 6: "empty", "skipped" and "none" can't be names: leave out a layer where nothing grew, or mark the whole point, as in "3 empty"`,
  )
}

test "a transect may be called empty, and a plant's name may start with none" with scenarios {
  input = """
    layers: ground
    transect Empty quarter: 3 points
    1 ground: None-so-pretty, Empetrum nigrum
    2 ground: Empetrum nigrum
    3 skipped
    """
  expected = """
    Transect Empty quarter: 2 points surveyed (including 0 empty), 1 skipped
    Layer   Species          Hits   Cover
    ground  Empetrum nigrum     2  100.0%
    ground  None-so-pretty      1   50.0%
    ground  (total)             3  150.0%

    """
  expect_report(input, expected)
}

test "a listed species is spelled as the list does, and has a row only where it was noted"
    with scenarios {
  input = """
    layers: ground, shrub
    species: Thymus praecox, Festuca ovina
    # Woody plants
    Species: Salix × rubens, Quercus robur
    transect North: 4 points
    1 ground: thymus PRAECOX, festuca ovina
    1 shrub: salix ×rubens
    2 ground: Festuca ovina, Thymus praecox, Salix × rubens
    3 empty
    4 skipped
    """
  expected = """
    Transect North: 3 points surveyed (including 1 empty), 1 skipped
    Layer   Species         Hits   Cover
    ground  Festuca ovina      2   66.7%
    ground  Thymus praecox     2   66.7%
    ground  Salix × rubens     1   33.3%
    ground  (total)            5  166.7%
    shrub   Salix × rubens     1   33.3%
    shrub   (total)            1   33.3%

    """
  expect_report(input, expected)
}

test "with a list, another spelling doesn't hide a duplicate" with scenarios {
  input = """
    layers: shrub
    species: Salix × rubens
    transect Bank: 2 points
    1 shrub: Salix × rubens
    1 shrub: Salix x rubens
    2 empty
    """
  expect_refusal(input, `line 5: "Salix x rubens" isn't one of the listed species`)
}

test "a species has one row under its full name, however it was typed" with scenarios {
  input = """
    layers: ground, shrub
    species FEOV: Festuca ovina
    species CAVU, ling: Calluna vulgaris
    species: Thymus praecox

    transect Bank: 5 points
    1 ground: FEOV, Thymus praecox
    2 ground: Festuca ovina, ling
    3 ground: FEOV
    3 shrub: CAVU
    4 empty
    5 skipped
    """
  expected = """
    Transect Bank: 4 points surveyed (including 1 empty), 1 skipped
    Layer   Species           Hits   Cover
    ground  Festuca ovina        3   75.0%
    ground  Calluna vulgaris     1   25.0%
    ground  Thymus praecox       1   25.0%
    ground  (total)              5  125.0%
    shrub   Calluna vulgaris     1   25.0%
    shrub   (total)              1   25.0%

    """
  expect_report(input, expected)
}

test "the summary has one row for a species, however it was typed" with scenarios {
  input = """
    layers: ground
    species FEOV: Festuca ovina
    species THPR: Thymus praecox
    transect North: 2 points
    1 ground: FEOV, THPR
    2 ground: FEOV
    transect South: 4 points
    1 ground: Festuca ovina
    2 ground: Festuca ovina
    3 ground: Thymus praecox
    4 empty
    """
  expected = """
    Site: 2 transects, 6 points surveyed (including 1 empty), 0 skipped
    Layer   Species         Found    Mean     SE  Lowest  Highest
    ground  Festuca ovina       2   75.0%  25.0%   50.0%   100.0%
    ground  Thymus praecox      2   37.5%  12.5%   25.0%    50.0%
    ground  (total)             2  112.5%  37.5%   75.0%   150.0%
    ground  (any plant)         2   87.5%  12.5%   75.0%   100.0%

    """
  expect_report(input, expected, "--site")
}

test "a code may be respelled or name a layer or a transect, and ties go by the full name"
    with scenarios {
  input = """
    layers: G
    Species  A1 , G : Zea mays
    species Z9: Avena sativa
    species POAN: Poa annua
    transect Z9: 4 points
    1 G: a 1
    2 G: z9
    3 G: g
    4 G: AVENA SATIVA
    """
  expected = """
    Transect Z9: 4 points surveyed (including 0 empty), 0 skipped
    Layer  Species       Hits   Cover
    G      Avena sativa     2   50.0%
    G      Zea mays         2   50.0%
    G      (total)          4  100.0%

    """
  expect_report(input, expected)
}

test "a mistake with a code gives its line, and no figures" with scenarios {
  (lines, message) = each(
    (
      "species CAVU: Calluna vulgaris\nspecies CAVU: Carex vulpina\ntransect A: 1 point\n1 ground: CAVU\n",
      `line 3: "CAVU" was already listed on line 2`,
    ),
    (
      "species Poa: Poa annua\nspecies: Festuca ovina, Poa\ntransect A: 1 point\n1 ground: Poa\n",
      `line 3: "Poa" was already listed on line 2`,
    ),
    (
      "species FEOV, POAN: Festuca ovina, Poa annua\ntransect A: 1 point\n1 ground: FEOV\n",
      `line 2: a line with a code lists just one species`,
    ),
    (
      "species FEOV: Festuca ovina\ntransect A: 2 points\n1 ground: FEOV\n2 ground: FEVO\n",
      `line 5: "FEVO" isn't one of the listed species`,
    ),
    (
      "species empty: Empetrum nigrum\ntransect A: 1 point\n1 ground: Empetrum nigrum\n",
      `line 2: "empty", "skipped" and "none" can't be names: leave out a layer where nothing grew, or mark the whole point, as in "3 empty"`,
    ),
  )
  expect_refusal("layers: ground\n{lines}", message)
}

fn expect_duplicate(first: Str, again: Str) {
  input = "layers: ground\ntransect A: 1 point\n1 ground: {first}\n1 ground: {again}\n"
  entry = "\"{again}\" in layer \"ground\" at point 1"
  expect_refusal(input, "line 4: duplicate: {entry} was already noted on line 3")
}

test "another way to type a quote doesn't hide a duplicate" with scenarios {
  (first, again) = each(
    ("Cat's-ear", "Cat´s-ear"),
    ("Calluna vulgaris 'Alba'", "Calluna vulgaris ‚Alba‘"),
    (`Rosa "Peace"`, "Rosa « Peace »"),
  )
  expect_duplicate(first, again)
}

test "quotes don't split a species or a layer, though single and double stay apart" with scenarios {
  input = """
    layers: 0-6", 0-6'
    transect A: 4 points
    1 0-6": Cat's-ear
    2 0-6\u{2033}: Cat´s-ear
    3 0-6”: Cat`s-ear
    1 0-6': Rosa "Peace"
    2 0-6′: Rosa « Peace »
    3 0-6’: Rosa »Peace«
    4 0-6': Rosa „Peace\u{201f}
    """
  expected = """
    Transect A: 4 points surveyed (including 0 empty), 0 skipped
    Layer  Species       Hits   Cover
    0-6"   Cat's-ear        3   75.0%
    0-6"   (total)          3   75.0%
    0-6'   Rosa "Peace"     4  100.0%
    0-6'   (total)          4  100.0%

    """
  expect_report(input, expected)
}

test "another way to type a character doesn't hide a duplicate" with scenarios {
  (first, again) =
    each(("Carex 1", "Carex １"), ("Poa", "Ｐｏａ"), ("ガマ", "ｶﾞﾏ"), ("Păiuș", "Păiuş"))
  expect_duplicate(first, again)
}

test "a listed species may be typed with wide characters or cedillas" with scenarios {
  input = """
    layers: ground
    species: Carex 1, Poa, Păiuș, Ghințură
    transect A: 4 points
    1 ground: Carex １, Ｐｏａ, Păiuş
    2 ground: Carex 1, Poa, PĂIUŞ
    3 ground: Ｃａｒｅｘ１, Ghinţură
    4 empty
    """
  expected = """
    Transect A: 4 points surveyed (including 1 empty), 0 skipped
    Layer   Species   Hits   Cover
    ground  Carex 1      3   75.0%
    ground  Poa          2   50.0%
    ground  Păiuș        2   50.0%
    ground  Ghințură     1   25.0%
    ground  (total)      8  200.0%

    """
  expect_report(input, expected)
}

test "a space before a number doesn't hide a duplicate" with scenarios {
  number = each("1", "①", "Ⅱ", "²", "½")
  expect_duplicate("Carex {number}", "Carex{number}")
}

test "a space before a number doesn't let a code stand for two species" with scenarios {
  input = """
    layers: ground
    species C①: Carex nigra
    species C ①: Carex flacca
    transect A: 1 point
    1 ground: C①
    """
  expect_refusal(input, `line 3: "C ①" was already listed on line 2`)
}

test "a space doesn't split a numbered species, and another kind of number does" with scenarios {
  input = """
    layers: ground
    transect A: 4 points
    1 ground: Poa ², Poa 2, Poa 1½
    2 ground: Poa², Poa2, Poa 1 ½
    3 ground: POA², Poa ２
    4 ground: Poa ²
    """
  expected = """
    Transect A: 4 points surveyed (including 0 empty), 0 skipped
    Layer   Species  Hits   Cover
    ground  Poa ²       4  100.0%
    ground  Poa 2       3   75.0%
    ground  Poa 1½      2   50.0%
    ground  (total)     9  225.0%

    """
  expect_report(input, expected)
}

test "tied species go word by word, and a sign is passed over" with scenarios {
  input = """
    layers: ground
    transect A: 2 points
    1 ground: Salix viminalis, Meadow vetchling, Meadow-grass, Salix × rubens, Zea
    2 ground: Meadow foxtail, Salix alba, Meadow buttercup, Poa?, Poa annua, Poa, Zea
    """
  expected = """
    Transect A: 2 points surveyed (including 0 empty), 0 skipped
    Layer   Species           Hits   Cover
    ground  Zea                  2  100.0%
    ground  Meadow buttercup     1   50.0%
    ground  Meadow foxtail       1   50.0%
    ground  Meadow-grass         1   50.0%
    ground  Meadow vetchling     1   50.0%
    ground  Poa                  1   50.0%
    ground  Poa?                 1   50.0%
    ground  Poa annua            1   50.0%
    ground  Salix alba           1   50.0%
    ground  Salix × rubens       1   50.0%
    ground  Salix viminalis      1   50.0%
    ground  (total)             12  600.0%

    """
  expect_report(input, expected)
}

test "tied species go word by word in the summary too" with scenarios {
  input = """
    layers: ground
    transect A: 1 point
    1 ground: Meadow-grass, Meadow vetchling, Cat's-ear
    transect B: 1 point
    1 ground: Meadow foxtail, Cat´s-ear
    """
  expected = """
    Site: 2 transects, 2 points surveyed (including 0 empty), 0 skipped
    Layer   Species           Found    Mean     SE  Lowest  Highest
    ground  Cat's-ear             2  100.0%   0.0%  100.0%   100.0%
    ground  Meadow foxtail        1   50.0%  50.0%    0.0%   100.0%
    ground  Meadow-grass          1   50.0%  50.0%    0.0%   100.0%
    ground  Meadow vetchling      1   50.0%  50.0%    0.0%   100.0%
    ground  (total)               2  250.0%  50.0%  200.0%   300.0%
    ground  (any plant)           2  100.0%   0.0%  100.0%   100.0%

    """
  expect_report(input, expected, "--site")
}

test "no input is refused" with scenarios { expect_refusal("", "the input has no transects") }

test "a missing file is named, with or without --site" with scenarios {
  (arguments, file) = each(("x", "x"), ("--site missing.tally", "missing.tally"))
  stderr = "tally: \"{file}\": no such file or folder\n"
  expect_result(arguments, "", CommandResult { exit_code: 2, stderr })
}

test "the help shows a transect, codes and --site" with scenarios {
  with_tool(() => {
    help = run_command("--help").stdout
    expect help.contains("transect North ridge: 3 points")
    expect help.contains("species CAVU, ling: Calluna vulgaris")
    expect help.contains("--site")
  })
}

test "a second file is refused, and not ignored" with scenarios {
  with_tool(() => {
    outcome = run_command("heath heath")
    expect outcome.exit_code == 2 and outcome.stdout == ""
    expect outcome.stderr.starts_with("tally: too many arguments")
  })
}

test "a line that isn't UTF-8 is a mistake, even as the last comment" with scenarios {
  expect_refusal(concat([heath, "# N", [u8(0xe9)]]), "line 14: the line isn't UTF-8 text")
}

test "columns line up, whatever the width of a name's characters" with scenarios {
  input = "layers: 地面\ntransect A: 1 point\n1 地面: ススキ, Isoe\u{308}tes\n"
  expected = """
    Transect A: 1 point surveyed (including 0 empty), 0 skipped
    Layer  Species  Hits   Cover
    地面   Isoe\u{308}tes     1  100.0%
    地面   ススキ      1  100.0%
    地面   (total)     2  200.0%

    """
  expect_report(input, expected)
}

// Changes one byte of the example, or truncates it there.
test "damaged input doesn't hang or crash the program" (position: u16, new_byte: u8?) {
  var input = copy heath.bytes
  index = Int(position) % input.size
  if new_byte is some(byte) { input[index] = byte } else { input.truncate(index) }
  _ = tasks.isolated(limits: tasks.Limits { cpu: :total(1s), memory: 1 << 28 }, () => {
    var reader = Reader.new()
    for line in input.split('\n') { reader.add_line(line) }
    accepted = reader.finish() catch _ { return 0 }
    report.render(accepted).size + summary.render(accepted).size
  })
}

test "a reader that goes away ends the tool with 141" with scenarios {
  with_tool(() => {
    process = start_command("heath")
    process.close_output()
    expect process.wait_for_exit(1m) == 141
  })
}
