// What the command does with one name that's typed in several ways.
import server/scenarios
import ./tool { expect_refusal, expect_report }

fn expect_duplicate(first: Str, again: Str) {
  input = "layers: ground\ntransect A: 1 point\n1 ground: {first}\n1 ground: {again}\n"
  entry = "\"{again}\" in layer \"ground\" at point 1"
  expect_refusal(input, "line 4: duplicate: {entry} was already noted on line 3")
}

test "another way to type a quote doesn't hide a duplicate" with scenarios {
  (first, again) = each(
    ("Cat's-ear", "Cat´s-ear"),
    ("Calluna vulgaris 'Alba'", "Calluna vulgaris ‚Alba‘"),
    (`Rosa "Peace"`, "Rosa « Peace »"),
  )
  expect_duplicate(first, again)
}

test "quotes don't split a species or a layer, though single and double stay apart" with scenarios {
  input = """
    layers: 0-6", 0-6'
    transect A: 4 points
    1 0-6": Cat's-ear
    2 0-6\u{2033}: Cat´s-ear
    3 0-6”: Cat`s-ear
    1 0-6': Rosa "Peace"
    2 0-6′: Rosa « Peace »
    3 0-6’: Rosa »Peace«
    4 0-6': Rosa „Peace\u{201f}
    """
  expected = """
    Transect A: 4 points surveyed (including 0 empty), 0 skipped
    Layer  Species       Hits   Cover
    0-6"   Cat's-ear        3   75.0%
    0-6"   (total)          3   75.0%
    0-6'   Rosa "Peace"     4  100.0%
    0-6'   (total)          4  100.0%

    """
  expect_report(input, expected)
}

test "another way to type a character doesn't hide a duplicate" with scenarios {
  (first, again) =
    each(("Carex 1", "Carex １"), ("Poa", "Ｐｏａ"), ("ガマ", "ｶﾞﾏ"), ("Păiuș", "Păiuş"))
  expect_duplicate(first, again)
}

test "a listed species may be typed with wide characters or cedillas" with scenarios {
  input = """
    layers: ground
    species: Carex 1, Poa, Păiuș, Ghințură
    transect A: 4 points
    1 ground: Carex １, Ｐｏａ, Păiuş
    2 ground: Carex 1, Poa, PĂIUŞ
    3 ground: Ｃａｒｅｘ１, Ghinţură
    4 empty
    """
  expected = """
    Transect A: 4 points surveyed (including 1 empty), 0 skipped
    Layer   Species   Hits   Cover
    ground  Carex 1      3   75.0%
    ground  Poa          2   50.0%
    ground  Păiuș        2   50.0%
    ground  Ghințură     1   25.0%
    ground  (total)      8  200.0%

    """
  expect_report(input, expected)
}

test "a space before a number doesn't hide a duplicate" with scenarios {
  number = each("1", "①", "Ⅱ", "²", "½")
  expect_duplicate("Carex {number}", "Carex{number}")
}

test "a space before a number doesn't let a code stand for two species" with scenarios {
  input = """
    layers: ground
    species C①: Carex nigra
    species C ①: Carex flacca
    transect A: 1 point
    1 ground: C①
    """
  expect_refusal(input, `line 3: "C ①" was already listed on line 2`)
}

test "a space doesn't split a numbered species, and another kind of number does" with scenarios {
  input = """
    layers: ground
    transect A: 4 points
    1 ground: Poa ², Poa 2, Poa 1½
    2 ground: Poa², Poa2, Poa 1 ½
    3 ground: POA², Poa ２
    4 ground: Poa ²
    """
  expected = """
    Transect A: 4 points surveyed (including 0 empty), 0 skipped
    Layer   Species  Hits   Cover
    ground  Poa ²       4  100.0%
    ground  Poa 2       3   75.0%
    ground  Poa 1½      2   50.0%
    ground  (total)     9  225.0%

    """
  expect_report(input, expected)
}

test "a Turkish i, a dash or a split accent doesn't split a species, but a lost accent does"
    with scenarios {
  input = """
    layers: ground
    transect A: 3 points
    1 ground: iğde, Isoëtes, Dog-rose, ısırgan
    2 ground: İĞDE, Isoe\u{308}tes, Dog \u{2013} rose, ISIRGAN
    3 ground: Iğde, Isoetes, Dog-ro\u{ad}se
    """
  expected = """
    Transect A: 3 points surveyed (including 0 empty), 0 skipped
    Layer   Species   Hits   Cover
    ground  Dog-rose     3  100.0%
    ground  iğde         3  100.0%
    ground  ısırgan      2   66.7%
    ground  Isoëtes      2   66.7%
    ground  Isoetes      1   33.3%
    ground  (total)     11  366.7%

    """
  expect_report(input, expected)
}
