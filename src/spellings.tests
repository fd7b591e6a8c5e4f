// What the command does with one name that's typed in several ways.
import server/scenarios
import ./tool { expect_report }

test "a Turkish i, a dash or a split accent doesn't split a species, but a lost accent does"
    with scenarios {
  input = """
    layers: ground
    transect A: 3 points
    1 ground: iğde, Isoëtes, Dog-rose, ısırgan
    2 ground: İĞDE, Isoe\u{308}tes, Dog \u{2013} rose, ISIRGAN
    3 ground: Iğde, Isoetes, Dog-ro\u{ad}se
    """
  expected = """
    Transect A: 3 points surveyed (including 0 empty), 0 skipped
    Layer   Species   Hits   Cover
    ground  Dog-rose     3  100.0%
    ground  iğde         3  100.0%
    ground  ısırgan      2   66.7%
    ground  Isoëtes      2   66.7%
    ground  Isoetes      1   33.3%
    ground  (total)     11  366.7%

    """
  expect_report(input, expected)
}
