// The figures of these covers, each of which is so many hits out of so many points.
fn figures(fractions: [(Int, Int)]) -> Text {
  covers = fractions.map(((hits, surveyed)) => ExactCover { hits, surveyed })
  row = figures_of(covers, common_whole(covers.map(cover => cover.surveyed)))
  error = row.standard_error.map(known => "{known}") else "-"
  "{row.found}: {row.mean} ± {error}, {row.lowest} to {row.highest}"
}

test "a short transect weighs as much as a long one, and so does one with no hits" {
  expect figures([(1, 1), (500, 1000)]) == "2: 75.0 ± 25.0, 50.0 to 100.0"
  expect figures([(2, 3), (1, 3), (0, 10), (0, 10)]) == "2: 25.0 ± 16.0, 0.0 to 66.7"
  expect figures([(0, 3), (0, 4)]) == "0: 0.0 ± 0.0, 0.0 to 0.0"
}

test "one transect has no standard error" {
  expect figures([(2, 3)]) == "1: 66.7 ± -, 66.7 to 66.7"
}

test "a cover that shows as 0.0% was still found" {
  expect figures([(1, 2001), (0, 1)]) == "1: 0.0 ± 0.0, 0.0 to 0.0"
}

test "a tie rounds up, and the least bit less rounds down" {
  expect figures([(1, 8), (0, 1)]) == "1: 6.3 ± 6.3, 0.0 to 12.5"

  // A float can't tell this from an eighth.
  expect figures([(1 << 58, (1 << 61) + 1), (0, 1)]) == "1: 6.2 ± 6.2, 0.0 to 12.5"
}

test "a tie is found however large the common denominator is" {
  // Each pair adds up to one, and a hundred pairs among 1,600 transects make a mean of 6.25%.
  var covers = List.filled(1400, (0, 1))
  for surveyed in 1001..=1100 { covers.extend([(1, surveyed), (surveyed - 1, surveyed)]) }
  expect figures(covers) == "200: 6.3 ± 0.6, 0.0 to 99.9"
}

test "a total is never capped, however large it is" {
  expect figures([(3, 4), (4, 2)]) == "2: 137.5 ± 62.5, 75.0 to 200.0"
  expect figures([(1_000_000_000, 1), (0, 1)])
    == "1: 50000000000.0 ± 50000000000.0, 0.0 to 100000000000.0"
}

test "lengths that recur don't make the common denominator any larger" {
  expect common_whole([4, 6, 4, 10, 6, 1]) == Integer.from_int(60)
}
