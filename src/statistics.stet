// The mean, spread and range of one cover from each transect, worked exactly and rounded once.
//
// Covers of transects with different lengths can only be added over a common denominator, which is
// called `whole` here. Sixteen short transects can make it too large for an Int.
import big { Integer }
import ./cover { Percent }
import ./transect { PointCount }

// An exact cover. A total may have more hits than there are points.
pub data Share { hits: Int, surveyed: PointCount }

pub data Figures {
  sum: Integer,  // of the exact covers, where `whole` is 100%
  found: Int,
  mean: Percent,
  standard_error: Percent?,
  lowest: Percent,
  highest: Percent,
}

// The least number that each of the sizes divides.
pub fn common_whole(sizes: [PointCount]) -> Integer {
  var whole = Integer.from_int(1)
  for size in sizes {
    division = whole.div_rem_floor(Integer.from_int(size)) else panic("a size is at least 1")
    remainder = division.remainder.to_int() else panic("it's below the size")
    whole = whole.mul_int(size / size.gcd(remainder))
  }

  whole
}

// Sums up the covers of `count` transects. `found` has just those above zero, so that a rare
// species takes little time however many transects there are.
pub fn summarize(found: [Share], count: Int, whole: Integer) -> Figures {
  require count >= 1

  zero = Integer.from_int(0)
  var sum = zero, squares = zero, lowest = zero, highest = zero
  for at, share in found {
    parts = parts_of(share, whole)
    sum = sum.add(parts)
    squares = squares.add(parts.mul(parts))
    if at == 0 or parts.compare(lowest) < 0 { lowest = parts }
    if parts.compare(highest) > 0 { highest = parts }
  }

  if found.size < count { lowest = zero }
  Figures {
    sum,
    found: found.size,
    mean: percent(sum, whole.mul_int(count)),
    standard_error: if count == 1 { none } else { standard_error(sum, squares, count, whole) },
    lowest: percent(lowest, whole),
    highest: percent(highest, whole),
  }
}

// The cover's numerator, over `whole`.
fn parts_of(share: Share, whole: Integer) -> Integer {
  floor_div(whole, Integer.from_int(share.surveyed)).mul_int(share.hits)
}

fn percent(parts: Integer, whole: Integer) -> Percent {
  tenths = floor_div(parts.mul_int(2000).add(whole), whole.mul_int(2))
  Percent.units(tenths.to_int() else panic("no cover is more than its hits"))
}

// For n covers, the squared differences from the mean add up to (n × squares − sum²) / n.
fn standard_error(sum: Integer, squares: Integer, count: Int, whole: Integer) -> Percent {
  spread = squares.mul_int(count).sub(sum.mul(sum))
  scale = whole.mul_int(count)
  root_percent(spread, scale.mul(scale).mul_int(count - 1))
}

// The square root of a fraction. Its whole twentieths of a percent are enough to round it by.
fn root_percent(numerator: Integer, denominator: Integer) -> Percent {
  square = floor_div(numerator.mul_int(2000 * 2000), denominator)
  twentieths = floor_root(square.to_i128() else panic("no cover is more than its hits"))
  Percent.units((twentieths + 1) / 2)
}

// A huge total's square doesn't fit an Int, which is all that `isqrt` takes.
fn floor_root(square: i128) -> Int {
  require 0 <= square < 1 << 120

  var low = 0, high = 1 << 60
  while high - low > 1 {
    middle = (low + high) / 2
    if i128(middle) * middle <= square { low = middle } else { high = middle }
  }

  low
}

fn floor_div(dividend: Integer, divisor: Integer) -> Integer {
  division = dividend.div_rem_floor(divisor) else panic("no divisor here is zero")
  division.quotient
}
