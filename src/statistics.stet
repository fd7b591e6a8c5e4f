// The mean, spread and range of one cover from each transect, worked exactly and rounded once.
//
// Covers of transects with different lengths can only be added over a common denominator, which is
// called `whole` here. Sixteen short transects can make it too large for an Int.
import big { Integer }
import ./cover { Percent, is_share }
import ./transect { PointCount }

// An exact cover. A total may have more hits than there are points.
pub data Share { hits: Int, surveyed: PointCount } where hits >= 0

pub data Figures {
  sum: Integer,  // of the exact covers, where `whole` is 100%
  found: Int,
  mean: Percent,
  standard_error: Percent?,
  lowest: Percent,
  highest: Percent,
}

// Whether these are the figures of the shares, which are one for each transect.
pub spec fn describes(figures: Figures, shares: [Share], whole: Int) -> Bool {
  are_exact(shares, whole)
    and figures.sum.value() == sum_of(shares, whole)
    and figures.found == shares.count(share => share.hits > 0)
    and is_share(figures.mean, sum_of(shares, whole), whole * shares.size)
    and is_standard_error(figures.standard_error, shares, whole)
    and is_lowest(figures.lowest, shares, whole)
    and is_highest(figures.highest, shares, whole)
}

pub spec fn is_within_hundred(figures: Figures) -> Bool {
  figures.mean <= 100 and figures.lowest <= 100 and figures.highest <= 100
}

// The cover's numerator, over `whole`.
pub spec fn parts(share: Share, whole: Int) -> Int { whole / share.surveyed * share.hits }

// Whether `parts` loses nothing to rounding.
pub spec fn are_exact(shares: [Share], whole: Int) -> Bool {
  whole >= 1 and every share in shares { whole % share.surveyed == 0 }
}

pub spec fn sum_of(shares: [Share], whole: Int) -> Int { shares.sum(share => parts(share, whole)) }

spec fn squared(number: Int) -> Int { number * number }

// To keep them whole numbers, the differences from the mean are taken over `whole` times n.
spec fn is_standard_error(error: Percent?, shares: [Share], whole: Int) -> Bool {
  n = shares.size
  percent = error else return n == 1
  sum = sum_of(shares, whole)
  differences = shares.sum(share => squared(n * parts(share, whole) - sum))
  n > 1 and is_root(percent, differences, squared(whole * n) * n * (n - 1))
}

// Whether `percent` is the fraction's square root, to the nearest tenth, with a tie going up.
spec fn is_root(percent: Percent, numerator: Int, denominator: Int) -> Bool {
  percent.units >= 0
    and squared(max(2 * percent.units - 1, 0)) * denominator
      <= 2000 * 2000 * numerator
      < squared(2 * percent.units + 1) * denominator
}

spec fn is_lowest(percent: Percent, shares: [Share], whole: Int) -> Bool {
  any least in shares {
    is_share(percent, parts(least, whole), whole)
      and every share in shares { parts(least, whole) <= parts(share, whole) }
  }
}

spec fn is_highest(percent: Percent, shares: [Share], whole: Int) -> Bool {
  any greatest in shares {
    is_share(percent, parts(greatest, whole), whole)
      and every share in shares { parts(share, whole) <= parts(greatest, whole) }
  }
}

// The least number that each of the sizes divides.
pub fn common_whole(sizes: [PointCount]) -> Integer {
  claim result.value() >= 1 and every size in sizes { result.value() % size == 0 }

  var whole = Integer.from_int(1)
  for at, size in sizes {
    invariant whole.value() >= 1 and every done in sizes[..at] { whole.value() % done == 0 }

    division = whole.div_rem_floor(Integer.from_int(size)) else panic("a size is at least 1")
    remainder = division.remainder.to_int() else panic("it's below the size")
    whole = whole.mul_int(size / size.gcd(remainder))
  }

  whole
}

// Sums up the covers of `count` transects. `found` has just those above zero, so that a rare
// species takes little time however many transects there are. Only the proof sees `all` of them.
pub fn summarize(
  found: [Share],
  count: Int,
  whole: Integer,
  all: ProofOnly<List<Share>>,
) -> Figures {
  proved require count == all.size and count >= 1 and are_exact(all, whole.value())
  proved require found == all.filter(share => share.hits > 0)
  claim describes(result, all, whole.value())
  claim if all.all(share => share.hits <= share.surveyed) { is_within_hundred(result) }

  zero = Integer.from_int(0)
  var sum = zero, squares = zero, lowest = zero, highest = zero
  for at, share in found {
    invariant sum.value() == sum_of(found[..at], whole.value())
    invariant squares.value() == found[..at].sum(done => squared(parts(done, whole.value())))
    invariant every done in found[..at] {
      lowest.value() <= parts(done, whole.value()) <= highest.value()
    }

    invariant if at == 0 {
      highest.value() == 0
    } else {
      found[..at].any(done => parts(done, whole.value()) == lowest.value())
        and found[..at].any(done => parts(done, whole.value()) == highest.value())
    }

    exact = parts_of(share, whole)
    sum = sum.add(exact)
    squares = squares.add(exact.mul(exact))
    if at == 0 or exact.compare(lowest) < 0 { lowest = exact }
    if exact.compare(highest) > 0 { highest = exact }
  }

  if found.size < count { lowest = zero }

  // The covers that the loop didn't see are zeros, so the range is that of them all.
  prove every share in all {
    if share.hits == 0 { parts(share, whole.value()) == 0 } else { found.has(share) }
  }

  prove every share in found { all.has(share) and parts(share, whole.value()) >= 0 }
  prove if found.size < count {
    all.any(share => share.hits == 0)
  } else {
    all.all(share => share.hits > 0)
  }

  prove every share in all {
    lowest.value() <= parts(share, whole.value()) <= highest.value()
  }

  prove all.any(share => parts(share, whole.value()) == lowest.value())
  prove all.any(share => parts(share, whole.value()) == highest.value())

  // If no cover is over 100%, then nor is their mean.
  prove if all.all(share => share.hits <= share.surveyed) {
    sum_of(all, whole.value()) <= whole.value() * count and highest.value() <= whole.value()
  } by {
    prove every share in all { parts(share, whole.value()) <= whole.value() }
    sum_bounds(all, share => parts(share, whole.value()), 0, whole.value())
  }

  proof zeros_add_nothing(all, whole.value())
  proof differences_from_mean(all, whole.value(), count, sum.value())
  Figures {
    sum,
    found: found.size,
    mean: percent(sum, whole.mul_int(count)),
    standard_error: if count == 1 { none } else { standard_error(sum, squares, count, whole) },
    lowest: percent(lowest, whole),
    highest: percent(highest, whole),
  }
}

proof fn zeros_add_nothing(shares: [Share], whole: Int) {
  spec found = shares.filter(share => share.hits > 0)
  claim sum_of(found, whole) == sum_of(shares, whole)
  claim found.sum(share => squared(parts(share, whole)))
    == shares.sum(share => squared(parts(share, whole)))
}

proof fn differences_from_mean(shares: [Share], whole: Int, n: Int, sum: Int) {
  claim shares.sum(share => squared(n * parts(share, whole) - sum))
    == n * n * shares.sum(share => squared(parts(share, whole)))
      - 2 * n * sum * sum_of(shares, whole)
      + shares.size * sum * sum
}

fn parts_of(share: Share, whole: Integer) -> Integer {
  proved require whole.value() >= 1
  claim result.value() == parts(share, whole.value())

  floor_div(whole, Integer.from_int(share.surveyed)).mul_int(share.hits)
}

fn percent(numerator: Integer, whole: Integer) -> Percent {
  proved require whole.value() >= 1
  claim is_share(result, numerator.value(), whole.value())

  tenths = floor_div(numerator.mul_int(2000).add(whole), whole.mul_int(2))
  Percent.units(tenths.to_int() else panic("no cover is more than its hits"))
}

// For n covers, the squared differences from the mean add up to (n × squares − sum²) / n.
fn standard_error(sum: Integer, squares: Integer, count: Int, whole: Integer) -> Percent {
  proved require count > 1 and whole.value() >= 1
  claim is_root(
    result,
    count * (count * squares.value() - squared(sum.value())),
    squared(whole.value() * count) * count * (count - 1),
  )

  spread = squares.mul_int(count).sub(sum.mul(sum))
  scale = whole.mul_int(count)
  root_percent(spread.mul_int(count), scale.mul(scale).mul_int(count).mul_int(count - 1))
}

// The square root of a fraction. Its whole twentieths of a percent are enough to round it by.
fn root_percent(numerator: Integer, denominator: Integer) -> Percent {
  proved require denominator.value() >= 1
  claim is_root(result, numerator.value(), denominator.value())

  square = floor_div(numerator.mul_int(2000 * 2000), denominator)
  twentieths = floor_root(square.to_i128() else panic("no cover is more than its hits"))
  Percent.units((twentieths + 1) / 2)
}

// A huge total's square doesn't fit an Int, which is all that `isqrt` takes.
fn floor_root(square: i128) -> Int {
  require 0 <= square < 1 << 120
  claim result >= 0 and squared(result) <= square < squared(result + 1)

  var low = 0, high = 1 << 60
  while high - low > 1 {
    // The root is always in this range, which halves each time.
    invariant 0 <= low < high <= 1 << 60 and squared(low) <= square < squared(high)

    middle = (low + high) / 2
    if i128(middle) * middle <= square { low = middle } else { high = middle }
  }

  low
}

fn floor_div(dividend: Integer, divisor: Integer) -> Integer {
  proved require divisor.value() >= 1
  claim 0 <= dividend.value() - result.value() * divisor.value() < divisor.value()

  division = dividend.div_rem_floor(divisor) else panic("no divisor here is zero")
  division.quotient
}
