// The mean, spread and range of one cover from each transect, worked exactly and rounded once.
//
// Covers of transects with different lengths can only be added over a common denominator, which is
// called `whole` here. Sixteen short transects can make it too large for an Int.
import big { Integer }
import ./cover { Percent, is_rounded_percent }
import ./transect { PointCount }

// A total may have more hits than there are points.
pub data ExactCover { hits: Int, surveyed: PointCount } where hits >= 0

pub data Figures {
  sum: Integer,  // of the exact covers, where `whole` is 100%
  found: Int,
  mean: Percent,
  standard_error: Percent?,
  lowest: Percent,
  highest: Percent,
}

// Whether these are the figures of the covers, which are one for each transect.
pub spec fn describes(figures: Figures, covers: [ExactCover], whole: Int) -> Bool {
  are_exact(covers, whole)
    and figures.sum.value() == sum_of(covers, whole)
    and figures.found == covers.count(cover => cover.hits > 0)
    and is_rounded_percent(figures.mean, sum_of(covers, whole), whole * covers.size)
    and is_standard_error(figures.standard_error, covers, whole)
    and is_lowest(figures.lowest, covers, whole)
    and is_highest(figures.highest, covers, whole)
}

pub spec fn is_within_hundred(figures: Figures) -> Bool {
  figures.mean <= 100 and figures.lowest <= 100 and figures.highest <= 100
}

// The cover's numerator, over `whole`.
pub spec fn parts(cover: ExactCover, whole: Int) -> Int { whole / cover.surveyed * cover.hits }

// Whether `parts` loses nothing to rounding.
pub spec fn are_exact(covers: [ExactCover], whole: Int) -> Bool {
  whole >= 1 and every cover in covers { whole % cover.surveyed == 0 }
}

pub spec fn sum_of(covers: [ExactCover], whole: Int) -> Int {
  covers.sum(cover => parts(cover, whole))
}

spec fn squared(number: Int) -> Int { number * number }

// To keep them whole numbers, the differences from the mean are taken over `whole` times n.
spec fn is_standard_error(error: Percent?, covers: [ExactCover], whole: Int) -> Bool {
  n = covers.size
  percent = error else return n == 1
  sum = sum_of(covers, whole)
  differences = covers.sum(cover => squared(n * parts(cover, whole) - sum))
  n > 1 and is_root(percent, differences, squared(whole * n) * n * (n - 1))
}

// Whether `percent` is the fraction's square root, to the nearest tenth, with a tie going up.
spec fn is_root(percent: Percent, numerator: Int, denominator: Int) -> Bool {
  percent.units >= 0
    and squared(max(2 * percent.units - 1, 0)) * denominator
      <= 2000 * 2000 * numerator
      < squared(2 * percent.units + 1) * denominator
}

spec fn is_lowest(percent: Percent, covers: [ExactCover], whole: Int) -> Bool {
  any least in covers {
    is_rounded_percent(percent, parts(least, whole), whole)
      and every cover in covers { parts(least, whole) <= parts(cover, whole) }
  }
}

spec fn is_highest(percent: Percent, covers: [ExactCover], whole: Int) -> Bool {
  any greatest in covers {
    is_rounded_percent(percent, parts(greatest, whole), whole)
      and every cover in covers { parts(cover, whole) <= parts(greatest, whole) }
  }
}

// The least number that each of the sizes divides.
pub fn common_whole(sizes: [PointCount]) -> Integer {
  claim result.value() >= 1 and every size in sizes { result.value() % size == 0 }

  var whole = Integer.from_int(1)
  for at, size in sizes {
    invariant whole.value() >= 1 and every done in sizes[..at] { whole.value() % done == 0 }

    division = whole.div_rem_floor(Integer.from_int(size)) else panic("a size is at least 1")
    remainder = division.remainder.to_int() else panic("it's below the size")
    whole = whole.mul_int(size / size.gcd(remainder))
  }

  whole
}

// Sums up one cover from each transect.
pub fn figures_of(covers: [ExactCover], whole: Integer) -> Figures {
  proved require covers.size >= 1 and are_exact(covers, whole.value())
  claim describes(result, covers, whole.value())
  claim if covers.all(cover => cover.hits <= cover.surveyed) { is_within_hundred(result) }

  figures_of_sparse(covers.filter(cover => cover.hits > 0), covers.size, whole, proof_only(covers))
}

// The same for `count` transects, where `found` has just the covers above zero. So a rare species
// takes little time however many transects there are. Only the proof sees `all` of them.
pub fn figures_of_sparse(
  found: [ExactCover],
  count: Int,
  whole: Integer,
  all: ProofOnly<List<ExactCover>>,
) -> Figures {
  proved require count == all.size and count >= 1 and are_exact(all, whole.value())
  proved require found == all.filter(cover => cover.hits > 0)
  claim describes(result, all, whole.value())
  claim if all.all(cover => cover.hits <= cover.surveyed) { is_within_hundred(result) }

  zero = Integer.from_int(0)
  var sum = zero, squares = zero, lowest = zero, highest = zero
  for at, cover in found {
    invariant sum.value() == sum_of(found[..at], whole.value())
    invariant squares.value() == found[..at].sum(done => squared(parts(done, whole.value())))
    invariant every done in found[..at] {
      lowest.value() <= parts(done, whole.value()) <= highest.value()
    }

    invariant if at == 0 {
      highest.value() == 0
    } else {
      found[..at].any(done => parts(done, whole.value()) == lowest.value())
        and found[..at].any(done => parts(done, whole.value()) == highest.value())
    }

    exact = parts_of(cover, whole)
    sum = sum.add(exact)
    squares = squares.add(exact.mul(exact))
    if at == 0 or exact.compare(lowest) < 0 { lowest = exact }
    if exact.compare(highest) > 0 { highest = exact }
  }

  if found.size < count { lowest = zero }

  // The covers that the loop didn't see are zeros, so the range is that of them all.
  prove every cover in all {
    if cover.hits == 0 { parts(cover, whole.value()) == 0 } else { found.has(cover) }
  }

  prove every cover in found { all.has(cover) and parts(cover, whole.value()) >= 0 }
  prove if found.size < count {
    all.any(cover => cover.hits == 0)
  } else {
    all.all(cover => cover.hits > 0)
  }

  prove every cover in all {
    lowest.value() <= parts(cover, whole.value()) <= highest.value()
  }

  prove all.any(cover => parts(cover, whole.value()) == lowest.value())
  prove all.any(cover => parts(cover, whole.value()) == highest.value())

  // If no cover is over 100%, then nor is their mean.
  prove if all.all(cover => cover.hits <= cover.surveyed) {
    sum_of(all, whole.value()) <= whole.value() * count and highest.value() <= whole.value()
  } by {
    prove every cover in all { parts(cover, whole.value()) <= whole.value() }
    sum_bounds(all, cover => parts(cover, whole.value()), 0, whole.value())
  }

  proof zeros_add_nothing(all, whole.value())
  proof differences_from_mean(all, whole.value(), count, sum.value())
  Figures {
    sum,
    found: found.size,
    mean: rounded_percent(sum, whole.mul_int(count)),
    standard_error: if count == 1 { none } else { standard_error(sum, squares, count, whole) },
    lowest: rounded_percent(lowest, whole),
    highest: rounded_percent(highest, whole),
  }
}

proof fn zeros_add_nothing(covers: [ExactCover], whole: Int) {
  spec found = covers.filter(cover => cover.hits > 0)
  claim sum_of(found, whole) == sum_of(covers, whole)
  claim found.sum(cover => squared(parts(cover, whole)))
    == covers.sum(cover => squared(parts(cover, whole)))
}

proof fn differences_from_mean(covers: [ExactCover], whole: Int, n: Int, sum: Int) {
  claim covers.sum(cover => squared(n * parts(cover, whole) - sum))
    == n * n * covers.sum(cover => squared(parts(cover, whole)))
      - 2 * n * sum * sum_of(covers, whole)
      + covers.size * sum * sum
}

fn parts_of(cover: ExactCover, whole: Integer) -> Integer {
  proved require whole.value() >= 1
  claim result.value() == parts(cover, whole.value())

  floor_div(whole, Integer.from_int(cover.surveyed)).mul_int(cover.hits)
}

fn rounded_percent(numerator: Integer, whole: Integer) -> Percent {
  proved require whole.value() >= 1
  claim is_rounded_percent(result, numerator.value(), whole.value())

  tenths = floor_div(numerator.mul_int(2000).add(whole), whole.mul_int(2))
  Percent.units(tenths.to_int() else panic("no cover is more than its hits"))
}

// For n covers, the squared differences from the mean add up to (n × squares − sum²) / n.
fn standard_error(sum: Integer, squares: Integer, count: Int, whole: Integer) -> Percent {
  proved require count > 1 and whole.value() >= 1
  claim is_root(
    result,
    count * (count * squares.value() - squared(sum.value())),
    squared(whole.value() * count) * count * (count - 1),
  )

  spread = squares.mul_int(count).sub(sum.mul(sum))
  scale = whole.mul_int(count)
  root_percent(spread.mul_int(count), scale.mul(scale).mul_int(count).mul_int(count - 1))
}

// The square root of a fraction. Its whole twentieths of a percent are enough to round it by.
fn root_percent(numerator: Integer, denominator: Integer) -> Percent {
  proved require denominator.value() >= 1
  claim is_root(result, numerator.value(), denominator.value())

  square = floor_div(numerator.mul_int(2000 * 2000), denominator)
  twentieths = floor_root(square.to_i128() else panic("no cover is more than its hits"))
  Percent.units((twentieths + 1) / 2)
}

// A huge total's square doesn't fit an Int, which is all that `isqrt` takes.
fn floor_root(square: i128) -> Int {
  require 0 <= square < 1 << 120
  claim result >= 0 and squared(result) <= square < squared(result + 1)

  var low = 0, high = 1 << 60
  while high - low > 1 {
    // The root is always in this range, which halves each time.
    invariant 0 <= low < high <= 1 << 60 and squared(low) <= square < squared(high)

    middle = (low + high) / 2
    if i128(middle) * middle <= square { low = middle } else { high = middle }
  }

  low
}

fn floor_div(dividend: Integer, divisor: Integer) -> Integer {
  proved require divisor.value() >= 1
  claim 0 <= dividend.value() - result.value() * divisor.value() < divisor.value()

  division = dividend.div_rem_floor(divisor) else panic("no divisor here is zero")
  division.quotient
}
