// What was found at each point of one transect, and the rules for adding to that.

pub type PointCount = Int where it >= 1

// A species in a layer. Both are given by their keys, so that each has only one spelling.
pub data Plant { layer: Text, species: Text }

pub type Status = vegetated | empty | skipped

pub data Point {
  status: Status,
  first_line: Int,                  // the line of the tally that first mentioned the point
  plants: Map<Plant, Int> = Map(),  // each with the line that noted it
}

// The points are numbered from 1 to `length`, and `points` has those recorded so far.
pub type Transect { pub readonly length: PointCount, pub readonly points: Map<Int, Point> = Map() }
  claim every number, _ in @points { 1 <= number <= @length }

  // Nothing grows at an empty or a skipped point, and something does at every other.
  claim every _, point in @points { (point.status == :vegetated) == (point.plants.size > 0) }

// Why a point can't take an entry, whatever species it names.
pub type PointRefusal = no_such_point(length: Int) | already_marked(status: Status, first_line: Int)

// A second entry for a plant at a point.
pub data Duplicate { first_line: Int }

pub fn Transect.new(length: PointCount) -> Transect {
  claim result.length == length and result.points.is_empty()

  Transect { length }
}

// Records that nothing grew at a point, or that nobody looked.
pub fn Transect.mark(edit self, number: Int, status: Status, line: Int) {
  proved require status != :vegetated
  claim succeeds == (1 <= number <= @length and not (old @points).has(number))
  claim if (old @points).get(number) is some(point) {
    fails PointRefusal.already_marked(point.status, point.first_line)
  }

  claim if not (1 <= number <= @length) {
    fails PointRefusal.no_such_point(length) and length == @length
  }

  claim if succeeds {
    @points.get(number) is some(point) and point.status == status and point.first_line == line
  }

  claim if fails { identical(self, old self) }
  claim every other: Int {
    other == number or identical(@points.get(other), (old @points).get(other))
  }

  if not (1 <= number <= @length) { fail PointRefusal.no_such_point(@length) }
  if @points.get(number) is some(point) {
    fail PointRefusal.already_marked(point.status, point.first_line)
  }

  @points[number] = Point { status, first_line: line }
}

// The line that noted a plant at a point, if any did.
pub spec fn noted_on(transect: Transect, number: Int, plant: Plant) -> Int? {
  point = try transect.points.get(number)
  point.plants.get(plant)
}

spec fn is_marked_bare(transect: Transect, number: Int) -> Bool {
  transect.points.get(number) is some(point) and point.status != :vegetated
}

pub spec fn takes_plants(transect: Transect, number: Int) -> Bool {
  1 <= number <= transect.length and not is_marked_bare(transect, number)
}

pub fn Transect.check_takes_plants(self, number: Int) {
  claim succeeds == takes_plants(self, number)
  claim if not (1 <= number <= @length) {
    fails PointRefusal.no_such_point(length) and length == @length
  }

  // A plant is refused where nothing grew or nobody looked, with the line that said so.
  claim if @points.get(number) is some(point) and point.status != :vegetated {
    fails PointRefusal.already_marked(point.status, point.first_line)
  }

  if not (1 <= number <= @length) { fail PointRefusal.no_such_point(@length) }
  if @points.get(number) is some(point) and point.status != :vegetated {
    fail PointRefusal.already_marked(point.status, point.first_line)
  }
}

// Records that a plant touched a point, which has passed `check_takes_plants`.
pub fn Transect.note(edit self, number: Int, plant: Plant, line: Int) {
  proved require takes_plants(self, number)

  // A second entry is refused with the line of the first.
  claim if noted_on(old self, number, plant) is some(first) {
    fails Duplicate { first_line: first }
  }

  // No other plant, at this point or elsewhere, gets in the way.
  claim succeeds == (noted_on(old self, number, plant) is none)

  // The entry is kept, and no other is lost or made up.
  claim if succeeds { noted_on(self, number, plant) == line }
  claim every other: Plant {
    other == plant or noted_on(self, number, other) == noted_on(old self, number, other)
  }

  claim every other: Int {
    other == number or identical(@points.get(other), (old @points).get(other))
  }

  claim if fails { identical(self, old self) }

  edit point = @points.get_or_insert(number, Point { status: :vegetated, first_line: line })
  if point.plants.get(plant) is some(first_line) { fail Duplicate { first_line } }
  point.plants[plant] = line
}

pub spec fn is_complete(transect: Transect) -> Bool {
  every number in 1..=transect.length { transect.points.has(number) }
}

// Every point is recorded just when there are as many as the transect has.
pub proof fn complete_size(transect: Transect) {
  claim is_complete(transect) == (transect.points.size == transect.length)

  pigeonhole_in_range(transect.points.keys(), number => number, 1, transect.length + 1)
  if is_complete(transect) { counts_up_to(transect, transect.length) }
}

proof fn counts_up_to(transect: Transect, last: Int) {
  require is_complete(transect), 0 <= last <= transect.length
  claim transect.points.keys().count(number => number <= last) >= last
  decreases last

  if last > 0 {
    counts_up_to(transect, last - 1)
    prove transect.points.has(last)
  }
}

// The lowest point that isn't known to be vegetated, empty or skipped.
pub fn Transect.first_unrecorded(self) -> Int? {
  claim if result is some(number) { 1 <= number <= @length and not @points.has(number) }
  claim if result is some(number) {
    every lower in 1..number { @points.has(lower) }
  }

  claim if result is none {
    every number in 1..=@length { @points.has(number) }
  }

  for number in 1..=@length {
    if not @points.has(number) { return number }
  }

  none
}
