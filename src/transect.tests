fn plant(layer: Str, species: Str) -> Plant { Plant { layer, species } }

test "a species is noted once for each layer and point" {
  var transect = Transect.new(2)
  transect.note(1, plant("ground", "ivy"), 10)
  transect.note(1, plant("ground", "moss"), 11)
  transect.note(1, plant("canopy", "ivy"), 12)
  transect.note(2, plant("ground", "ivy"), 13)
  expect transect.note(1, plant("ground", "moss"), 14) fails Duplicate { first_line: 11 }
  expect transect.note(1, plant("ground", "moss"), 15) fails Duplicate { first_line: 11 }
}

test "an empty or a skipped point takes no other entry" {
  status = each(Status.empty, Status.skipped)
  var transect = Transect.new(2)
  transect.mark(1, status, 10)
  expect transect.check_takes_plants(1) fails PointRefusal.already_marked(status, 10)
  expect transect.mark(1, :empty, 12) fails PointRefusal.already_marked(status, 10)

  transect.note(2, plant("ground", "ivy"), 13)
  expect transect.check_takes_plants(2) succeeds
  transect.note(2, plant("ground", "moss"), 14)
  expect transect.mark(2, status, 15) fails PointRefusal.already_marked(:vegetated, 13)
}

test "points off either end are refused" {
  number = each(0, 3)
  var transect = Transect.new(2)
  expect transect.mark(number, :empty, 1) fails PointRefusal.no_such_point(2)
  expect transect.check_takes_plants(number) fails PointRefusal.no_such_point(2)
}

test "a point that was left out is found, wherever it is" {
  left_out = each(1..=3)
  var transect = Transect.new(3)
  for number in reverse 1..4 {
    if number != left_out { transect.mark(number, :empty, number) }
  }

  expect transect.first_unrecorded() == left_out
  transect.mark(left_out, :skipped, 4)
  expect transect.first_unrecorded() is none
}
