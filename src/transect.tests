fn plant(layer: Str, species: Str) -> Plant { Plant { layer, species } }

test "a species is noted once for each layer and point" {
  var transect = Transect.new(2)
  transect.note(1, plant("ground", "ivy"), 10)
  transect.note(1, plant("ground", "moss"), 11)
  transect.note(1, plant("canopy", "ivy"), 12)
  transect.note(2, plant("ground", "ivy"), 13)
  expect transect.note(1, plant("ground", "moss"), 14) fails Refusal.duplicate(11)
  expect transect.note(1, plant("ground", "moss"), 15) fails Refusal.duplicate(11)
}

test "an empty or a skipped point takes no other entry" {
  status = each(Status.empty, Status.skipped)
  var transect = Transect.new(2)
  transect.mark(1, status, 10)
  expect transect.note(1, plant("ground", "ivy"), 11) fails Refusal.already_marked(status, 10)
  expect transect.mark(1, :empty, 12) fails Refusal.already_marked(status, 10)

  transect.note(2, plant("ground", "ivy"), 13)
  transect.note(2, plant("ground", "moss"), 14)
  expect transect.mark(2, status, 15) fails Refusal.already_marked(:vegetated, 13)
}

test "points off either end are refused" {
  number = each(0, 3)
  var transect = Transect.new(2)
  expect transect.mark(number, :empty, 1) fails Refusal.no_such_point
  expect transect.note(number, plant("ground", "ivy"), 2) fails Refusal.no_such_point
}

test "a point that was left out is found, wherever it is" {
  left_out = each(1..=3)
  var transect = Transect.new(3)
  for number in reverse 1..4 {
    if number != left_out { transect.mark(number, :empty, number) }
  }

  expect transect.first_unrecorded() == left_out
  transect.mark(left_out, :skipped, 4)
  expect transect.first_unrecorded() is none
}
