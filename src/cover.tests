// A transect whose first points have these species on the ground.
fn with_ground(length: Int, points: [Str]) -> Transect {
  var transect = Transect.new(length)
  for at, names in points {
    for species in names.words() { transect.note(at + 1, Plant { layer: "ground", species }, 1) }
  }

  transect
}

fn figures(transect: Transect, layer: Str) -> Text {
  found = of_layer(transect, layer) else return "none"
  rows = found.species.map(row => "{row.species.key} {row.cover}")
  (rows + ["total {found.total}"]).join(", ")
}

test "overlapping species total more than a hundred percent" {
  transect = with_ground(2, ["grass moss thyme", "thyme moss"])
  expect figures(transect, "ground") == "moss 100.0, thyme 100.0, grass 50.0, total 250.0"
  expect figures(transect, "canopy") == "total 0.0"
}

test "an empty point lowers the cover, and a skipped one doesn't" {
  var transect = with_ground(3, ["moss"])
  transect.mark(2, :skipped, 2)
  expect figures(transect, "ground") == "moss 100.0, total 100.0"
  transect.mark(3, :empty, 3)
  expect figures(transect, "ground") == "moss 50.0, total 50.0"
}

test "a transect that was all skipped has no cover, and a bare one has zero" {
  var transect = Transect.new(2)
  transect.mark(1, :skipped, 1)
  expect figures(transect, "ground") == "none"
  transect.mark(2, :empty, 2)
  expect figures(transect, "ground") == "total 0.0"
}

test "the total is rounded once" {
  expect figures(with_ground(3, ["a", "b", "c"]), "ground") == "a 33.3, b 33.3, c 33.3, total 100.0"
}

expect rounded_percent(2, 3) == 66.7
expect rounded_percent(1, 16) == 6.3
expect rounded_percent(1, 2001) == 0.0
