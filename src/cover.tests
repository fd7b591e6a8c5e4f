import ./fixtures { transect_of }

fn figures(transect: Transect, layer: Str) -> Text {
  found = of_layer(transect, layer) else return "none"
  rows = found.species.map(row => "{row.species.key} {row.cover}")
  (rows + ["total {found.total}"]).join(", ")
}

test "overlapping species total more than a hundred percent" {
  transect = transect_of(["ground:grass ground:moss ground:thyme", "ground:thyme ground:moss"])
  expect figures(transect, "ground") == "moss 100.0, thyme 100.0, grass 50.0, total 250.0"
  expect figures(transect, "canopy") == "total 0.0"
}

test "an empty point lowers the cover, and a skipped one doesn't" {
  var transect = transect_of(["ground:moss", "skipped", "unrecorded"])
  expect figures(transect, "ground") == "moss 100.0, total 100.0"
  transect.mark(3, :empty, 3)
  expect figures(transect, "ground") == "moss 50.0, total 50.0"
}

test "a transect that was all skipped has no cover, and a bare one has zero" {
  var transect = transect_of(["skipped", "unrecorded"])
  expect figures(transect, "ground") == "none"
  transect.mark(2, :empty, 2)
  expect figures(transect, "ground") == "total 0.0"
}

test "the total is rounded once" {
  transect = transect_of(["ground:a", "ground:b", "ground:c"])
  expect figures(transect, "ground") == "a 33.3, b 33.3, c 33.3, total 100.0"
}

expect rounded_percent(2, 3) == 66.7
expect rounded_percent(1, 16) == 6.3
expect rounded_percent(1, 2001) == 0.0
