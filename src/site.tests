import ./transect { Plant, Transect }

// A transect with these points. Each is "skipped", or has words such as "shrub:ivy", or has none.
fn walk(points: [Str]) -> Section {
  var transect = Transect.new(points.size)
  for at, point in points {
    if point == "skipped" {
      transect.mark(at + 1, :skipped, 1)
    } else if point == "" {
      transect.mark(at + 1, :empty, 1)
    } else {
      for word in point.words() {
        (layer, some(species)) = word.cut(':') else panic("it has a layer")
        transect.note(at + 1, Plant { layer, species }, 1)
      }
    }
  }

  Section { name: "A", line: 1, transect }
}

fn means(sections: [Section], height: Height) -> Text {
  found = block(sections, height) else return "none"
  rows = found.species.map(row => "{row.species.key} {row.figures.mean}")
  (rows + ["total {found.total.mean}", "any {found.any_plant.mean}"]).join(", ")
}

test "a point counts once for a species, and once for any plant" {
  sections = [walk(["ground:ivy shrub:ivy ground:moss", "shrub:ivy"])]
  expect means(sections, :layer("ground")) == "ivy 50.0, moss 50.0, total 100.0, any 50.0"
  expect means(sections, :layer("canopy")) == "total 0.0, any 0.0"
  expect means(sections, :any_layer) == "ivy 100.0, moss 50.0, total 150.0, any 100.0"
}

test "a transect that lacks a species or is empty lowers its mean, and a skipped one doesn't" {
  ivy = walk(["ground:ivy"])
  height = each(Height.layer("ground"), Height.any_layer)
  expect means([ivy, walk(["", "", ""])], height) == "ivy 50.0, total 50.0, any 50.0"
  expect means([ivy, walk(["ground:moss", "skipped", ""])], height)
    == "ivy 50.0, moss 25.0, total 75.0, any 75.0"
  expect block([walk(["skipped"]), ivy], height) == block([ivy], height)
  expect means([walk(["skipped"])], height) == "none"
}

test "species go by exact mean, even where the rounded ones are the same" {
  sections = [
    walk(List.filled_by(101, at => if at == 0 { "ground:ash" } else { "" })),
    walk(List.filled_by(100, at => if at == 0 { "ground:yew ground:ivy" } else { "" })),
  ]
  expect means(sections, :any_layer) == "ivy 0.5, yew 0.5, ash 0.5, total 1.5, any 1.0"
}
