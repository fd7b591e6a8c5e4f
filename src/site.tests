import ./fixtures { transect_of }

fn section_of(points: [Str]) -> Section {
  Section { name: "A", line: 1, transect: transect_of(points) }
}

fn means(sections: [Section], height: Height) -> Text {
  found = block(sections, height) else return "none"
  rows = found.species.map(row => "{row.species.key} {row.figures.mean}")
  (rows + ["total {found.total.mean}", "any {found.any_plant.mean}"]).join(", ")
}

test "a point counts once for a species, and once for any plant" {
  sections = [section_of(["ground:ivy shrub:ivy ground:moss", "shrub:ivy"])]
  expect means(sections, :layer("ground")) == "ivy 50.0, moss 50.0, total 100.0, any 50.0"
  expect means(sections, :layer("canopy")) == "total 0.0, any 0.0"
  expect means(sections, :any_layer) == "ivy 100.0, moss 50.0, total 150.0, any 100.0"
}

test "a transect that lacks a species or is empty lowers its mean, and a skipped one doesn't" {
  ivy = section_of(["ground:ivy"])
  height = each(Height.layer("ground"), Height.any_layer)
  expect means([ivy, section_of(["empty", "empty", "empty"])], height)
    == "ivy 50.0, total 50.0, any 50.0"
  expect means([ivy, section_of(["ground:moss", "skipped", "empty"])], height)
    == "ivy 50.0, moss 25.0, total 75.0, any 75.0"
  expect block([section_of(["skipped"]), ivy], height) == block([ivy], height)
  expect means([section_of(["skipped"])], height) == "none"
}

test "species go by exact mean, even where the rounded ones are the same" {
  sections = [
    section_of(List.filled_by(101, at => if at == 0 { "ground:ash" } else { "empty" })),
    section_of(List.filled_by(100, at => if at == 0 { "ground:yew ground:ivy" } else { "empty" })),
  ]
  expect means(sections, :any_layer) == "ivy 0.5, yew 0.5, ash 0.5, total 1.5, any 1.0"
}
