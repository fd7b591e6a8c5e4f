// Lays out the summary of the whole site.
import ./counting { Height }
import ./labels { Label }
import ./layout { Row, percent_text, spells }
import ./site
import ./statistics { Figures }
import ./survey { Section, Survey }

const titles: Row = ["Layer", "Species", "Found", "Mean", "SE", "Lowest", "Highest"]

pub fn render(survey: Survey) -> Text {
  claim result
    == heading(survey.sections)
      + "\n"
      + left_out_lines(survey.sections).join("")
      + site_table(survey)

  "{heading(survey.sections)}\n{left_out_lines(survey.sections).join("")}{site_table(survey)}"
}

fn is_surveyed(section: Section) -> Bool { counting.count_surveyed(section.transect) > 0 }

fn heading(sections: [Section]) -> Text {
  claim result == expected_heading(sections)

  transects = sections.count(is_surveyed).with_noun("transect")
  surveyed = sections.sum(section => counting.count_surveyed(section.transect))
  empty = sections.sum(section => counting.count_points(section.transect, :empty))
  skipped = sections.sum(section => counting.count_points(section.transect, :skipped))

  prove surveyed == sections.sum(section => counting.points_surveyed(section.transect))
  prove empty == sections.sum(section => counting.points_that_are(section.transect, :empty))
  prove skipped == sections.sum(section => counting.points_that_are(section.transect, :skipped))
  "Site: {transects}, {layout.describe_points(surveyed, empty, skipped)}"
}

spec fn expected_heading(sections: [Section]) -> [u8] {
  transects = sections.count(section => counting.points_surveyed(section.transect) > 0)
  "Site: "
    + decimal_with_commas(transects)
    + (if transects == 1 { " transect, " } else { " transects, " })
    + layout.expected_points(
      sections.sum(section => counting.points_surveyed(section.transect)),
      sections.sum(section => counting.points_that_are(section.transect, :empty)),
      sections.sum(section => counting.points_that_are(section.transect, :skipped)),
    )
}

fn left_out_lines(sections: [Section]) -> List<Text> {
  spec skipped = sections.filter(section => counting.points_surveyed(section.transect) == 0)
  claim result.size == skipped.size
  claim every at, line in result {
    line == "Transect " + skipped[at].name + " is left out, since no point was surveyed.\n"
  }

  prove every section in sections {
    is_surveyed(section) == (counting.points_surveyed(section.transect) > 0)
  }

  names = sections.filter_map(section => if is_surveyed(section) { none } else { section.name })
  names.map(name => "Transect {name} is left out, since no point was surveyed.\n")
}

fn site_table(survey: Survey) -> Text {
  claim if survey.sections.all(section => counting.points_surveyed(section.transect) == 0) {
    result == "No point was surveyed, so the cover is unknown.\n"
  } else {
    result
      == layout.table_text(titles, heights(survey).flat_map(height => block_rows(survey, height)))
  }

  if not survey.sections.any(is_surveyed) { return layout.unknown_cover }
  layout.table_text(titles, heights(survey).flat_map(height => block_rows(survey, height)))
}

fn heights(survey: Survey) -> List<Height> {
  claim result.size == survey.layers.size + Int(survey.layers.size >= 2)
  claim every at, layer in survey.layers.keys() { result[at] == :layer(layer) }
  claim if survey.layers.size >= 2 { result[survey.layers.size] == :any_layer }

  var all = survey.layers.keys().map(layer => Height.layer(layer))
  if survey.layers.size >= 2 { all.push(:any_layer) }
  all
}

// A row for each species at a height, and then those for the total and for any plant.
fn block_rows(survey: Survey, height: Height) -> List<Row> {
  spec title = if height is :layer(key) { survey.layers[key][..] } else { "(any layer)" }
  claim site.block(survey.sections, height) is some(found)
    and result.size == found.species.size + 2
    and (every at, row in found.species {
      shows(result[at], title, survey.species[row.species.key], row.figures)
    })
    and shows(result[found.species.size], title, "(total)", found.total)
    and shows(result[found.species.size + 1], title, "(any plant)", found.any_plant)

  block = site.block(survey.sections, height) else panic("a point was surveyed")
  name: Str = match height {
    :layer(layer) => survey.layers[layer]
    :any_layer => Label.any_layer.text
  }

  var rows = block.species.map(row => cells(name, survey.species[row.species.key], row.figures))
  rows.push(cells(name, Label.total.text, block.total))
  rows.push(cells(name, Label.any_plant.text, block.any_plant))
  rows
}

fn cells(layer: Str, species: Str, figures: Figures) -> Row {
  claim shows(result, layer, species, figures)

  [
    layer,
    species,
    figures.found.with_commas(),
    percent_text(figures.mean),
    if figures.standard_error is some(error) { percent_text(error) } else { "-" },
    percent_text(figures.lowest),
    percent_text(figures.highest),
  ]
}

spec fn shows(row: [Text], layer: Str, species: Str, figures: Figures) -> Bool {
  row.size == 7
    and row[0] == layer
    and row[1] == species
    and row[2] == decimal_with_commas(figures.found)
    and spells(row[3], figures.mean)
    and (if figures.standard_error is some(error) { spells(row[4], error) } else { row[4] == "-" })
    and spells(row[5], figures.lowest)
    and spells(row[6], figures.highest)
}
