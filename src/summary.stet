// Lays out the summary of the whole site.
import unicode
import ./cover
import ./notation { any_layer_label, any_plant_label, total_label }
import ./report
import ./site { Height }
import ./statistics { Figures }
import ./survey { Section, Survey }

const titles: List<Text> = ["Layer", "Species", "Found", "Mean", "SE", "Lowest", "Highest"]
const alignments: List<unicode.Align> = [:left, :left, :right, :right, :right, :right, :right]

pub fn render(survey: Survey) -> Text {
  "{heading(survey.sections)}\n{left_out_lines(survey.sections).join("")}{site_table(survey)}"
}

fn is_surveyed(section: Section) -> Bool { cover.count_surveyed(section.transect) > 0 }

fn heading(sections: [Section]) -> Text {
  transects = sections.count(is_surveyed).with_noun("transect")
  surveyed = sections.sum(section => cover.count_surveyed(section.transect))
  empty = sections.sum(section => cover.count_points(section.transect, :empty))
  skipped = sections.sum(section => cover.count_points(section.transect, :skipped))
  "Site: {transects}, {report.describe_points(surveyed, empty, skipped)}"
}

fn left_out_lines(sections: [Section]) -> List<Text> {
  names = sections.filter_map(section => if is_surveyed(section) { none } else { section.name })
  names.map(name => "Transect {name} is left out, since no point was surveyed.\n")
}

fn site_table(survey: Survey) -> Text {
  if not survey.sections.any(is_surveyed) { return report.unknown_cover }
  unicode.format_table(table_rows(survey), alignments)
}

fn table_rows(survey: Survey) -> List<List<Text>> {
  var rows: List<List<Text>> = [titles]
  rows.append(heights(survey).flat_map(height => block_rows(survey, height)))
  rows
}

fn heights(survey: Survey) -> List<Height> {
  var all = survey.layers.keys().map(layer => Height.layer(layer))
  if survey.layers.size >= 2 { all.push(:any_layer) }
  all
}

// A row for each species at a height, and then those for the total and for any plant.
fn block_rows(survey: Survey, height: Height) -> List<List<Text>> {
  block = site.block(survey.sections, height) else panic("a point was surveyed")
  name: Str = match height {
    :layer(layer) => survey.layers[layer]
    :any_layer => any_layer_label
  }

  var rows = block.species.map(row => cells(name, survey.species[row.species], row.figures))
  rows.push(cells(name, total_label, block.total))
  rows.push(cells(name, any_plant_label, block.any_plant))
  rows
}

fn cells(layer: Str, species: Str, figures: Figures) -> List<Text> {
  [
    layer,
    species,
    figures.found.with_commas(),
    "{figures.mean}%",
    if figures.standard_error is some(error) { "{error}%" } else { "-" },
    "{figures.lowest}%",
    "{figures.highest}%",
  ]
}
