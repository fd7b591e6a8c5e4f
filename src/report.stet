// Lays out the figures for people to read.
import unicode
import ./counting
import ./cover { Percent }
import ./labels { Label }
import ./survey { Section, Survey }
import ./transect { Plant, Transect, noted_on }

pub fn render(survey: Survey) -> Text {
  // Each transect is reported once, in the tally's order, with its own heading and its own table.
  claim result == survey.sections.map(section => section_text(survey, section)).join("\n")

  survey.sections.map(section => section_text(survey, section)).join("\n")
}

fn section_text(survey: Survey, section: Section) -> Text {
  claim result == expected_heading(section) + "\n" + cover_table(survey, section.transect)

  "{heading(section)}\n{cover_table(survey, section.transect)}"
}

fn heading(section: Section) -> Text {
  claim result == expected_heading(section)

  surveyed = counting.count_surveyed(section.transect)
  empty = counting.count_points(section.transect, :empty)
  skipped = counting.count_points(section.transect, :skipped)
  "Transect {section.name}: {describe_points(surveyed, empty, skipped)}"
}

pub fn describe_points(surveyed: Int, empty: Int, skipped: Int) -> Text {
  claim result == expected_points(surveyed, empty, skipped)

  points = surveyed.with_noun("point")
  "{points} surveyed (including {empty.with_commas()} empty), {skipped.with_commas()} skipped"
}

spec fn expected_heading(section: Section) -> [u8] {
  surveyed = counting.points_surveyed(section.transect)
  empty = counting.points_that_are(section.transect, :empty)
  skipped = counting.points_that_are(section.transect, :skipped)
  "Transect " + section.name + ": " + expected_points(surveyed, empty, skipped)
}

pub spec fn expected_points(surveyed: Int, empty: Int, skipped: Int) -> [u8] {
  decimal_with_commas(surveyed)
    + (if surveyed == 1 { " point" } else { " points" })
    + " surveyed (including "
    + decimal_with_commas(empty)
    + " empty), "
    + decimal_with_commas(skipped)
    + " skipped"
}

pub const unknown_cover = "No point was surveyed, so the cover is unknown.\n"

const alignments: List<unicode.Align> = [:left, :left, :right, :right]

fn cover_table(survey: Survey, transect: Transect) -> Text {
  claim if counting.points_surveyed(transect) == 0 {
    result == "No point was surveyed, so the cover is unknown.\n"
  } else {
    result == unicode.format_table(table_rows(survey, transect), alignments)
  }

  if counting.count_surveyed(transect) == 0 { return unknown_cover }

  unicode.format_table(table_rows(survey, transect), alignments)
}

fn table_rows(survey: Survey, transect: Transect) -> List<List<Text>> {
  claim result.size >= 1 and result[0] == ["Layer", "Species", "Hits", "Cover"]
  claim result[1..] == survey.layers.keys().flat_map(layer => layer_rows(survey, transect, layer))

  var rows: List<List<Text>> = [["Layer", "Species", "Hits", "Cover"]]
  rows.append(survey.layers.keys().flat_map(layer => layer_rows(survey, transect, layer)))
  rows
}

// A row for each species in a layer, and then one for the total.
fn layer_rows(survey: Survey, transect: Transect, layer: Str) -> List<List<Text>> {
  claim cover.of_layer(transect, layer) is some(found)
    and result.size == found.species.size + 1
    and (every at, row in found.species {
      shows(result[at], survey.layers[layer], survey.species[row.species.key], row.hits, row.cover)
    })
    and shows(
      result[found.species.size],
      survey.layers[layer],
      "(total)",
      found.total_hits,
      found.total,
    )

  found = cover.of_layer(transect, layer) else panic("a point was surveyed")
  name = survey.layers[layer]
  var rows: List<List<Text>> = found.species.map(row => [
    name,
    survey.species[row.species.key],
    row.hits.with_commas(),
    "{row.cover}%",
  ])
  rows.push([name, Label.total.text, found.total_hits.with_commas(), "{found.total}%"])
  rows
}

spec fn shows(cells: [Text], layer: Str, species: Str, hits: Int, percent: Percent) -> Bool {
  cells.size == 4
    and cells[0] == layer
    and cells[1] == species
    and cells[2] == decimal_with_commas(hits)
    and cells[3] == fixed_point_text(percent.units, 1) + "%"
}

// Whatever was noted, at any point of any transect, has a row in one of the declared layers.
pub proof fn no_plant_is_left_out(survey: Survey, index: Int, number: Int, plant: Plant) {
  require 0 <= index < survey.sections.size
  require noted_on(survey.sections[index].transect, number, plant) is not none

  spec transect = survey.sections[index].transect
  claim survey.layers.has(plant.layer) and survey.species.has(plant.species)
  claim counting.points_surveyed(transect) > 0
  claim if layer_rows(survey, transect, plant.layer) returns rows {
    any cells in rows {
      cells[0] == survey.layers[plant.layer] and cells[1] == survey.species[plant.species]
    }
  }

  prove cover.points_with(transect, plant.layer, plant.species) > 0
}
