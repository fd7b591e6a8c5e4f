// Lays out the report on each transect.
import ./counting
import ./cover { Percent }
import ./labels { Label }
import ./layout { Row, percent_text, spells }
import ./survey { Section, Survey }
import ./transect { Plant, Transect, noted_on }

const titles: Row = ["Layer", "Species", "Hits", "Cover"]

pub fn render(survey: Survey) -> Text {
  // Each transect is reported once, in the tally's order, with its own heading and its own table.
  claim result == survey.sections.map(section => section_text(survey, section)).join("\n")

  survey.sections.map(section => section_text(survey, section)).join("\n")
}

fn section_text(survey: Survey, section: Section) -> Text {
  claim result == expected_heading(section) + "\n" + cover_table(survey, section.transect)

  "{heading(section)}\n{cover_table(survey, section.transect)}"
}

fn heading(section: Section) -> Text {
  claim result == expected_heading(section)

  surveyed = counting.count_surveyed(section.transect)
  empty = counting.count_points(section.transect, :empty)
  skipped = counting.count_points(section.transect, :skipped)
  "Transect {section.name}: {layout.describe_points(surveyed, empty, skipped)}"
}

spec fn expected_heading(section: Section) -> [u8] {
  surveyed = counting.points_surveyed(section.transect)
  empty = counting.points_that_are(section.transect, :empty)
  skipped = counting.points_that_are(section.transect, :skipped)
  "Transect " + section.name + ": " + layout.expected_points(surveyed, empty, skipped)
}

fn cover_table(survey: Survey, transect: Transect) -> Text {
  claim if counting.points_surveyed(transect) == 0 {
    result == "No point was surveyed, so the cover is unknown.\n"
  } else {
    result == layout.table_text(
      ["Layer", "Species", "Hits", "Cover"],
      survey.layers.keys().flat_map(layer => layer_rows(survey, transect, layer)),
    )
  }

  if counting.count_surveyed(transect) == 0 { return layout.unknown_cover }
  rows = survey.layers.keys().flat_map(layer => layer_rows(survey, transect, layer))
  layout.table_text(titles, rows)
}

// A row for each species in a layer, and then one for the total.
fn layer_rows(survey: Survey, transect: Transect, layer: Str) -> List<Row> {
  claim cover.of_layer(transect, layer) is some(found)
    and result.size == found.species.size + 1
    and (every at, row in found.species {
      shows(result[at], survey.layers[layer], survey.species[row.species.key], row.hits, row.cover)
    })
    and shows(
      result[found.species.size],
      survey.layers[layer],
      "(total)",
      found.total_hits,
      found.total,
    )

  found = cover.of_layer(transect, layer) else panic("a point was surveyed")
  name = survey.layers[layer]
  var rows =
    found.species.map(row => cells(name, survey.species[row.species.key], row.hits, row.cover))
  rows.push(cells(name, Label.total.text, found.total_hits, found.total))
  rows
}

fn cells(layer: Str, species: Str, hits: Int, percent: Percent) -> Row {
  claim shows(result, layer, species, hits, percent)

  [layer, species, hits.with_commas(), percent_text(percent)]
}

spec fn shows(row: [Text], layer: Str, species: Str, hits: Int, percent: Percent) -> Bool {
  row.size == 4
    and row[0] == layer
    and row[1] == species
    and row[2] == decimal_with_commas(hits)
    and spells(row[3], percent)
}

// Whatever was noted, at any point of any transect, has a row in one of the declared layers.
pub proof fn no_plant_is_left_out(survey: Survey, index: Int, number: Int, plant: Plant) {
  require 0 <= index < survey.sections.size
  require noted_on(survey.sections[index].transect, number, plant) is not none

  spec transect = survey.sections[index].transect
  claim survey.layers.has(plant.layer) and survey.species.has(plant.species)
  claim counting.points_surveyed(transect) > 0
  claim if layer_rows(survey, transect, plant.layer) returns rows {
    any row in rows {
      row[0] == survey.layers[plant.layer] and row[1] == survey.species[plant.species]
    }
  }

  prove cover.points_with(transect, plant.layer, plant.species) > 0
}
