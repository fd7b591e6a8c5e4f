// Lays out the figures for people to read.
import unicode
import ./cover
import ./notation { total_label }
import ./survey { Section, Survey }

pub fn render(survey: Survey) -> Text {
  survey.sections.map(section => "{heading(section)}\n{cover_table(survey, section)}").join("\n")
}

fn heading(section: Section) -> Text {
  claim result == expected_heading(section)

  surveyed = cover.count_surveyed(section.transect).with_noun("point")
  empty = cover.count_points(section.transect, :empty).with_commas()
  skipped = cover.count_points(section.transect, :skipped).with_commas()
  "Transect {section.name}: {surveyed} surveyed (including {empty} empty), {skipped} skipped"
}

fn cover_table(survey: Survey, section: Section) -> Text {
  var rows: List<List<Text>> = [["Layer", "Species", "Hits", "Cover"]]
  for key, layer in survey.layers {
    found = cover.of_layer(section.transect, key)
      else return "No point was surveyed, so the cover is unknown.\n"
    for row in found.species {
      rows.push([layer, survey.species[row.species], row.hits.with_commas(), "{row.cover}%"])
    }

    rows.push([layer, total_label, found.total_hits.with_commas(), "{found.total}%"])
  }

  unicode.format_table(rows, [:left, :left, :right, :right])
}

spec fn expected_heading(section: Section) -> [u8] {
  surveyed = cover.points_surveyed(section.transect)
  empty = cover.points_that_are(section.transect, :empty)
  skipped = cover.points_that_are(section.transect, :skipped)
  "Transect "
    + section.name
    + ": "
    + decimal_with_commas(surveyed)
    + (if surveyed == 1 { " point" } else { " points" })
    + " surveyed (including "
    + decimal_with_commas(empty)
    + " empty), "
    + decimal_with_commas(skipped)
    + " skipped"
}
