// The wording and the shape of a table that the report and the summary share.
import unicode
import ./cover { Percent }

pub type Row = List<Text>

// This stands in place of a table.
pub const unknown_cover = "No point was surveyed, so the cover is unknown.\n"

pub fn describe_points(surveyed: Int, empty: Int, skipped: Int) -> Text {
  claim result == expected_points(surveyed, empty, skipped)

  points = surveyed.with_noun("point")
  "{points} surveyed (including {empty.with_commas()} empty), {skipped.with_commas()} skipped"
}

pub spec fn expected_points(surveyed: Int, empty: Int, skipped: Int) -> [u8] {
  decimal_with_commas(surveyed)
    + (if surveyed == 1 { " point" } else { " points" })
    + " surveyed (including "
    + decimal_with_commas(empty)
    + " empty), "
    + decimal_with_commas(skipped)
    + " skipped"
}

pub fn percent_text(percent: Percent) -> Text {
  claim spells(result, percent)

  "{percent}%"
}

pub spec fn spells(cell: Str, percent: Percent) -> Bool {
  cell == fixed_point_text(percent.units, 1) + "%"
}

pub fn table_text(titles: Row, take rows: List<Row>) -> Text {
  claim result == unicode.format_table(with_titles(titles, old rows), alignments(titles.size))

  unicode.format_table(with_titles(titles, rows), alignments(titles.size))
}

fn with_titles(titles: Row, take rows: List<Row>) -> List<Row> {
  claim result.size >= 1 and result[0] == titles and result[1..] == old rows

  rows.insert(0, titles)
  rows
}

// The layer and the species come first, and every other column is a figure.
fn alignments(columns: Size) -> List<unicode.Align> {
  List.filled_by(columns, at => if at < 2 { unicode.Align.left } else { unicode.Align.right })
}
