fn name(text: Str) -> Name { Name.read(text) else panic("that's a name") }

test "each kind of line is read" {
  expect parse(each("", " \t", "# wet, 12 °C", "  #1 empty")) == :blank
  expect parse("layers: ground, 0.5-2 m") == :layers([name("ground"), name("0.5-2 m")])
  expect parse("transect Fen #2, 09:30: 50 points") == :transect(name("Fen #2, 09:30"), 50)
  expect parse("Transect A:1 Point") == :transect(name("A"), 1)
  expect parse("7 empty") == :empty(7)
  expect parse("\t007\u{a0}SKIPPED ") == :skipped(7)
  expect parse("7 low shrub : Salix × rubens,Carex sp. 2")
    == :plants(7, name("low shrub"), [name("Salix × rubens"), name("Carex sp. 2")])
}

test "a line that isn't in the notation is refused" {
  expect parse([u8(0xff)]) fails :not_utf8
  expect parse(each("1 ground: a\u{1b}[2J", "# a\r1 empty", "# a\u{2028}1 empty")) fails :control
  expect parse(each("ground: Poa", "layers ground", "-1 empty", "é")) fails :unknown
  expect parse(each("1.5 empty", "1-3 empty", "99999999999999999999 empty")) fails :bad_number
  expect parse(each("1", "1 Poa", "1 empty skipped")) fails :bad_point
  expect parse(
    "transect {each("", "A", ": 5 points", "A: 5", "A: 5 m", "A: 0 points")}"
  ) fails :bad_transect
}

test "a slip isn't taken for a species" {
  expect parse("1 ground: {each("", "-", "Poa,", "Poa,,Carex")}") fails :missing_name
  expect parse("1 ground: Poa{each("; Carex", ", shrub: Salix", " # grazed")}") fails :punctuation
  expect parse("1 ground: {each("empty", "Skipped", "Poa, none")}") fails :reserved
  expect parse("layers: ground, empty") fails :reserved
}

test "no name can pass for the report's total" {
  total = each("(total)", " (TOTAL)", "(to\u{ad}tal)")
  expect parse("1 ground: Poa, {total}") fails :total_label
  expect parse("layers: {total}") fails :total_label
  expect parse("1 ground: total") == :plants(1, name("ground"), [name("total")])
}
