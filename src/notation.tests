fn name(text: Str) -> Name { Name.read(text) else panic("that's a name") }

test "each kind of line is read" {
  expect parse(each("", " \t", "# wet, 12 °C", "  #1 empty")) == :blank
  expect parse("layers: ground, 0.5-2 m") == :layers([name("ground"), name("0.5-2 m")])
  expect parse("Species :Poa annua,moss") == :species([name("Poa annua"), name("moss")])
  expect parse("7 species: Poa") == :plants(7, name("species"), [name("Poa")])
  expect parse("transect Fen #2, 09:30: 50 points") == :transect(name("Fen #2, 09:30"), 50)
  expect parse("Transect A:1 Point") == :transect(name("A"), 1)
  expect parse("7 empty") == :empty(7)
  expect parse("\t007\u{a0}SKIPPED ") == :skipped(7)
  expect parse("7 low shrub : Salix × rubens,Carex sp. 2")
    == :plants(7, name("low shrub"), [name("Salix × rubens"), name("Carex sp. 2")])
}

test "a line that isn't in the notation is refused" {
  expect parse([u8(0xff)]) fails :not_utf8
  expect parse(each("1 ground: a\u{1b}[2J", "# a\r1 empty", "# a\u{2028}1 empty")) fails :control
  expect parse(each("ground: Poa", "layers ground", "species Poa", "-1 empty", "é")) fails :unknown
  expect parse(each("1.5 empty", "1-3 empty", "99999999999999999999 empty")) fails :bad_number
  expect parse(each("1", "1 Poa", "1 empty skipped")) fails :bad_point
  expect parse(
    "transect {each("", "A", ": 5 points", "A: 5", "A: 5 m", "A: 0 points")}"
  ) fails :bad_transect
}

test "a species may have one code or several" {
  expect parse("species FEOV: Festuca ovina")
    == :coded_species([name("FEOV")], name("Festuca ovina"))
  expect parse(" SPECIES\tA 1 ,ling :Poa")
    == :coded_species([name("A 1"), name("ling")], name("Poa"))
  expect parse("species species: layers") == :coded_species([name("species")], name("layers"))
  expect parse("7 species A: Poa") == :plants(7, name("species A"), [name("Poa")])
  expect parse("species {each("A", "A, B")}: Poa, Carex") fails :several_species
  expect parse(each("speciesA: Poa", "species, A: Poa", "layers A: ground")) fails :unknown
}

fn refusal_of(line: Str) -> Malformed? {
  _ = parse(line) catch malformed { return malformed }
  none
}

test "a code is refused for the same reasons as a species' name" {
  typed = each(
    "-",
    "A,",
    ",A",
    "A; B",
    "A # B",
    "芒，白茅",
    "Empty",
    "skipped 2",
    "none",
    "(total)",
    "(any plant)",
    "(any layer)",
  )
  expect refusal_of("species: {typed}") is not none
  expect refusal_of("species {typed}: Poa") == refusal_of("species: {typed}")
  expect refusal_of("species POA, {typed}: Poa") == refusal_of("species: {typed}")
}

test "a slip isn't taken for a species" {
  label = each("1 ground", "species", "species POA")
  expect parse("{label}: {each("", "-", "Poa,", "Poa,,Carex")}") fails :missing_name
  expect parse("{label}: Poa{each("; Carex", ", shrub: Salix", " # grazed")}") fails :punctuation
  expect parse("{label}: {each("empty", "Skipped", "Poa, none", "none\u{2800}")}") fails :reserved
  expect parse("layers: ground, empty") fails :reserved
}

fn is_reserved(line: Str) -> Bool {
  _ = parse(line) catch :reserved { return true }
  false
}

test "a species or a layer is refused just when its first word is a point's mark" {
  (word, is_mark) = each(
    ("skipped", true),
    ("Empty", true),
    ("SKİPPED", true),
    ("emp\u{ad}ty", true),
    ("ｓｋｉｐｐｅｄ", true),
    ("none", false),
    ("Emptyleaf", false),
    ("unskipped", false),
    ("skip", false),
    ("emptý", false),
    ("empty\u{331}", false),
    ("Poa empty", false),
    ("мох (skipped)", false),
  )
  for opening in ["", "(", "? ", "2 ", "“", "① "] {
    for ending in ["", ".", ")", " (flooded)", " - bare peat", "2", "¹", "\u{2800}wet"] {
      typed = "{opening}{word}{ending}"
      for line in [
        "layers: a, {typed}",
        "species: {typed}",
        "1 {typed}: Poa",
        "1 ground: Poa, {typed}",
      ] {
        expect is_reserved(line) == (is_mark or typed == "none")
      }

      expect parse("transect {typed}: 1 point") == :transect(name(typed), 1)
    }
  }
}

test "no sign, number or space beside a point's mark makes it a species" {
  for code in 0..0x20000 {
    c = Char.of(u32(code)) else continue
    is_in_word = unicode.category(c).label[0] is 'L' | 'M'
    if is_in_word or unicode.category(c) is :unassigned | :private_use { continue }
    expect parse("1 ground: {c}skipped") fails Malformed(_)
    expect parse("1 ground: empty{c}") fails Malformed(_)
  }
}

// Each punctuation mark that Unicode 14 calls a comma, colon, semicolon or number sign, below
// U+10000, and the Greek question mark, which is drawn as a semicolon.
const list_marks = ",:;#\u{37e}\u{55d}\u{60c}\u{61b}\u{703}\u{704}\u{705}\u{706}\u{707}\u{708}"
  + "\u{709}\u{7f8}\u{1363}\u{1364}\u{1365}\u{1366}\u{1802}\u{1804}\u{1808}\u{204f}\u{2e32}"
  + "\u{2e34}\u{2e35}\u{2e41}\u{2e49}\u{2e4c}\u{3001}\u{a4fe}\u{a60d}\u{a6f4}\u{a6f5}\u{a6f6}"
  + "\u{fe10}\u{fe11}\u{fe13}\u{fe14}\u{fe50}\u{fe51}\u{fe54}\u{fe55}\u{fe5f}\u{ff03}\u{ff0c}"
  + "\u{ff1a}\u{ff1b}\u{ff64}"

test "two names are read as two or refused, whichever script's mark is between them" {
  line = "{each("layers", "1 ground")}: Poa{each(list_marks.char_list())}{each("", " ")}Carex"
  (:layers(listed) | :plants(_, _, listed)) = (parse(line) catch _ { return }) else panic("a list")
  expect listed == [name("Poa"), name("Carex")]
}

test "a plain colon, semicolon or # gets its own advice, whatever other marks a name has" {
  expect parse("1 ground: 芒，白茅{each(":", ";", "#")} Poa") fails :punctuation
  expect parse(each("1 ground: 芒；白茅", "1 ground, shrub: Poa")) fails :other_list_mark
}

test "the punctuation that belongs in a name is kept" {
  species =
    each("Carex cf. flacca?", "Poa (s.l.)", "Rosa 'Peace'", "ポア・アンヌア", "苔草（未定）？")
  expect parse("1 ground: {species}") == :plants(1, name("ground"), [name(species)])
}

test "no name can pass for the report's total" {
  total = each("(total)", " (TOTAL)", "( total )", "(to\u{ad}tal)", "（ｔｏｔａｌ）")
  expect parse("1 ground: Poa, {total}") fails :label(:total)
  expect parse("{each("layers", "species")}: {total}") fails :label(:total)
  expect Malformed.label(:total).message()
    == `"(total)" can't be a name: leave out totals, since the report works them out`
  expect parse("1 ground: total") == :plants(1, name("ground"), [name("total")])
}

test "no species or layer can pass for one of the site summary's labels" {
  (word, refusal) =
    each(("plant", Malformed.label(:any_plant)), ("layer", Malformed.label(:any_layer)))
  label = each("(any {word})", "(ANY {word.upper_ascii()})", "( a\u{ad}ny  {word} )")
  for line in ["layers: a, {label}", "species: {label}", "1 {label}: Poa", "1 a: Poa, {label}"] {
    expect parse(line) fails Malformed(reason) and reason == refusal
  }

  expect refusal.message() == "\"(any {word})\" can't be a name, since the site summary uses it"
  expect parse("transect {label}: 1 point") == :transect(name(label), 1)
  expect parse("1 ground: any {word}") == :plants(1, name("ground"), [name("any {word}")])
}
