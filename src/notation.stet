// Reads one line of a tally. Whether it fits with the other lines is for the survey module to say.
import unicode
import ./labels { Label }
import ./names { Name }
import ./transect { PointCount }

pub type Names = List<Name> where it.size >= 1

pub type Line =
  | blank  // or a comment
  | layers(Names)
  | species(Names)
  | coded_species(codes: Names, species: Name)
  | transect(name: Name, length: PointCount)
  | plants(point: Int, layer: Name, species: Names)
  | empty(point: Int)
  | skipped(point: Int)

pub type Malformed =
  | not_utf8
  | control
  | unknown
  | bad_transect
  | bad_number
  | bad_point
  | several_species
  | missing_name
  | punctuation
  | other_list_mark
  | reserved
  | label(Label)

pub fn Malformed.message(self) -> Text {
  match self {
    :not_utf8 => "the line isn't UTF-8 text"
    :control => "the line has a control character in it"
    :unknown => "expected \"layers:\", \"species:\", \"transect\" or a point's number"
    :bad_transect => "expected \"transect NAME: N points\", where N is at least 1"
    :bad_number => "a point's number is a whole number, from 1 to the transect's last"
    :bad_point => "expected \"empty\", \"skipped\" or \"LAYER: SPECIES\" after the point's number"
    :several_species => "a line with a code lists just one species"
    :missing_name => "a name is missing, or has no letter or digit in it"
    :punctuation => "a name can't have \":\", \";\" or \"#\" in it: put commas between names, and give each layer and comment its own line"
    :other_list_mark => "a name can't have any kind of comma, colon, semicolon or \"#\" in it: put a plain \",\" between names"
    :reserved => "\"empty\", \"skipped\" and \"none\" can't be names: leave out a layer where nothing grew, or mark the whole point, as in \"3 empty\""
    :label(label) => "\"{label.text}\" can't be a name{label.why}"
  }
}

// The marks in a slip such as "Poa; Carex" or "Poa # grazed", which has its own advice.
const stray_punctuation = ":;#"

// No species or layer has any of these in it, or a slip would be counted as a species. Other
// keyboards type other marks, and "芒，白茅" is no more one species than "Poa; Carex" is. The wide
// and small forms, such as "，", are left out, since NFKC turns each into one of these.
const separators = Set.of(
  [
    ",",
    stray_punctuation,
    "\u{3001}",                                                  // Chinese and Japanese
    "\u{60c}\u{61b}",                                            // Arabic
    "\u{55d}",                                                   // Armenian
    "\u{1363}\u{1364}\u{1365}\u{1366}",                          // Ethiopic
    "\u{1802}\u{1804}\u{1808}",                                  // Mongolian
    "\u{703}\u{704}\u{705}\u{706}\u{707}\u{708}\u{709}",         // Syriac
    "\u{7f8}\u{a4fe}\u{a60d}\u{a6f4}\u{a6f5}\u{a6f6}",           // N'Ko, Lisu, Vai and Bamum
    "\u{204f}\u{2e32}\u{2e34}\u{2e35}\u{2e41}\u{2e49}\u{2e4c}",  // turned, raised and the like
  ].flat_map(marks => marks.char_list())
)

pub fn parse(bytes: [u8]) -> Line {
  typed = bytes.utf8() else fail Malformed.not_utf8

  // Comments are checked too, since an editor may show a lone CR as the start of another line.
  for c in typed.chars {
    if c != '\t' and c.is_unsafe_to_print() { fail Malformed.control }
  }

  line = names.tidy(typed)
  if line.is_empty() or line.starts_with("#") { return :blank }
  if line.cut(':') is (label, some(list)) {
    if label.trim().equals_no_case_ascii("layers") { return :layers(parse_list(list)) }
    if label.trim().equals_no_case_ascii("species") { return :species(parse_list(list)) }
    if label.cut(' ') is (keyword, some(codes)) and keyword.equals_no_case_ascii("species") {
      return parse_coded_species(codes, list)
    }
  }

  (first_word, rest) = line.cut(' ')
  if first_word.equals_no_case_ascii("transect") {
    return parse_transect(rest else "") else fail Malformed.bad_transect
  }

  if not line[0].is_digit() { fail Malformed.unknown }
  point = whole_number(first_word) else fail Malformed.bad_number
  parse_point(point, rest else "")
}

fn whole_number(digits: Str) -> Int? { Int.of(try digits.parse_digits(10)) }

// Reads the two sides of "CAVU, ling: Calluna vulgaris".
fn parse_coded_species(before_colon: Str, after_colon: Str) -> Line {
  codes = parse_list(before_colon)
  [species] = parse_list(after_colon) else fail Malformed.several_species
  :coded_species(codes, species)
}

// Reads "North ridge: 50 points".
fn parse_transect(text: Str) -> Line? {
  (name, some(size)) = text.cut_last(':') else return none
  (digits, some(unit)) = size.trim().cut(' ') else return none
  if unit.lower_ascii() is not "points" | "point" { return none }
  :transect(try Name.read(name), try PointCount.of(try whole_number(digits)))
}

// Reads what follows a point's number.
fn parse_point(point: Int, text: Str) -> Line {
  if text.equals_no_case_ascii("empty") { return :empty(point) }
  if text.equals_no_case_ascii("skipped") { return :skipped(point) }
  (layer, some(species)) = text.cut(':') else fail Malformed.bad_point
  :plants(point, parse_name(layer), parse_list(species))
}

fn parse_list(text: Str) -> Names { text.split(',').map(item => parse_name(item)) }

fn parse_name(text: Str) -> Name {
  if has_separator(text) { fail separator_advice(text) }
  name = Name.read(text) else fail Malformed.missing_name
  if is_remark(name) { fail Malformed.reserved }
  if labels.matching(name) is some(label) { fail Malformed.label(label) }
  name
}

fn has_separator(text: Str) -> Bool { unicode.nfkc(text).char_list().any(c => separators.has(c)) }

// Chooses the message for a name that's refused for a separator.
fn separator_advice(text: Str) -> Malformed {
  if stray_punctuation.bytes.any(mark => text.has(mark)) { :punctuation } else { :other_list_mark }
}

// Whether it says that no plant was seen, as "skipped (flooded)" does. "None-so-pretty" is a plant.
fn is_remark(name: Name) -> Bool {
  name.first_word() is "empty" | "skipped" or name.key == "none"
}
