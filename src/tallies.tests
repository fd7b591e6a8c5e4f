// Draws tallies for the model to judge, and types them out. This shares no code with the program.
import random

// The cases are in the order of their names' words, ignoring case. An accent makes another species.
// Any of them may serve as a code instead, and one is a layer's name too.
pub table Species | title: Str {
  a1              | "A1"
  ash             | "ash"
  carex           | "Carex sp. 2"
  carex_hyphen    | "Carex-tussock"
  carex_circled   | "Carex ①"
  cats_ear        | "Cat's-ear"
  ground          | "ground"
  isoetes         | "Isoetes lacustris"
  isoetes_accent  | "Isoëtes lacustris"
  fescue          | "Păiuș"
  moss            | "мох"
  cattail         | "ガマ"
}

pub table Layer | title: Str {
  ground        | "ground"
  shrub         | `Low shrub 6"`
  canopy        | "Canopée Ⅱ a"
}

pub table TransectName | title: Str {
  ridge                | "ridge ½"
  fen                  | "Fen #2, 09:30"
  peak                 | "Névé d'Arolla"
}

// The ways to type a name that mustn't make it another name.
pub type Spelling =
  | plain
  | capitals
  | split_accents
  | invisible_marks
  | respaced
  | lookalikes
  | other_quotes
  | other_widths
  | cedillas
  | joined_numbers

pub data Typed<T> { name: T, spelling: Spelling = :plain }

pub fn spell(title: Str, spelling: Spelling) -> Text {
  match spelling {
    :plain => title
    :capitals => title.upper_ascii().replace("ë", "Ë").replace("é", "É").replace("мох", "МОХ")
    :split_accents => title.replace("ë", "e\u{308}").replace("é", "e\u{301}")
    :invisible_marks => title.replace("s", "s\u{ad}") + "\u{200b}"
    :respaced => title.replace(". ", ".").replace(", ", " ,").replace("#", "# ")
    :lookalikes => title.replace(" ", "\u{2800}")
    :other_quotes => title.replace("'", "´").replace("\"", " »")
    :other_widths => widened(title).replace("ガマ", "ｶﾞﾏ")
    :cedillas => title.replace("ș", "ş")
    :joined_numbers => title.replace(" ①", "①").replace(" Ⅱ ", "Ⅱ").replace(" ½", "½")
  }
}

// Types each ASCII letter, digit and sign in its fullwidth form.
fn widened(title: Str) -> Text {
  var wide = ""
  for c in title.chars {
    shift = if c is '!'..='~' { 0xfee0 } else { 0 }
    wide.push_char(Char.of(u32(Int(c) + shift)) else panic("it's a character"))
  }

  wide
}

pub fn species_text(typed: Typed<Species>) -> Text { spell(typed.name.title, typed.spelling) }
pub fn layer_text(typed: Typed<Layer>) -> Text { spell(typed.name.title, typed.spelling) }
pub fn transect_text(typed: Typed<TransectName>) -> Text { spell(typed.name.title, typed.spelling) }

// Lines that say nothing, though some look as if they might.
pub table Aside | text: Str {
  blank         | ""
  comment       | "# wet, 12 °C"
  old_entry     | "#1 ground: ash"
  old_heading   | "# transect ridge: 2 points"
}

// Lines that can't be read, and the message for each.
pub table Garble     | text: Str              | message: Str {
  misspelled_heading | "transcet B: 2 points" | `expected "layers:", "species:", "transect" or a point's number`
  fraction           | "1.5 empty"            | "a point's number is a whole number, from 1 to the transect's last"
  trailing_comma     | "1 ground: ash,"       | "a name is missing, or has no letter or digit in it"
  two_for_a_code     | "species A1: ash, мох" | "a line with a code lists just one species"
  lone_return        | "# a\r1 empty"         | "the line has a control character in it"
}

pub type Mark = empty | skipped
pub type Layers = List<Typed<Layer>> where 1 <= it.size <= 3
pub type Names = List<Typed<Species>> where 1 <= it.size <= 4

pub type Line =
  | aside(Aside)
  | garbled(Garble)
  | layers(Layers)
  | species(Names)
  | coded(codes: Names, species: Typed<Species>)
  | heading(transect: Typed<TransectName>, length: Int)
  | plants(point: Int, layer: Typed<Layer>, species: Names)
  | mark(point: Int, Mark)

pub type Spacing = usual | tight | loose
pub data Style { spacing: Spacing = :usual, shouts_keywords: Bool = false, has_crlf: Bool = false }

fn line_text(line: Line, style: Style) -> Text {
  text: Text = match line {
    :aside(aside) => aside.text
    :garbled(garble) => garble.text
    :layers(layers) =>
      "{keyword("layers", style)}{colon(style)}{listed(layers.map(layer_text), style)}"
    :species(species) =>
      "{keyword("species", style)}{colon(style)}{listed(species.map(species_text), style)}"
    :coded(codes, species) => "{keyword("species", style)} {listed(codes.map(species_text), style)}{colon(style)}{species_text(species)}"
    :heading(transect, length) => "{keyword("transect", style)} {transect_text(transect)}{colon(style)}{length} {keyword("points", style)}"
    :plants(point, layer, species) =>
      "{point} {layer_text(layer)}{colon(style)}{listed(species.map(species_text), style)}"
    :mark(point, mark) => "{point} {keyword(mark.name, style)}"
  }

  if style.spacing == :loose { " {text} ".replace(" ", "\t \u{a0}") } else { text }
}

fn keyword(word: Str, style: Style) -> Text {
  if style.shouts_keywords { word.upper_ascii() } else { word }
}

fn colon(style: Style) -> Str {
  match style.spacing {
    :usual => ": "
    :tight => ":"
    :loose => " : "
  }
}

fn listed(names: [Text], style: Style) -> Text {
  names.join(match style.spacing {
    :usual => ", "
    :tight => ","
    :loose => " , "
  })
}

// Types the lines out, with each of the styles in turn.
pub fn type_out(lines: [Line], styles: [Style]) -> Text {
  var text = ""
  for at, line in lines {
    style = if styles.is_empty() { Style {} } else { styles[at % styles.size] }
    text.add(line_text(line, style) + if style.has_crlf { "\r\n" } else { "\n" })
  }

  text
}

// What a botanist found. Any of these can be written down as a tally that has no mistakes.
pub data Fieldwork { layers: Layers, list: Checklist?, walks: Walks, asides: Asides, seed: u8 }
pub data Checklist { extra: Names, codings: Codings }
pub data Coding { code: Typed<Species>, species: Species }
pub data Walk { spelling: Spelling, visits: Visits }
pub type Visit = skipped | surveyed(Sightings)
pub data Sighting { layer: u8, spelling: Spelling, species: Names }
type Codings = List<Coding> where it.size <= 4
type Walks = List<Walk> where 1 <= it.size <= 3
type Visits = List<Visit> where 1 <= it.size <= 20
type Sightings = List<Sighting> where it.size <= 6
type Asides = List<Aside> where it.size <= 4

// Each transect's lines are shuffled, and the asides go anywhere.
pub fn sound_tally(work: Fieldwork) -> List<Line> {
  var rng = random.new(work.seed), layers = List<Typed<Layer>>()
  for layer in work.layers {
    if not layers.any(earlier => earlier.name == layer.name) { layers.push(layer) }
  }

  codings = if work.list is some(list) { without_clashes(list.codings) } else { [] }
  var lines: List<Line> = [:layers(layers)]
  for index, walk in work.walks {
    var records = List<Line>()
    for at, visit in walk.visits { records.append(visit_lines(at + 1, visit, layers, codings)) }
    rng.shuffle(edit records)
    lines.push(
      :heading(Typed { name: TransectName.all[index], spelling: walk.spelling }, walk.visits.size)
    )
    lines.append(records)
  }

  if work.list is some(list) { add_list(edit lines, list.extra, codings, edit rng) }
  for aside in work.asides { lines.insert(rng.below(lines.size + 1), :aside(aside)) }
  lines
}

// Leaves out each coding that would put a name on the list twice.
fn without_clashes(codings: [Coding]) -> List<Coding> {
  var kept = List<Coding>(), codes = Set<Species>(), species = Set<Species>()
  for coding in codings {
    code = coding.code.name
    if code == coding.species or species.has(code) or codes.has(code) or codes.has(coding.species) {
      continue
    }

    codes.add(code)
    species.add(coding.species)
    kept.push(coding)
  }

  kept
}

fn meant_by(codings: [Coding], name: Species) -> Species {
  codings.first_where(coding => coding.code.name == name)?.species else name
}

// Lists the `extra` species and every one that was noted, once each, on any number of lines.
pub fn add_list(edit lines: List<Line>, extra: Names, codings: [Coding], edit rng: random.Rng) {
  var names: List<Typed<Species>> = extra, seen = Set<Species>()
  for line in lines {
    if line is :plants(_, _, noted) { names.extend(noted) }
  }

  for edit typed in names { typed.name = meant_by(codings, typed.name) }
  names.retain(typed => seen.add(typed.name))
  rng.shuffle(edit names)
  var list = List<Line>(), uncoded = List<Typed<Species>>()
  for typed in names {
    codes = codings.filter(coding => coding.species == typed.name).map(coding => coding.code)
    if codes.is_empty() { uncoded.push(typed) } else { list.push(:coded(codes, typed)) }
  }

  for part in uncoded.chunks(1 + rng.below(4)) { list.push(:species(copy part)) }
  rng.shuffle(edit list)
  for line in list { lines.insert(after_layers(lines), line) }
}

fn after_layers(lines: [Line]) -> Int { (lines.find_where(line => line is :layers(_)) else -1) + 1 }

// The lines that record a point. A species that repeats an earlier one in its layer is left out.
fn visit_lines(point: Int, visit: Visit, layers: [Typed<Layer>], codings: [Coding]) -> List<Line> {
  :surveyed(sightings) = visit else return [:mark(point, :skipped)]
  if sightings.is_empty() { return [:mark(point, :empty)] }

  var lines = List<Line>(), seen = Set<(Layer, Species)>()
  for sighting in sightings {
    layer = layers[Int(sighting.layer) % layers.size].name
    var species = List<Typed<Species>>()
    for typed in sighting.species {
      if seen.add((layer, meant_by(codings, typed.name))) { species.push(typed) }
    }

    if species.is_empty() { continue }
    lines.push(:plants(point, Typed { name: layer, spelling: sighting.spelling }, species))
  }

  lines
}

// What can go wrong as a tally is typed. Most of these make a mistake, but some may be harmless.
pub type Slip =
  | repeat_line
  | leave_out_line
  | move_line
  | garble_line(Garble)
  | change_number(Number)
  | mark_again(Mark)
  | note_again(Typed<Layer>, Names)
  | add_heading(Typed<TransectName>)
  | change_layers(Layers)
  | list_more(Names)
  | list_anywhere(Names)
  | code_more(Names, Typed<Species>)
  | code_anywhere(Names, Typed<Species>)

type Number = Int where 0 <= it <= 21

// Makes the slip at a random place.
pub fn make_slip(edit lines: List<Line>, slip: Slip, edit rng: random.Rng) {
  if lines.is_empty() { return }
  at = rng.below(lines.size)
  elsewhere = rng.below(lines.size + 1)
  point = match lines[at] {
    :plants(number, _, _) | :mark(number, _) => number
    else => 1
  }

  match slip {
    :repeat_line => lines.insert(elsewhere, lines[at])
    :leave_out_line => _ = lines.remove(at)
    :move_line => {
      moved = lines.remove(at)
      lines.insert(min(elsewhere, lines.size), moved)
    }
    :garble_line(garble) => lines[at] = :garbled(garble)
    :change_number(number) => lines[at] = renumbered(lines[at], number)
    :mark_again(mark) => lines.insert(max(at, elsewhere), :mark(point, mark))
    :note_again(layer, names) => lines.insert(max(at, elsewhere), :plants(point, layer, names))
    :add_heading(transect) => lines.insert(elsewhere, :heading(transect, 1))
    :change_layers(layers) =>
      lines[lines.find_where(line => line is :layers(_)) else at] = :layers(layers)
    :list_more(names) => lines.insert(after_layers(lines), :species(names))
    :list_anywhere(names) => lines.insert(elsewhere, :species(names))
    :code_more(codes, species) => lines.insert(after_layers(lines), :coded(codes, species))
    :code_anywhere(codes, species) => lines.insert(elsewhere, :coded(codes, species))
  }
}

pub fn renumbered(line: Line, number: Int) -> Line {
  match line {
    :heading(transect, _) => :heading(transect, max(number, 1))
    :plants(_, layer, names) => :plants(number, layer, names)
    :mark(_, mark) => :mark(number, mark)
    else => line
  }
}
