// Compares the command with a slow model that's written from the spec and shares none of its code.
import random
import server/scenarios { CommandResult, run_command }
import ./tallies {
  Checklist, Fieldwork, Layer, Line, Names, Slip, Species, Style, Typed, layer_text, species_text,
  transect_text,
}
import ./tool { with_tool }

type Styles = List<Style> where it.size <= 3
type Slips = List<Slip> where 1 <= it.size <= 4

// The lines under the heading at `at`.
fn body(lines: [Line], at: Int) -> [Line] {
  rest = lines[at + 1..]
  rest[..rest.find_where(line => line is :heading(_, _)) else rest.size]
}

fn notes(line: Line, point: Int, layer: Layer, species: Species) -> Bool {
  line is :plants(noted_point, noted_layer, names)
    and noted_point == point
    and noted_layer.name == layer
    and names.any(typed => typed.name == species)
}

// What a line puts on the list, from left to right.
fn listed_by(line: Line) -> List<Typed<Species>> {
  match line {
    :species(names) => names
    :coded(codes, species) => codes + [species]
    else => []
  }
}

// The species that an entry stands for, by the first line that lists it.
fn meaning(lines: [Line], name: Species) -> Species {
  first = lines.first_where(line => listed_by(line).any(typed => typed.name == name))
  if first is some(:coded(_, species)) { species.name } else { name }
}

// The tally as it would be typed without codes.
fn in_full(lines: [Line]) -> List<Line> {
  lines.map(line => match line {
    :coded(_, species) => Line.species([species])
    :plants(point, layer, names) => Line.plants(point, layer, names.map(typed => Typed {
      ..typed,
      name: meaning(lines, typed.name),
    }))
    else => line
  })
}

// A list comes before any entry, so its spelling is the first.
fn first_spelling(lines: [Line], species: Species) -> Text {
  for line in lines {
    if line is :species(names) | :plants(_, _, names)
        and names.first_where(typed => typed.name == species) is some(first) {
      return species_text(first)
    }
  }

  panic("the species was noted")
}

fn percent(hits: Int, surveyed: Int) -> Text {
  tenths = (F64(hits * 1000) / F64(surveyed)).round().to_int() else panic("it's small")
  "{tenths / 10}.{tenths % 10}%"
}

// The part of the report for the heading at `at`, with a bar between its columns.
fn expected_section(lines: [Line], at: Int) -> Text {
  :heading(transect, length) = lines[at] else panic("it's a heading")
  records = body(lines, at)
  skipped = records.count(line => line is :mark(_, :skipped))
  empty = records.count(line => line is :mark(_, :empty))
  surveyed = length - skipped
  points = if surveyed == 1 { "1 point" } else { "{surveyed} points" }
  title = transect_text(transect)
  var text = "Transect {title}: {points} surveyed (including {empty} empty), {skipped} skipped\n"
  if surveyed == 0 {
    return text + "No point was surveyed, so the cover is unknown.\n"
  }

  text.add("Layer|Species|Hits|Cover\n")
  some(:layers(layers)) = lines.first_where(line => line is :layers(_)) else panic("it's sound")
  for layer in layers {
    touched = Species.all.map(species => {
      var hits = 0
      for point in 1..=length {
        if records.any(line => notes(line, point, layer.name, species)) { hits += 1 }
      }

      hits
    })

    for hits in reverse 1..surveyed + 1 {
      for species in Species.all {
        if touched[Int(species)] != hits { continue }
        name = first_spelling(lines, species)
        text.add("{layer_text(layer)}|{name}|{hits}|{percent(hits, surveyed)}\n")
      }
    }

    text.add("{layer_text(layer)}|(total)|{touched.sum()}|{percent(touched.sum(), surveyed)}\n")
  }

  text
}

fn expected_report(as_typed: [Line]) -> Text {
  lines = in_full(as_typed)
  var sections = List<Text>()
  for at, line in lines {
    if line is :heading(_, _) { sections.push(expected_section(lines, at)) }
  }

  sections.join("\n")
}

// No drawn transect has over 22 points, so each cover is a whole number of these parts.
const all_parts = 232_792_560

// The cover, in parts, of the points where any of `species` was noted in any of `layers`.
fn covered(records: [Line], length: Int, layers: [Layer], species: [Species]) -> Int {
  var hits = 0
  for point in 1..=length {
    if records.any(
      line => layers.any(layer => species.any(one => notes(line, point, layer, one)))
    ) {
      hits += 1
    }
  }

  hits * all_parts / (length - records.count(line => line is :mark(_, :skipped)))
}

// Counts up in tenths of a percent, while the error has reached the halfway mark to the next.
fn expected_error(covers: [Int]) -> Text {
  n = covers.size
  if n == 1 { return "-" }

  // Each difference from the mean is multiplied by n, to keep it whole, and so is each mark.
  var squared: i128 = 0, tenths = 0
  for one in covers {
    squared += i128(n * one - covers.sum()) * (n * one - covers.sum())
  }

  loop {
    mark = i128(2 * tenths + 1) * all_parts * n
    if squared * 2000 * 2000 < mark * mark * n * (n - 1) { return percent(tenths, 1000) }
    tenths += 1
  }
}

fn expected_row(layer: Str, species: Str, covers: [Int]) -> Text {
  found = covers.count(one => one > 0)
  mean = percent(covers.sum(), all_parts * covers.size)
  ordered = covers.sorted()
  range = "{percent(ordered[0], all_parts)}|{percent(ordered[covers.size - 1], all_parts)}"
  "{layer}|{species}|{found}|{mean}|{expected_error(covers)}|{range}\n"
}

// The rows for `layers` taken as one. `walks` has each surveyed transect's heading and length.
fn expected_block(lines: [Line], walks: [(Int, Int)], title: Str, layers: [Layer]) -> Text {
  var text = "", totals = List.filled(walks.size, 0)
  var rows = Species.all.map(species => {
    (species, walks.map(((at, length)) => covered(body(lines, at), length, layers, [species])))
  })

  rows.sort_by(((_, covers)) => -covers.sum())
  for (species, covers) in rows {
    if covers.sum() > 0 {
      text.add(expected_row(title, first_spelling(lines, species), covers))
    }

    for index, one in covers { totals[index] += one }
  }

  vegetated = walks.map(((at, length)) => covered(body(lines, at), length, layers, Species.all))
  text + expected_row(title, "(total)", totals) + expected_row(title, "(any plant)", vegetated)
}

fn expected_summary(as_typed: [Line]) -> Text {
  lines = in_full(as_typed)
  var walks = List<(Int, Int)>(), left_out = "", length_in_all = 0
  for at, line in lines {
    :heading(transect, length) = line else continue
    length_in_all += length
    if body(lines, at).count(record => record is :mark(_, :skipped)) < length {
      walks.push((at, length))
    } else {
      left_out.add("Transect {transect_text(transect)} is left out, since no point was surveyed.\n")
    }
  }

  skipped = lines.count(line => line is :mark(_, :skipped))
  empty = lines.count(line => line is :mark(_, :empty))
  surveyed = length_in_all - skipped
  transects = if walks.size == 1 { "1 transect" } else { "{walks.size} transects" }
  points = if surveyed == 1 { "1 point" } else { "{surveyed} points" }
  var text =
    "Site: {transects}, {points} surveyed (including {empty} empty), {skipped} skipped\n{left_out}"
  if walks.is_empty() {
    return text + "No point was surveyed, so the cover is unknown.\n"
  }

  text.add("Layer|Species|Found|Mean|SE|Lowest|Highest\n")
  some(:layers(layers)) = lines.first_where(line => line is :layers(_)) else panic("it's sound")
  for layer in layers {
    text.add(expected_block(lines, walks, layer_text(layer), [layer.name]))
  }

  if layers.size > 1 {
    text.add(expected_block(lines, walks, "(any layer)", Layer.all))
  }

  text
}

// Something that a transect has accepted: a plant at a point, or a point's mark.
data Fact { line: Int, point: Int, status: Text, plant: (Layer, Species)? = none }

// The complaints about line `number`, which records a point. What it gets right joins the facts.
fn record_problems(
  earlier: [Line],
  line: Line,
  number: Int,
  length: Int,
  listed: [(Species, Int)],
  edit facts: List<Fact>,
) -> List<Text> {
  (:plants(point, _, _) | :mark(point, _)) = line else panic("it records a point")
  if point < 1 or point > length {
    return ["there's no point {point}: this transect's points run from 1 to {length}"]
  }

  if facts.first_where(fact => fact.point == point) is some(first)
      and (line is :mark(_, _) or first.plant is none) {
    return ["point {point} was already recorded as {first.status} on line {first.line}"]
  }

  var problems = List<Text>()
  if line is :mark(_, mark) { facts.push(Fact { line: number, point, status: mark.name }) }
  if line is :plants(_, layer, names) {
    for typed in names {
      if not listed.is_empty() and listed.all(((species, _)) => species != typed.name) {
        problems.push("\"{species_text(typed)}\" isn't one of the listed species")
      }

      plant = (layer.name, meaning(earlier, typed.name))
      if facts.first_where(fact => fact.point == point and fact.plant == plant) is some(first) {
        entry = "\"{species_text(typed)}\" in layer \"{layer_text(layer)}\" at point {point}"
        place = if first.line == number { "earlier on" } else { "on" }
        problems.push("duplicate: {entry} was already noted {place} line {first.line}")
      } else {
        facts.push(Fact { line: number, point, status: "vegetated", plant })
      }
    }
  }

  problems
}

// Why a line can't be read, or can't come after the earlier ones.
fn disorder(earlier: [Line], line: Line) -> Text? {
  layers_at = earlier.find_where(each_line => each_line is :layers(_))
  has_started = earlier.any(each_line => each_line is :heading(_, _))
  match line {
    :aside(_) => none
    :garbled(garble) => garble.message
    :layers(_) => "the layers were already declared on line {try layers_at + 1}"
    _ if layers_at is none => `declare the layers first, as in "layers: ground, shrub, canopy"`
    :species(_) | :coded(_, _) if has_started => "list the species before the first transect"
    :species(_) | :coded(_, _) | :heading(_, _) => none
    _ if has_started => none
    else => `start a transect before its points, as in "transect North: 50 points"`
  }
}

fn line_mistakes(lines: [Line]) -> List<Text> {
  var mistakes = List<Text>(), is_lost = false
  var declared = List<Layer>(), listed = List<(Species, Int)>(), length = 0, facts = List<Fact>()
  for at, line in lines {
    if is_lost and line is not :garbled(_) { continue }
    var problems = List<Text>()
    if disorder(lines[..at], line) is some(problem) {
      problems.push(problem)
      is_lost = true
    } else {
      match line {
        :aside(_) | :garbled(_) => {}
        :layers(layers) => for layer in layers {
          if declared.has(layer.name) {
            problems.push("the layer \"{layer_text(layer)}\" is declared twice")
          }

          declared.push(layer.name)
        }
        :species(_) | :coded(_, _) => for typed in listed_by(line) {
          if listed.first_where(((species, _)) => species == typed.name) is some((_, first)) {
            problems.push("\"{species_text(typed)}\" was already listed on line {first}")
          }

          listed.push((typed.name, at + 1))
        }
        :heading(transect, points) => {
          same = lines[..at].find_where(
            earlier => earlier is :heading(other, _) and other.name == transect.name
          )
          if same is some(first) {
            problems.push(
              "transect \"{transect_text(transect)}\" was already started on line {first + 1}"
            )
          }

          length = points
          facts.clear()
        }
        :plants(_, layer, _) if not declared.has(layer.name) =>
          problems.push("\"{layer_text(layer)}\" isn't one of the declared layers")
        :plants(_, _, _) | :mark(_, _) =>
          problems = record_problems(lines[..at], line, at + 1, length, listed, edit facts)
      }
    }

    for problem in problems { mistakes.push("line {at + 1}: {problem}") }
  }

  mistakes
}

// A complaint for each transect that leaves out any of its points.
fn gap_mistakes(lines: [Line]) -> List<Text> {
  var mistakes = List<Text>()
  for at, line in lines {
    :heading(_, length) = line else continue
    var missing = List.filled_by(length, index => index + 1)
    for record in body(lines, at) {
      if record is :plants(point, _, _) | :mark(point, _) {
        missing.retain(other => other != point)
      }
    }

    first = missing.first() else continue
    more: Text = match missing.size {
      1 => ""
      2 => " and 1 other"
      else => " and {missing.size - 1} others"
    }

    advice = `give each point its species, "empty" or "skipped"`
    mistakes.push("line {at + 1}: this transect has no entry for point {first}{more}: {advice}")
  }

  mistakes
}

fn expected_outcome(lines: [Line]) -> CommandResult {
  var mistakes = line_mistakes(lines)
  if mistakes.is_empty() { mistakes = gap_mistakes(lines) }
  if mistakes.is_empty() and not lines.any(line => line is :heading(_, _)) {
    mistakes = ["the input has no transects"]
  }

  if mistakes.is_empty() { return CommandResult { stdout: expected_report(lines) } }
  CommandResult { exit_code: 1, stderr: mistakes.map(mistake => "tally: {mistake}\n").join("") }
}

// Puts a bar for the padding between columns, which the examples in report.tests check.
fn with_bars(report: Str) -> Text {
  var text: Text = report
  while text.contains("   ") { text = text.replace("   ", "  ") }
  text.replace("  ", "|")
}

fn expect_outcome(input: Str, expected: CommandResult, arguments: Str = "") {
  with_tool(() => {
    outcome = run_command(arguments, input: input)
    expect CommandResult { ..outcome, stdout: with_bars(outcome.stdout) } == expected
  })
}

test "the report matches the model" (work: Fieldwork, styles: Styles) with scenarios {
  lines = tallies.sound_tally(work)
  expect_outcome(tallies.type_out(lines, styles), CommandResult { stdout: expected_report(lines) })
}

test "the summary matches the model" (work: Fieldwork, styles: Styles) with scenarios {
  lines = tallies.sound_tally(work)
  expected = CommandResult { stdout: expected_summary(lines) }
  expect_outcome(tallies.type_out(lines, styles), expected, "--site")
}

// The summary without its heading or the transects that are left out.
fn summary_table(lines: [Line], ending: Str = "") -> List<Text> {
  outcome = run_command("--site", input: tallies.type_out(lines, []) + ending)
  expect outcome.exit_code == 0
  outcome.stdout.lines()[1..]
    .filter_map(line => if line.starts_with("Transect ") { none } else { copy line })
}

test "a skipped transect changes no row, and nor does walking one twice over" (work: Fieldwork)
    with scenarios {
  lines = tallies.sound_tally(work)
  at = lines.find_where(line => line is :heading(_, _)) else panic("it's sound")
  :heading(transect, length) = lines[at] else panic("it's a heading")
  var doubled = copy lines
  doubled[at] = :heading(transect, 2 * length)
  for record in body(lines, at) {
    if record is :plants(point, _, _) | :mark(point, _) {
      doubled.insert(at + 1 + body(doubled, at).size, tallies.renumbered(record, point + length))
    }
  }

  with_tool(() => {
    rows = summary_table(lines)
    expect summary_table(lines, "transect Bog: 1 point\n1 skipped\n") == rows
    expect summary_table(doubled) == rows
  })
}

// Gives each species its plain spelling, wherever the report has it.
fn with_plain_names(report: Str) -> Text {
  var text = with_bars(report)
  for name in Species.all {
    for spelling in tallies.Spelling.all {
      text = text.replace("|{species_text(Typed { name, spelling })}|", "|{name.title}|")
    }
  }

  text
}

// This compares two runs of the command, so it shares no mistake with the model.
test "adding a list changes no figure, and moves no row" (work: Fieldwork, extra: Names)
    with scenarios {
  var lines = tallies.sound_tally(Fieldwork { ..work, list: none }), rng = random.new(work.seed)
  arguments = each("", "--site")
  with_tool(() => {
    unlisted = run_command(arguments, input: tallies.type_out(lines, []))
    tallies.add_list(edit lines, extra, [], edit rng)
    listed = run_command(arguments, input: tallies.type_out(lines, []))
    expect unlisted.exit_code == 0 and listed.exit_code == 0
    expect with_plain_names(listed.stdout) == with_plain_names(unlisted.stdout)
  })
}

test "typing codes gives the same answer as typing every name in full" (
  work: Fieldwork,
  list: Checklist,
) with scenarios {
  lines = tallies.sound_tally(Fieldwork { ..work, list })
  arguments = each("", "--site")
  with_tool(() => {
    coded = run_command(arguments, input: tallies.type_out(lines, []))
    expect coded.exit_code == 0
    expect coded == run_command(arguments, input: tallies.type_out(in_full(lines), []))
  })
}

test "repeating any entry is refused, with both lines" (work: Fieldwork, choice: u16)
    with scenarios {
  var lines = tallies.sound_tally(work)
  entries = lines.filter(line => line is :plants(_, _, _))
  if entries.is_empty() { return }
  at = lines.find(entries[Int(choice) % entries.size]) else panic("it's one of them")
  :plants(point, layer, names) = copy lines[at] else panic("it's an entry")
  species = meaning(lines, names[Int(choice) % names.size].name)
  again = Typed { name: each(Species.all.filter(name => meaning(lines, name) == species)) }
  end = at + 1 + body(lines, at).size
  lines.insert(end, :plants(point, layer, [again]))

  entry = "\"{species_text(again)}\" in layer \"{layer_text(layer)}\" at point {point}"
  stderr = "tally: line {end + 1}: duplicate: {entry} was already noted on line {at + 1}\n"
  expect_outcome(tallies.type_out(lines, []), CommandResult { exit_code: 1, stderr })
}

test "slips anywhere get the model's messages" (work: Fieldwork, slips: Slips, styles: Styles)
    with scenarios {
  var lines = tallies.sound_tally(work), rng = random.new(u64(work.seed) + 256)
  for slip in slips { tallies.make_slip(edit lines, slip, edit rng) }
  var expected = expected_outcome(lines)
  expect_outcome(tallies.type_out(lines, styles), expected)
  if expected.exit_code == 0 { expected.stdout = expected_summary(lines) }
  expect_outcome(tallies.type_out(lines, styles), expected, "--site")
}

// Few points and names, so that these lines clash in every way that they can.
fn small_world() -> List<Line> {
  ground = Typed { name: Layer.ground }
  ash = Typed { name: Species.ash }
  moss = Typed { name: Species.moss }
  [
    :layers([ground]),
    :species([ash]),
    :garbled(:misspelled_heading),
    :heading(Typed { name: :ridge, spelling: :capitals }, 1),
    :heading(Typed { name: :fen }, 1),
    :mark(0, :empty),
    :mark(1, :empty),
    :mark(1, :skipped),
    :mark(2, :skipped),
    :plants(1, ground, [ash]),
    :plants(1, ground, [moss, ash, moss]),
    :plants(1, Typed { name: :shrub }, [ash]),
    :plants(1, Typed { name: :canopy }, [ash]),
    :plants(2, ground, [ash, moss]),
    :plants(3, ground, [ash, moss]),
  ]
}

test "every three lines under a heading get the model's outcome" with scenarios {
  world = small_world()
  start: List<Line> = [
    :layers([Typed { name: :ground }, Typed { name: :shrub }]),
    each(
      Line.aside(:blank),
      Line.species([Typed { name: :ash }]),
      Line.coded([Typed { name: :moss }], Typed { name: :ash }),
    ),
    :heading(Typed { name: :ridge }, 2),
  ]
  lines = start + [each(world), each(world), each(world)]
  expect_outcome(tallies.type_out(lines, []), expected_outcome(lines))
}

test "every three lines above a heading get the model's outcome" with scenarios {
  ground = Typed { name: Layer.ground }
  ash = Typed { name: Species.ash }
  moss = Typed { name: Species.moss }
  code = Typed { name: Species.a1 }
  world: List<Line> = [
    :aside(:comment),
    :layers([ground]),
    :species([Typed { name: :ash, spelling: :capitals }]),
    :species([moss, ash]),
    :species([moss, moss]),
    :species([moss]),
    :coded([ash], moss),
    :coded([moss], ash),
    :coded([code, code], ash),
    :coded([code, moss], moss),
  ]
  entries: Names = each([ash], [code, ash, moss])
  end: List<Line> = [:heading(Typed { name: :ridge }, 1), :plants(1, ground, entries)]
  lines = [each(world), each(world), each(world)] + end
  expect_outcome(tallies.type_out(lines, []), expected_outcome(lines))
}
