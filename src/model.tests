// Compares the command with a slow model that's written from the spec and shares none of its code.
import server/scenarios { CommandResult, run_command }
import ./main
import ./tallies { Fieldwork, Layer, Line, Species, Style, layer_text, site_text, species_text }

type Styles = List<Style> where it.size <= 3

// The lines under the heading at `at`.
fn body(lines: [Line], at: Int) -> [Line] {
  rest = lines[at + 1..]
  rest[..rest.find_where(line => line is :heading(_, _)) else rest.size]
}

fn notes(line: Line, point: Int, layer: Layer, species: Species) -> Bool {
  line is :plants(noted_point, noted_layer, names)
    and noted_point == point
    and noted_layer.name == layer
    and names.any(typed => typed.name == species)
}

fn first_spelling(lines: [Line], species: Species) -> Text {
  for line in lines {
    if line is :plants(_, _, names)
        and names.first_where(typed => typed.name == species) is some(first) {
      return species_text(first)
    }
  }

  panic("the species was noted")
}

fn percent(hits: Int, surveyed: Int) -> Text {
  tenths = (F64(hits * 1000) / F64(surveyed)).round().to_int() else panic("it's small")
  "{tenths / 10}.{tenths % 10}%"
}

// The part of the report for the heading at `at`, with a bar between its columns.
fn expected_section(lines: [Line], at: Int) -> Text {
  :heading(site, length) = lines[at] else panic("it's a heading")
  records = body(lines, at)
  skipped = records.count(line => line is :mark(_, :skipped))
  empty = records.count(line => line is :mark(_, :empty))
  surveyed = length - skipped
  points = if surveyed == 1 { "1 point" } else { "{surveyed} points" }
  var text =
    "Transect {site_text(site)}: {points} surveyed (including {empty} empty), {skipped} skipped\n"
  if surveyed == 0 {
    return text + "No point was surveyed, so the cover is unknown.\n"
  }

  text.add("Layer|Species|Hits|Cover\n")
  some(:layers(layers)) = lines.first_where(line => line is :layers(_)) else panic("it's sound")
  for layer in layers {
    touched = Species.all.map(species => {
      var hits = 0
      for point in 1..=length {
        if records.any(line => notes(line, point, layer.name, species)) { hits += 1 }
      }

      hits
    })

    for hits in reverse 1..surveyed + 1 {
      for species in Species.all {
        if touched[Int(species)] != hits { continue }
        name = first_spelling(lines, species)
        text.add("{layer_text(layer)}|{name}|{hits}|{percent(hits, surveyed)}\n")
      }
    }

    text.add("{layer_text(layer)}|(total)|{touched.sum()}|{percent(touched.sum(), surveyed)}\n")
  }

  text
}

fn expected_report(lines: [Line]) -> Text {
  var sections = List<Text>()
  for at, line in lines {
    if line is :heading(_, _) { sections.push(expected_section(lines, at)) }
  }

  sections.join("\n")
}

// Puts a bar for the padding between columns, which the examples in main.tests check.
fn with_bars(report: Str) -> Text {
  var text: Text = report
  while text.contains("   ") { text = text.replace("   ", "  ") }
  text.replace("  ", "|")
}

fn expect_outcome(input: Str, expected: CommandResult) {
  scenarios.run(main.main, autostart: false, () => {
    outcome = run_command("", input: input)
    expect CommandResult { ..outcome, stdout: with_bars(outcome.stdout) } == expected
  })
}

test "the report matches the model" (work: Fieldwork, styles: Styles) with scenarios {
  lines = tallies.sound_tally(work)
  expect_outcome(tallies.type_out(lines, styles), CommandResult { stdout: expected_report(lines) })
}

test "repeating any entry is refused, with both lines" (work: Fieldwork, choice: u16)
    with scenarios {
  var lines = tallies.sound_tally(work)
  entries = lines.filter(line => line is :plants(_, _, _))
  if entries.is_empty() { return }
  at = lines.find(entries[Int(choice) % entries.size]) else panic("it's one of them")
  :plants(point, layer, names) = copy lines[at] else panic("it's an entry")
  again = tallies.Typed { name: names[Int(choice) % names.size].name }
  end = at + 1 + body(lines, at).size
  lines.insert(end, :plants(point, layer, [again]))

  entry = "\"{species_text(again)}\" in layer \"{layer_text(layer)}\" at point {point}"
  stderr = "tally: line {end + 1}: duplicate: {entry} was already noted on line {at + 1}\n"
  expect_outcome(tallies.type_out(lines, []), CommandResult { exit_code: 1, stderr })
}
