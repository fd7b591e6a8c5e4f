// Compares the command with a slow model that's written from the spec and shares none of its code.
import server/scenarios { run_command }
import ./main

type Layer = ground | shrub
type Species = ash | ivy | moss
data Entry { layer: Layer, species: Species, in_capitals: Bool }
type Visit = skipped | surveyed(Entries)
type Entries = List<Entry> where it.size <= 6
type Walk = List<Visit> where 1 <= it.size <= 20

fn is_same_plant(a: Entry, b: Entry) -> Bool { a.layer == b.layer and a.species == b.species }

fn entry_line(point: Int, entry: Entry) -> Text {
  line = "{point} {entry.layer.name}: {entry.species.name}"
  if entry.in_capitals { line.upper_ascii() } else { line }
}

// Returns the lines that record a point. An entry that repeats an earlier one is left out.
fn visit_lines(point: Int, visit: Visit) -> List<Text> {
  :surveyed(entries) = visit else return ["{point} skipped"]
  if entries.is_empty() { return ["{point} empty"] }
  var lines = List<Text>()
  for at, entry in entries {
    if not entries[..at].any(earlier => is_same_plant(earlier, entry)) {
      lines.push(entry_line(point, entry))
    }
  }

  lines
}

fn percent(hits: Int, surveyed: Int) -> Text {
  tenths = (F64(hits * 1000) / F64(surveyed)).round().to_int() else panic("it's small")
  "{tenths / 10}.{tenths % 10}%"
}

// The transect's part of the report, in lower case and with single spaces.
fn expected_lines(name: Str, walk: Walk) -> List<Text> {
  skipped = walk.count(visit => visit == :skipped)
  empty = walk.count(visit => visit is :surveyed([]))
  surveyed = walk.size - skipped
  points = if surveyed == 1 { "1 point" } else { "{surveyed} points" }
  var lines: List<Text> = [
    "transect {name}: {points} surveyed (including {empty} empty), {skipped} skipped",
  ]
  if surveyed == 0 {
    return lines + ["no point was surveyed, so the cover is unknown."]
  }

  lines.push("layer species hits cover")
  for layer in Layer.all {
    var total = 0
    for hits in reverse 1..surveyed + 1 {
      for species in Species.all {
        touched = walk.count(
          visit => visit is :surveyed(entries)
            and entries.any(entry => entry.layer == layer and entry.species == species)
        )
        if touched != hits { continue }
        lines.push("{layer.name} {species.name} {hits} {percent(hits, surveyed)}")
        total += hits
      }
    }

    lines.push("{layer.name} (total) {total} {percent(total, surveyed)}")
  }

  lines
}

fn transect_lines(name: Str, walk: Walk, is_reversed: Bool) -> List<Text> {
  var lines = List<Text>()
  for at, visit in walk { lines.append(visit_lines(at + 1, visit)) }
  if is_reversed { lines.reverse() }
  lines.insert(0, "transect {name}: {walk.size} points")
  lines
}

test "the report matches the model" (first: Walk, second: Walk, is_reversed: Bool) with scenarios {
  lines = transect_lines("b", first, is_reversed) + transect_lines("a", second, is_reversed)
  expected = expected_lines("b", first) + [""] + expected_lines("a", second)
  scenarios.run(main.main, autostart: false, () => {
    outcome = run_command("", input: "layers: ground, shrub\n" + lines.join("\n"))
    expect outcome.exit_code == 0 and outcome.stderr == ""
    expect outcome.stdout.lower_ascii().lines().map(line => line.words().list().join(" "))
      == expected
  })
}

test "repeating any entry is refused, with both lines" (walk: Walk, choice: u16) with scenarios {
  lines = transect_lines("a", walk, false)
  entries = lines[1..].filter(line => line.contains(":"))
  if entries.is_empty() { return }
  repeated = entries[Int(choice) % entries.size]
  first_line = (lines.find(repeated) else panic("it's one of them")) + 2
  scenarios.run(main.main, autostart: false, () => {
    input = "layers: ground, shrub\n{lines.join("\n")}\n{repeated.lower_ascii()}"
    outcome = run_command("", input: input)
    expect outcome.exit_code == 1 and outcome.stdout == "" and outcome.stderr.count("\n") == 1
    expect outcome.stderr.starts_with("tally: line {lines.size + 2}: duplicate: ")
    expect outcome.stderr.ends_with(" was already noted on line {first_line}\n")
  })
}
