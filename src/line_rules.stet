// What one line has to do to a draft. These are the terms of the claims on `Draft.add_line`.
part of survey

spec fn reads_line(before: Draft, after: Draft, bytes: [u8]) -> Bool {
  (if notation.parse(bytes) fails malformed {
    after.mistakes
      == before.mistakes + [Mistake { line: after.line, problem: :malformed(malformed) }]
  })
    and if notation.parse(bytes) returns line {
      if before.has_lost_place {
        after.mistakes == before.mistakes and after.has_lost_place
      } else {
        is_handled(before, after, line)
      }
    }
}

// A line that fits is recorded. Any other gets a mistake, and each of a transect's refusals is
// kept.
spec fn is_handled(before: Draft, after: Draft, line: Line) -> Bool {
  (after.mistakes.size == before.mistakes.size) == fits(before, line)
    and keeps_refusals(before, after, line)
    and after.has_lost_place == (before.has_lost_place or is_misplaced(before, line))
    and (if point_of(line) is not none { keeps_entries(before.sections, after.sections) })
    and keeps_list(before, after, line)
    and keeps_codes(before, after, line)
    and if fits(before, line) {
      records_entries(before, after, line) and records_names(before, after, line)
    }
}

// No other mistake may stop the later lines from being checked.
spec fn is_misplaced(draft: Draft, line: Line) -> Bool {
  match line {
    :blank => false
    :layers(_) => draft.layers_line is not none
    :species(_) | :coded_species(_, _) => draft.layers_line is none or not draft.sections.is_empty()
    :transect(_, _) => draft.layers_line is none
    :plants(_, _, _) | :empty(_) | :skipped(_) => draft.sections.is_empty()
  }
}

// Even a line that's refused loses no entry, so a later duplicate is still found.
spec fn keeps_entries(before: [Section], after: [Section]) -> Bool {
  section = before.last() else return after.is_empty()
  only_current_changes(before, after) and every entry: Entry {
    if entered_on(section.transect, entry) is some(first) {
      entered_on(after[before.size - 1].transect, entry) == first
    }
  }
}

// Only the list's own lines add to it, so a slip is still off the list the next time it's typed.
spec fn keeps_list(before: Draft, after: Draft, line: Line) -> Bool {
  match line {
    :species(species) if not is_misplaced(before, line) =>
      adds_to_list(before.listed_on, after.listed_on, species, after.line)
    :coded_species(codes, species) if not is_misplaced(before, line) =>
      adds_to_list(before.listed_on, after.listed_on, codes + [species], after.line)
    else => identical(after.listed_on, before.listed_on)
  }
}

// Only a code's own line gives it a meaning, and only if it's new to the list.
spec fn keeps_codes(before: Draft, after: Draft, line: Line) -> Bool {
  if line is :coded_species(codes, species) and not is_misplaced(before, line) {
    adds_codes(before, after.codes, codes, species)
  } else {
    identical(after.codes, before.codes)
  }
}

// Whether a line can come next.
spec fn fits(draft: Draft, line: Line) -> Bool {
  match line {
    :blank => true
    :layers(layers) => draft.layers_line is none and layers.all_distinct(name => name.key)
    :species(species) => draft.layers_line is not none
      and draft.sections.is_empty()
      and are_new(draft.listed_on, species)
    :coded_species(codes, species) => draft.layers_line is not none
      and draft.sections.is_empty()
      and are_new(draft.listed_on, codes + [species])
    :transect(name, _) => draft.layers_line is not none and not draft.heading_lines.has(name.key)
    :empty(point) | :skipped(point) => draft.sections.last() is some(section)
      and 1 <= point <= section.transect.length
      and not section.transect.points.has(point)
    :plants(point, layer, species) => draft.sections.last() is some(section)
      and draft.layers.has(layer.key)
      and takes_plants(section.transect, point)
      and not species.any(name => is_off_list(draft, name))
      and every at in 0..species.size {
        not is_repeat(draft.codes, section.transect, point, layer, species, at)
      }
  }
}

spec fn are_new(listed_on: Map<Text, Int>, species: [Name]) -> Bool {
  species.all_distinct(name => name.key) and every name in species { not listed_on.has(name.key) }
}

spec fn is_off_list(draft: Draft, name: Name) -> Bool {
  not draft.listed_on.is_empty() and not draft.listed_on.has(name.key)
}

// The key of the species that an entry means, whether it's a code or a full name.
spec fn species_key(codes: Codes, name: Name) -> Text { codes.get(name.key) else name.key }

spec fn plant_of(codes: Codes, layer: Name, name: Name) -> Plant {
  Plant { layer: layer.key, species: species_key(codes, name) }
}

spec fn lists(codes: Codes, layer: Name, species: [Name], plant: Plant) -> Bool {
  plant.layer == layer.key and any name in species { species_key(codes, name) == plant.species }
}

// Whether `species[at]` was noted already, by an earlier line or earlier in the same list.
spec fn is_repeat(
  codes: Codes,
  transect: Transect,
  point: Int,
  layer: Name,
  species: [Name],
  at: Int,
) -> Bool {
  plant = plant_of(codes, layer, species[at])
  noted_on(transect, point, plant) is not none or lists(codes, layer, species[..at], plant)
}

spec fn duplicate(
  codes: Codes,
  transect: Transect,
  point: Int,
  layer: Name,
  name: Name,
  line: Int,
) -> Problem {
  first_line = noted_on(transect, point, plant_of(codes, layer, name)) else line
  :duplicate(point, layer.text, name.text, first_line)
}

spec fn has_mistake(draft: Draft, problem: Problem) -> Bool {
  draft.mistakes.has(Mistake { line: draft.line, problem })
}

// Whether `after` has a mistake for each thing on the line that the current transect refuses.
spec fn keeps_refusals(before: Draft, after: Draft, line: Line) -> Bool {
  section = before.sections.last() else return true
  transect = section.transect
  match line {
    :blank | :layers(_) | :species(_) | :coded_species(_, _) | :transect(_, _) => true
    :empty(point) | :skipped(point) => keeps_point_refusal(transect, after, point)
    :plants(_, layer, _) if not before.layers.has(layer.key) =>
      has_mistake(after, :unknown_layer(layer.text))
    :plants(point, _, _) if not takes_plants(transect, point) =>
      keeps_point_refusal(transect, after, point)
    :plants(point, layer, species) => every at in 0..species.size {
      refuses_entry(before, after, transect, point, layer, species, at)
    }
  }
}

// Whether `species[at]` has its mistake if it's off the list, and its mistake if it's a repeat.
spec fn refuses_entry(
  before: Draft,
  after: Draft,
  transect: Transect,
  point: Int,
  layer: Name,
  species: [Name],
  at: Int,
) -> Bool {
  name = species[at]
  (if is_off_list(before, name) { has_mistake(after, :unlisted_species(name.text)) })
    and if is_repeat(before.codes, transect, point, layer, species, at) {
      has_mistake(after, duplicate(before.codes, transect, point, layer, name, after.line))
    }
}

spec fn keeps_point_refusal(transect: Transect, after: Draft, point: Int) -> Bool {
  if transect.points.get(point) is some(earlier) {
    has_mistake(after, :refused_point(point, :already_marked(earlier.status, earlier.first_line)))
  } else {
    1 <= point <= transect.length
      or has_mistake(after, :refused_point(point, :no_such_point(transect.length)))
  }
}

// Nothing differs but one point of the latest transect, and it still takes plants.
spec fn only_point_changes(before: [Section], after: [Section], point: Int) -> Bool {
  if not only_current_changes(before, after) { return false }
  (earlier, later) = (before[before.size - 1].transect, after[before.size - 1].transect)
  takes_plants(later, point) and every other: Int {
    other == point or identical(later.points.get(other), earlier.points.get(other))
  }
}

// Whether the point has gained just these names, where a repeat keeps the first entry's line.
spec fn notes_entries(before: Draft, after: Draft, point: Int, layer: Name, names: [Name]) -> Bool {
  earlier = before.sections.last() else return false
  later = after.sections.last() else return false
  adds_spellings(before.codes, before.species, after.species, names) and every plant: Plant {
    noted_on(later.transect, point, plant)
      == (noted_on(earlier.transect, point, plant)
        else if lists(before.codes, layer, names, plant) { after.line } else { none })
  }
}

// Whether, of the first `done` names, each repeat and each that's off the list has gained a
// mistake, and there's no new mistake without one of those.
spec fn refuses_entries(
  before: Draft,
  after: Draft,
  point: Int,
  layer: Name,
  species: [Name],
  done: Int,
) -> Bool {
  section = before.sections.last() else return false
  (codes, transect) = (before.codes, section.transect)
  before.mistakes.is_prefix_of(after.mistakes)
    and (after.mistakes.size == before.mistakes.size) == (every at in 0..done {
      not is_repeat(codes, transect, point, layer, species, at)
        and not is_off_list(before, species[at])
    })
    and every at in 0..done {
      refuses_entry(before, after, transect, point, layer, species, at)
    }
}

// One thing that a line can say about a point.
spec type Entry = plant(point: Int, Plant) | empty(point: Int) | skipped(point: Int)

spec fn says(codes: Codes, line: Line, entry: Entry) -> Bool {
  match entry {
    :plant(number, plant) => line is :plants(point, layer, species)
      and point == number
      and lists(codes, layer, species, plant)
    :empty(number) => line is :empty(point) and point == number
    :skipped(number) => line is :skipped(point) and point == number
  }
}

// The line that a transect has an entry from, if it has that entry.
spec fn entered_on(transect: Transect, entry: Entry) -> Int? {
  match entry {
    :plant(number, plant) => noted_on(transect, number, plant)
    :empty(number) => marked_on(transect, number, :empty)
    :skipped(number) => marked_on(transect, number, :skipped)
  }
}

spec fn marked_on(transect: Transect, number: Int, status: Status) -> Int? {
  point = try transect.points.get(number)
  if point.status == status { point.first_line } else { none }
}

// A heading starts a transect with nothing in it. Each entry of another line goes to the latest
// transect, and no entry is lost or made up.
spec fn records_entries(before: Draft, after: Draft, line: Line) -> Bool {
  current = before.sections.size - 1
  match line {
    :blank | :layers(_) | :species(_) | :coded_species(_, _) =>
      identical(after.sections, before.sections)
    :transect(name, length) => after.sections.size == before.sections.size + 1
      and before.sections.is_prefix_of(after.sections)
      and is_headed(after.sections[current + 1], name, length, after.line)
      and after.sections[current + 1].transect.points.is_empty()
    :plants(_, _, _) | :empty(_) | :skipped(_) => only_current_changes(
      before.sections, after.sections,
    )
      and every entry: Entry {
        entered_on(after.sections[current].transect, entry)
          == if says(before.codes, line, entry) {
            after.line
          } else {
            entered_on(before.sections[current].transect, entry)
          }
      }
  }
}

spec fn is_headed(section: Section, name: Name, length: Int, line: Int) -> Bool {
  section.name == name.text and section.transect.length == length and section.line == line
}

// Nothing differs but the points of the latest transect.
spec fn only_current_changes(before: [Section], after: [Section]) -> Bool {
  current = before.size - 1
  current >= 0
    and after.size == before.size
    and (every earlier in 0..current { identical(after[earlier], before[earlier]) })
    and after[current].name == before[current].name
    and after[current].line == before[current].line
    and after[current].transect.length == before[current].transect.length
}

// Only the line's own names are added, and a species keeps its first spelling.
spec fn records_names(before: Draft, after: Draft, line: Line) -> Bool {
  (if line is :layers(layers) {
    after.layers_line == after.line and has_layers(after, layers)
  } else {
    after.layers_line == before.layers_line and identical(after.layers, before.layers)
  })
    and (match line {
      :species(species) => adds_spellings(Map(), before.species, after.species, species)
      :coded_species(_, species) => adds_spellings(Map(), before.species, after.species, [species])
      :plants(_, _, species) => adds_spellings(before.codes, before.species, after.species, species)
      else => identical(after.species, before.species)
    })
    and every key: Text {
      after.heading_lines.has(key)
        == (before.heading_lines.has(key) or (line is :transect(name, _) and name.key == key))
    }
}

spec fn has_layers(draft: Draft, layers: [Name]) -> Bool {
  draft.layers.size == layers.size and every at, layer in layers {
    draft.layers.key_at(at) == layer.key and draft.layers.value_at(at) == layer.text
  }
}

spec fn adds_spellings(
  codes: Codes,
  before: Map<Text, Text>,
  after: Map<Text, Text>,
  names: [Name],
) -> Bool {
  every key: Text {
    after.get(key)
      == (before.get(key) else names.first_where(name => species_key(codes, name) == key)?.text)
  }
}

spec fn adds_to_list(
  before: Map<Text, Int>,
  after: Map<Text, Int>,
  names: [Name],
  line: Int,
) -> Bool {
  every key: Text {
    after.get(key)
      == (before.get(key) else if names.any(name => name.key == key) { line } else { none })
  }
}

spec fn adds_codes(before: Draft, after: Codes, codes: [Name], species: Name) -> Bool {
  every key: Text {
    is_new = not before.listed_on.has(key) and codes.any(code => code.key == key)
    after.get(key) == if is_new { species.key } else { before.codes.get(key) }
  }
}
