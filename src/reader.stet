// Reads a whole tally, and proves that an accepted one's survey is just what its lines say.
part of survey

// A tally that's being read, a line at a time. Only proofs keep the lines, so they take no memory.
// They aren't in the draft, since its helpers run while it's partway through a line.
pub type Reader { draft: Draft, pub readonly lines: ProofOnly<List<Line>> }
  claim @lines.size == @draft.line
  claim if @draft.mistakes.is_empty() { is_transcript(@draft.codes, @draft.sections, @lines) }
  claim if @draft.mistakes.is_empty() {
    every line in @lines { lists_each_once(@draft.codes, line) }
  }

  claim if @draft.mistakes.is_empty() { has_list_of(@draft, @lines) }
  claim if @draft.mistakes.is_empty() { has_codes_of(@draft.codes, @lines) }
  claim if @draft.mistakes.is_empty() { keeps_to_list(@lines) }

pub fn Reader.new() -> Reader {
  claim result.lines.is_empty()

  // No mistake or name comes from anywhere but the lines.
  claim result.draft.mistakes.is_empty() and result.draft.layers_line is none
  claim result.draft.species.is_empty() and result.draft.heading_lines.is_empty()
  claim result.draft.listed_on.is_empty() and result.draft.codes.is_empty()

  Reader { draft: Draft.new(), lines: proof_only([]) }
}

pub fn Reader.add_line(edit self, bytes: [u8]) {
  claim @lines == old @lines + [read_or_blank(bytes)]
  claim (old @draft.mistakes).is_prefix_of(@draft.mistakes)
  claim reads_line(old @draft, @draft, bytes)

  spec before = @draft
  @draft.add_line(bytes)
  proof if @draft.mistakes.is_empty() {
    transcript_grows(before, @draft, @lines, read_or_blank(bytes))
    list_grows(before, @draft, @lines, read_or_blank(bytes))
    repeats_stay_out(before, @draft, @lines, read_or_blank(bytes))
  }

  @lines = proof_only(@lines + [read_or_blank(bytes)])
}

pub fn Reader.finish(take self) -> Survey {
  spec found = old @draft.mistakes
  claim if not found.is_empty() { fails Rejected.mistakes(found) }
  claim if found.is_empty() and has_gap(old @draft) {
    fails Rejected.mistakes(gaps)
      and gaps == (old @draft).sections.filter_map(section => find_gap(section))
  }

  claim succeeds == is_finished(old @draft)

  // A refusal always has something to tell the user.
  claim if fails Rejected.mistakes(told) { not told.is_empty() }

  spec lines = old @lines
  spec codes = old @draft.codes
  claim if succeeds { has_codes_of(codes, lines) }
  claim if succeeds {
    is_transcript(codes, result.sections, lines) and has_contents(result, old @draft)
  }

  // No figure ever rests on an observation that was written twice, or that another contradicts.
  claim if succeeds {
    every line in lines { lists_each_once(codes, line) }
  }

  claim if succeeds {
    every later in 0..lines.size {
      every earlier in 0..later {
        if section_of(lines, earlier) == section_of(lines, later) {
          not clash(codes, lines[earlier], lines[later])
        }
      }
    }
  }

  // With a list, no entry is off it. The report can name only its species, and spells them its way.
  claim if succeeds { keeps_to_list(lines) }
  claim if succeeds and has_list(lines) {
    every key, _ in result.species { is_listed(lines, key) }
  }

  claim if succeeds { spells_as_listed(result.species, lines) }

  // No entry could be read as either of two species, and no code gets a row of its own.
  claim if succeeds { is_unambiguous(lines) }
  claim if succeeds {
    every key, _ in result.species { not is_code(lines, key) }
  }

  @draft.finish()
}

// A line that can't be read is a mistake, so it doesn't matter what stands in for it.
spec fn read_or_blank(bytes: [u8]) -> Line {
  if notation.parse(bytes) returns line { line } else { :blank }
}

spec fn lists_each_once(codes: Codes, line: Line) -> Bool {
  if line is :plants(_, _, species) { species.all_distinct(name => species_key(codes, name)) }
}

spec fn has_list(lines: [Line]) -> Bool {
  any line in lines { line is :species(_) | :coded_species(_, _) }
}

spec fn names_species(line: Line, key: Str) -> Bool {
  match line {
    :species(species) => any name in species { name.key == key }
    :coded_species(_, species) => species.key == key
    else => false
  }
}

spec fn gives_code(line: Line, key: Str) -> Bool {
  line is :coded_species(codes, _) and any code in codes { code.key == key }
}

spec fn is_listed(lines: [Line], key: Str) -> Bool {
  any line in lines { names_species(line, key) }
}

spec fn is_code(lines: [Line], key: Str) -> Bool {
  any line in lines { gives_code(line, key) }
}

// Whether the codes are just those that the lines give, each for the species on its line.
spec fn has_codes_of(codes: Codes, lines: [Line]) -> Bool {
  (every key: Text { codes.has(key) == is_code(lines, key) }) and every line in lines {
    if line is :coded_species(given, species) {
      every code in given { codes.get(code.key) == species.key }
    }
  }
}

// No code is a species' name too, and any lines that give a code agree on its species.
spec fn is_unambiguous(lines: [Line]) -> Bool {
  every line in lines {
    if line is :coded_species(codes, species) {
      every code in codes {
        not is_listed(lines, code.key) and every other in lines {
          if gives_code(other, code.key) { names_species(other, species.key) }
        }
      }
    }
  }
}

spec fn keeps_to_list(lines: [Line]) -> Bool {
  every line in lines {
    if has_list(lines) and line is :plants(_, _, species) {
      every name in species { is_listed(lines, name.key) or is_code(lines, name.key) }
    }
  }
}

spec fn spells_as_listed(spellings: Map<Text, Text>, lines: [Line]) -> Bool {
  every line in lines {
    match line {
      :species(species) => every name in species { spellings.get(name.key) == name.text }
      :coded_species(_, name) => spellings.get(name.key) == name.text
      else => true
    }
  }
}

// Whether the draft's list is just what the lines say. Until a transect starts, or if there's a
// list, no species comes from anywhere else.
spec fn has_list_of(draft: Draft, lines: [Line]) -> Bool {
  draft.listed_on.is_empty() != has_list(lines)
    and (every key: Text {
      draft.listed_on.has(key) == (is_listed(lines, key) or is_code(lines, key))
    })
    and (every key: Text { not (is_listed(lines, key) and is_code(lines, key)) })
    and spells_as_listed(draft.species, lines)
    and if draft.sections.is_empty() or has_list(lines) {
      every key: Text { draft.species.has(key) == is_listed(lines, key) }
    }
}

spec fn point_of(line: Line) -> Int? {
  if line is :plants(point, _, _) | :empty(point) | :skipped(point) { point } else { none }
}

// Two lines about one point can only stand together if both list plants, and different ones.
spec fn clash(codes: Codes, a: Line, b: Line) -> Bool {
  if point_of(a) is none or point_of(a) != point_of(b) { return false }
  :plants(_, a_layer, a_species) = a else return true
  :plants(_, b_layer, b_species) = b else return true
  a_layer.key == b_layer.key and any name in a_species {
    any other in b_species { species_key(codes, name) == species_key(codes, other) }
  }
}

// The position of the transect that `lines[at]` belongs to, or -1 above the first heading.
spec fn section_of(lines: [Line], at: Int) -> Int {
  lines[..=at].count(line => line is :transect(_, _)) - 1
}

// Whether the sections are just what the lines say.
spec fn is_transcript(codes: Codes, sections: [Section], lines: [Line]) -> Bool {
  has_headings(sections, lines)
    and has_every_entry(codes, sections, lines)
    and has_no_other_entry(codes, sections, lines)
}

spec fn has_headings(sections: [Section], lines: [Line]) -> Bool {
  sections.size == lines.count(line => line is :transect(_, _)) and every at, line in lines {
    if line is :transect(name, length) {
      sections.get(section_of(lines, at)) is some(section)
        and is_headed(section, name, length, at + 1)
    }
  }
}

spec fn has_every_entry(codes: Codes, sections: [Section], lines: [Line]) -> Bool {
  every at, line in lines {
    every entry: Entry {
      if says(codes, line, entry) {
        sections.get(section_of(lines, at)) is some(section)
          and entered_on(section.transect, entry) == at + 1
      }
    }
  }
}

spec fn has_no_other_entry(codes: Codes, sections: [Section], lines: [Line]) -> Bool {
  every index, section in sections {
    every entry: Entry {
      if entered_on(section.transect, entry) is some(number) {
        1 <= number <= lines.size
          and says(codes, lines[number - 1], entry)
          and section_of(lines, number - 1) == index
      }
    }
  }
}

proof fn transcript_grows(before: Draft, after: Draft, lines: [Line], line: Line) {
  require is_transcript(before.codes, before.sections, lines), after.line == lines.size + 1
  require fits(before, line), records_entries(before, after, line), keeps_codes(before, after, line)
  claim is_transcript(after.codes, after.sections, lines + [line])

  spec longer = lines + [line]

  // New codes can't change what an earlier line says.
  if line is :coded_species(_, _) { no_entry_yet(before, lines) }

  // The earlier lines stay in their transects.
  prove every at in 0..lines.size { section_of(longer, at) == section_of(lines, at) }

  // The new line is in the latest.
  prove section_of(longer, lines.size) == after.sections.size - 1

  // It fits, so none of its entries takes an earlier one's place.
  prove every entry: Entry {
    if says(before.codes, line, entry) {
      entered_on(before.sections[before.sections.size - 1].transect, entry) is none
    }
  }
}

proof fn list_grows(before: Draft, after: Draft, lines: [Line], line: Line) {
  require has_list_of(before, lines), keeps_to_list(lines), fits(before, line)
  require has_every_entry(before.codes, before.sections, lines), has_codes_of(before.codes, lines)
  require keeps_list(before, after, line),
    keeps_codes(before, after, line),
    records_names(before, after, line)
  require after.sections.size >= before.sections.size
  claim has_list_of(after, lines + [line])
  claim has_codes_of(after.codes, lines + [line])
  claim keeps_to_list(lines + [line])

  prove has_list(lines + [line]) == (has_list(lines) or line is :species(_) | :coded_species(_, _))

  if line is :species(species) | :coded_species(species, _) {
    // No transect has started, so no entry has got in ahead of the list.
    no_entry_yet(before, lines)

    // The line names a species, so the list isn't empty.
    prove after.listed_on.has(species[0].key)
  }
}

// Until a transect starts, no line is about a point.
proof fn no_entry_yet(draft: Draft, lines: [Line]) {
  require has_every_entry(draft.codes, draft.sections, lines), draft.sections.is_empty()
  claim every line in lines { point_of(line) is none }

  prove every line in lines {
    if point_of(line) is not none { says(draft.codes, line, first_entry(draft.codes, line)) }
  }
}

// A line that fits has no repeat, and new codes come too early to make one on another line.
proof fn repeats_stay_out(before: Draft, after: Draft, lines: [Line], line: Line) {
  require every earlier in lines { lists_each_once(before.codes, earlier) }
  require has_every_entry(before.codes, before.sections, lines)
  require fits(before, line), keeps_codes(before, after, line)
  claim every one in lines + [line] { lists_each_once(after.codes, one) }

  if line is :coded_species(_, _) { no_entry_yet(before, lines) }
}

// A transect has each entry from just one line, and a point has just one status.
proof fn no_clash(codes: Codes, sections: [Section], lines: [Line], earlier: Int, later: Int) {
  about has_every_entry(codes, sections, lines),
    section_of(lines, earlier),
    section_of(lines, later)

  require has_every_entry(codes, sections, lines), 0 <= earlier < later < lines.size
  require section_of(lines, earlier) == section_of(lines, later)

  claim not clash(codes, lines[earlier], lines[later])

  spec a = lines[earlier]
  spec b = lines[later]
  if point_of(a) is not none and point_of(b) is not none {
    prove says(codes, a, first_entry(codes, a)) and says(codes, b, first_entry(codes, b))
  }

  if a is :plants(point, layer, species) {
    // The transect has each of these plants from the earlier line.
    prove every name in species { says(codes, a, :plant(point, plant_of(codes, layer, name))) }

    // If the later line said one of these too, the transect would have it from both.
    prove every name in species {
      not says(codes, b, :plant(point, plant_of(codes, layer, name)))
    }
  }
}

spec fn first_entry(codes: Codes, line: Line) -> Entry {
  match line {
    :plants(point, layer, species) => :plant(point, plant_of(codes, layer, species[0]))
    :skipped(point) => :skipped(point)
    else => :empty(point_of(line) else 0)
  }
}
