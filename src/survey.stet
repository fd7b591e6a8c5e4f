// Puts the lines of a tally together into a survey, or finds the mistakes in them.
part line_rules, reader

import ./mistakes { Mistake, Problem }
import ./names { Name }
import ./notation { Line, Names }
import ./transect {
  Plant, PointCount, Refusal, Status, Transect, is_complete, is_marked_bare, noted_on,
}

// A transect, with the name and the line number of its heading.
pub data Section { name: Text, line: Int, transect: Transect }

// A whole tally that has no mistakes. Its Maps give each name's first spelling, by its key.
pub type Survey {
  pub readonly layers: Map<Text, Text>,
  pub readonly species: Map<Text, Text>,
  pub readonly sections: List<Section>,
}
  // No point's status is left to a guess.
  claim every section in @sections {
    every number in 1..=section.transect.length { section.transect.points.has(number) }
  }

  // The report goes by the declared layers, so a plant in any other would never be counted.
  claim every section in @sections { has_known_names(section.transect, @layers, @species) }

spec fn has_known_names(
  transect: Transect,
  layers: Map<Text, Text>,
  species: Map<Text, Text>,
) -> Bool {
  every number: Int {
    every plant: Plant {
      if noted_on(transect, number, plant) is not none {
        layers.has(plant.layer) and species.has(plant.species)
      }
    }
  }
}

pub type Rejected = mistakes(List<Mistake>) | no_transects

// For each code's key, the key of the species that it stands for.
type Codes = Map<Text, Text>

// What the lines so far have recorded, and their mistakes.
type Draft {
  line: Int = 0,
  layers_line: Int? = none,
  layers: Map<Text, Text> = Map(),
  species: Map<Text, Text> = Map(),
  listed_on: Map<Text, Int> = Map(),  // each listed name's or code's line, or empty with no list
  codes: Codes = Map(),
  sections: List<Section> = [],
  heading_lines: Map<Text, Int> = Map(),
  mistakes: List<Mistake> = [],

  // After a line that can't be read or is out of place, nobody knows which transect the next ones
  // belong to. So only their notation is checked, or they could be blamed for false duplicates.
  has_lost_place: Bool = false,
}
  // A mistake is never dropped or rewritten.
  claim every method { (old @mistakes).is_prefix_of(@mistakes) }

  // A code never comes to stand for another species, even in a tally that's refused.
  claim every code, _ in @codes { @listed_on.has(code) }
  claim every method {
    every code, species in old @codes { @codes.get(code) == species }
  }

  // Lines are only passed over once the tally is sure to be refused.
  claim if @has_lost_place { not @mistakes.is_empty() }

  // The layers come before any transect, and each heading before the lines that are still to come.
  claim @layers.is_empty() or @layers_line is not none
  claim @sections.is_empty() or @layers_line is not none
  claim every _, first_line in @heading_lines { first_line <= @line }

  // This becomes the survey's claim.
  claim every section in @sections { has_known_names(section.transect, @layers, @species) }

fn Draft.new() -> Draft { Draft {} }

fn Draft.add_line(edit self, bytes: [u8]) {
  claim @line == old @line + 1
  claim reads_line(old self, self, bytes)

  @line += 1
  parsed = notation.parse(bytes) catch malformed { return @lose_place(:malformed(malformed)) }
  if @has_lost_place { return }

  match parsed {
    :blank => {}
    :layers(layers) => @declare_layers(layers)
    _ if @layers_line is none => @lose_place(:layers_not_first)
    :species(species) => @list_species(species)
    :coded_species(codes, species) => @list_coded_species(codes, species)
    :transect(name, length) => @start_transect(name, length)
    _ if @sections.is_empty() => @lose_place(:no_transect_yet)
    :plants(point, layer, species) => @note_plants(point, layer, species)
    :empty(point) => @mark(point, :empty)
    :skipped(point) => @mark(point, :skipped)
  }
}

fn Draft.finish(take self) -> Survey {
  spec found = old @mistakes
  claim if not found.is_empty() { fails Rejected.mistakes(found) }

  // Or else each transect that has a gap gets a mistake.
  claim if found.is_empty() and has_gap(old self) {
    fails Rejected.mistakes(gaps)
      and gaps == (old @sections).filter_map(section => find_gap(section))
  }

  claim if fails Rejected.mistakes(told) { not told.is_empty() }

  // Nothing else stands in a complete tally's way, and what was recorded is handed on as it is.
  claim succeeds == is_finished(old self)
  claim if succeeds { has_contents(result, old self) }

  // These come first, since a refused line would often leave its point unrecorded too.
  if not @mistakes.is_empty() { fail Rejected.mistakes(@mistakes) }
  if @sections.is_empty() { fail Rejected.no_transects }

  gaps = @sections.filter_map(section => find_gap(section))
  if not gaps.is_empty() { fail Rejected.mistakes(gaps) }
  Survey { layers: @layers, species: @species, sections: @sections }
}

spec fn has_gap(draft: Draft) -> Bool {
  draft.sections.any(section => not is_complete(section.transect))
}

spec fn is_finished(draft: Draft) -> Bool {
  draft.mistakes.is_empty()
    and not draft.sections.is_empty()
    and every section in draft.sections { is_complete(section.transect) }
}

spec fn has_contents(survey: Survey, draft: Draft) -> Bool {
  identical(survey.layers, draft.layers)
    and identical(survey.species, draft.species)
    and identical(survey.sections, draft.sections)
}

fn find_gap(section: Section) -> Mistake? {
  claim (result is none) == is_complete(section.transect)
  claim if result is some(gap) {
    gap.line == section.line
      and gap.problem is :unrecorded(first, others)
      and first == section.transect.first_unrecorded()
      and section.transect.points.size + 1 + others == section.transect.length
  }

  first = try section.transect.first_unrecorded()
  others = section.transect.length - section.transect.points.size - 1
  Mistake { line: section.line, problem: :unrecorded(first, others) }
}

fn Draft.refuse(edit self, take problem: Problem) {
  @mistakes.push(Mistake { line: @line, problem })
}

fn Draft.lose_place(edit self, take problem: Problem) {
  @refuse(problem)
  @has_lost_place = true
}

fn Draft.declare_layers(edit self, layers: Names) {
  claim is_handled(old self, self, :layers(layers))

  if @layers_line is some(first_line) { return @lose_place(:layers_again(first_line)) }
  @layers_line = @line
  for at, layer in layers {
    invariant (@mistakes.size == (old @mistakes).size)
      == layers[..at].all_distinct(name => name.key)
    invariant if layers[..at].all_distinct(name => name.key) { has_layers(self, layers[..at]) }

    if @layers.put(layer.key, layer.text) is not none { @refuse(:repeated_layer(layer.text)) }
  }
}

fn Draft.list_species(edit self, species: Names) {
  proved require @layers_line is not none
  claim is_handled(old self, self, :species(species))

  if not @sections.is_empty() { return @lose_place(:species_too_late) }
  for at, name in species {
    invariant adds_spellings(Map(), old @species, @species, species[..at])
    invariant adds_to_list(old @listed_on, @listed_on, species[..at], @line)
    invariant (@mistakes.size == (old @mistakes).size) == are_new(old @listed_on, species[..at])

    _ = @species.get_or_insert(name.key, name.text)
    _ = @add_to_list(name)
  }
}

fn Draft.list_coded_species(edit self, codes: Names, species: Name) {
  proved require @layers_line is not none
  claim is_handled(old self, self, :coded_species(codes, species))

  if not @sections.is_empty() { return @lose_place(:species_too_late) }
  for at, code in codes {
    invariant adds_codes(old self, @codes, codes[..at], species)
    invariant adds_to_list(old @listed_on, @listed_on, codes[..at], @line)
    invariant (@mistakes.size == (old @mistakes).size) == are_new(old @listed_on, codes[..at])

    if @add_to_list(code) { @codes[code.key] = species.key }
  }

  @list_species([species])
}

// Codes and names share one list, so that no entry can be read in two ways. Returns false for a
// repeat, which is refused and keeps its first meaning.
fn Draft.add_to_list(edit self, name: Name) -> Bool {
  if @listed_on.get(name.key) is some(first_line) {
    @refuse(:repeated_species(name.text, first_line))
    return false
  }

  @listed_on[name.key] = @line
  true
}

fn Draft.start_transect(edit self, name: Name, length: PointCount) {
  proved require @layers_line is not none
  proved require every _, first_line in @heading_lines { first_line < @line }
  claim is_handled(old self, self, :transect(name, length))

  first_line = @heading_lines.get_or_insert(name.key, @line)
  if first_line != @line { @refuse(:repeated_transect(name.text, first_line)) }
  @sections.push(Section { name: name.text, line: @line, transect: Transect.new(length) })
}

fn Draft.mark(edit self, point: Int, status: Status) {
  proved require status != :vegetated and not @sections.is_empty()
  claim is_handled(old self, self, if status == :empty { :empty(point) } else { :skipped(point) })

  edit section = @sections.last() else panic("a transect has been started")
  length = section.transect.length
  section.transect.mark(point, status, @line) catch refusal {
    @refuse(match refusal {
      :no_such_point => :no_such_point(point, length)
      :already_marked(earlier, first_line) => :already_marked(point, earlier, first_line)
      :duplicate(_) => panic("only a plant can be a duplicate")
    })
  }
}

fn Draft.note_plants(edit self, point: Int, layer: Name, species: Names) {
  proved require not @sections.is_empty()
  claim is_handled(old self, self, :plants(point, layer, species))

  spec current = @sections.size - 1
  spec before = @sections[current].transect
  if not @layers.has(layer.key) { return @refuse(:unknown_layer(layer.text)) }
  for at, name in species {
    // The earlier mistakes stay.
    invariant (old @mistakes).is_prefix_of(@mistakes)

    // The earlier transects are left alone.
    invariant only_current_changes(old @sections, @sections)

    // A refusal of the point itself can only come with the first name.
    invariant at == 0 or takes_plants(before, point)
    invariant if at == 0 {
      identical(@sections[current].transect, before) and @mistakes == old @mistakes
    }

    invariant at == 0 or takes_plants(@sections[current].transect, point)

    // The names so far are at this point, and a repeat of one keeps the first's line.
    invariant every other: Int {
      other == point
        or identical(@sections[current].transect.points.get(other), before.points.get(other))
    }

    invariant every plant: Plant {
      noted_on(@sections[current].transect, point, plant)
        == (noted_on(before, point, plant)
          else if lists(@codes, layer, species[..at], plant) { @line } else { none })
    }

    invariant adds_spellings(@codes, old @species, @species, species[..at])

    // Each repeat so far is a mistake, as is each name that's off the list, and nothing else is.
    invariant (@mistakes.size == (old @mistakes).size) == every done in 0..at {
      not is_repeat(@codes, before, point, layer, species, done)
        and not is_off_list(old self, species[done])
    }

    invariant every done in 0..at {
      if is_repeat(@codes, before, point, layer, species, done) {
        has_mistake(self, duplicate(@codes, before, point, layer, species[done], @line))
      }
    }

    invariant every done in 0..at {
      if is_off_list(old self, species[done]) {
        has_mistake(self, :unlisted_species(species[done].text))
      }
    }

    plant = Plant { layer: layer.key, species: @codes.get(name.key) else name.key }
    _ = @species.get_or_insert(plant.species, name.text)
    edit section = @sections.last() else panic("a transect has been started")
    length = section.transect.length
    var already_noted_on: Int? = none
    section.transect.note(point, plant, @line) catch refusal {
      match refusal {
        :duplicate(first_line) => already_noted_on = first_line

        // These are about the point, so once is enough for the line.
        :no_such_point => return @refuse(:no_such_point(point, length))
        :already_marked(earlier, first_line) =>
          return @refuse(:already_marked(point, earlier, first_line))
      }
    }

    // A name that's off the list was noted all the same, so that its duplicate is found too.
    if not @listed_on.is_empty() and not @listed_on.has(name.key) {
      @refuse(:unlisted_species(name.text))
    }

    if already_noted_on is some(first_line) {
      @refuse(:duplicate(point, layer.text, name.text, first_line))
    }
  }
}
