// Puts the lines of a tally together into a survey, or finds the mistakes in them.
part line_rules, reader

import ./mistakes { Mistake, Problem }
import ./names { Name }
import ./notation { Line, Names }
import ./transect { Plant, PointCount, Status, Transect, is_complete, noted_on, takes_plants }

// A transect, with the name and the line number of its heading.
pub data Section { name: Text, line: Int, transect: Transect }

// A whole tally that has no mistakes. Its Maps give each name's first spelling, by its key.
pub type Survey {
  pub readonly layers: Map<Text, Text>,
  pub readonly species: Map<Text, Text>,
  pub readonly sections: List<Section>,
}
  // No point's status is left to a guess.
  claim every section in @sections {
    every number in 1..=section.transect.length { section.transect.points.has(number) }
  }

  // The report goes by the declared layers, so a plant in any other would never be counted.
  claim every section in @sections { has_known_names(section.transect, @layers, @species) }

spec fn has_known_names(
  transect: Transect,
  layers: Map<Text, Text>,
  species: Map<Text, Text>,
) -> Bool {
  every number: Int {
    every plant: Plant {
      if noted_on(transect, number, plant) is not none {
        layers.has(plant.layer) and species.has(plant.species)
      }
    }
  }
}

pub type Rejected = mistakes(List<Mistake>) | no_transects

// For each code's key, the key of the species that it stands for.
type Codes = Map<Text, Text>

// What the lines so far have recorded, and their mistakes.
type Draft {
  line: Int = 0,
  layers_line: Int? = none,
  layers: Map<Text, Text> = Map(),
  species: Map<Text, Text> = Map(),
  listed_on: Map<Text, Int> = Map(),  // each listed name's or code's line, or empty with no list
  codes: Codes = Map(),
  sections: List<Section> = [],
  heading_lines: Map<Text, Int> = Map(),
  mistakes: List<Mistake> = [],

  // After a line that can't be read or is out of place, nobody knows which transect the next ones
  // belong to. So only their notation is checked, or they could be blamed for false duplicates.
  has_lost_place: Bool = false,
}
  // A mistake is never dropped or rewritten.
  claim every method { (old @mistakes).is_prefix_of(@mistakes) }

  // A code never comes to stand for another species, even in a tally that's refused.
  claim every code, _ in @codes { @listed_on.has(code) }
  claim every method {
    every code, species in old @codes { @codes.get(code) == species }
  }

  // Lines are only passed over once the tally is sure to be refused.
  claim if @has_lost_place { not @mistakes.is_empty() }

  // The layers come before any transect, and each heading before the lines that are still to come.
  claim @layers.is_empty() or @layers_line is not none
  claim @sections.is_empty() or @layers_line is not none
  claim every _, first_line in @heading_lines { first_line <= @line }

  // This becomes the survey's claim.
  claim every section in @sections { has_known_names(section.transect, @layers, @species) }

fn Draft.new() -> Draft { Draft {} }

fn Draft.add_line(edit self, bytes: [u8]) {
  claim @line == old @line + 1
  claim reads_line(old self, self, bytes)

  @line += 1
  parsed = notation.parse(bytes) catch malformed { return @lose_place(:malformed(malformed)) }
  if @has_lost_place { return }

  match parsed {
    :blank => {}
    :layers(layers) => @declare_layers(layers)
    _ if @layers_line is none => @lose_place(:layers_not_first)
    :species(species) => @list_species(species)
    :coded_species(codes, species) => @list_coded_species(codes, species)
    :transect(name, length) => @start_transect(name, length)
    _ if @sections.is_empty() => @lose_place(:no_transect_yet)
    :plants(point, layer, species) => @note_plants(point, layer, species)
    :empty(point) => @mark(point, :empty)
    :skipped(point) => @mark(point, :skipped)
  }
}

fn Draft.finish(take self) -> Survey {
  spec found = old @mistakes
  claim if not found.is_empty() { fails Rejected.mistakes(found) }

  // Or else each transect that has a gap gets a mistake.
  claim if found.is_empty() and has_gap(old self) {
    fails Rejected.mistakes(gaps)
      and gaps == (old @sections).filter_map(section => find_gap(section))
  }

  claim if fails Rejected.mistakes(told) { not told.is_empty() }

  // Nothing else stands in a complete tally's way, and what was recorded is handed on as it is.
  claim succeeds == is_finished(old self)
  claim if succeeds { has_contents(result, old self) }

  // These come first, since a refused line would often leave its point unrecorded too.
  if not @mistakes.is_empty() { fail Rejected.mistakes(@mistakes) }
  if @sections.is_empty() { fail Rejected.no_transects }

  gaps = @sections.filter_map(section => find_gap(section))
  if not gaps.is_empty() { fail Rejected.mistakes(gaps) }
  Survey { layers: @layers, species: @species, sections: @sections }
}

spec fn has_gap(draft: Draft) -> Bool {
  draft.sections.any(section => not is_complete(section.transect))
}

spec fn is_finished(draft: Draft) -> Bool {
  draft.mistakes.is_empty()
    and not draft.sections.is_empty()
    and every section in draft.sections { is_complete(section.transect) }
}

spec fn has_contents(survey: Survey, draft: Draft) -> Bool {
  identical(survey.layers, draft.layers)
    and identical(survey.species, draft.species)
    and identical(survey.sections, draft.sections)
}

fn find_gap(section: Section) -> Mistake? {
  claim (result is none) == is_complete(section.transect)
  claim if result is some(gap) {
    gap.line == section.line
      and gap.problem is :unrecorded(first, others)
      and first == section.transect.first_unrecorded()
      and section.transect.points.size + 1 + others == section.transect.length
  }

  first = try section.transect.first_unrecorded()
  others = section.transect.length - section.transect.points.size - 1
  Mistake { line: section.line, problem: :unrecorded(first, others) }
}

fn Draft.refuse(edit self, take problem: Problem) {
  @mistakes.push(Mistake { line: @line, problem })
}

fn Draft.lose_place(edit self, take problem: Problem) {
  @refuse(problem)
  @has_lost_place = true
}

fn Draft.declare_layers(edit self, layers: Names) {
  claim is_handled(old self, self, :layers(layers))

  if @layers_line is some(first_line) { return @lose_place(:layers_again(first_line)) }
  @layers_line = @line
  for at, layer in layers {
    invariant (@mistakes.size == (old @mistakes).size)
      == layers[..at].all_distinct(name => name.key)
    invariant if layers[..at].all_distinct(name => name.key) { has_layers(self, layers[..at]) }

    if @layers.put(layer.key, layer.text) is not none { @refuse(:repeated_layer(layer.text)) }
  }
}

fn Draft.list_species(edit self, species: Names) {
  proved require @layers_line is not none
  claim is_handled(old self, self, :species(species))

  if not @sections.is_empty() { return @lose_place(:species_too_late) }
  for at, name in species {
    invariant adds_spellings(Map(), old @species, @species, species[..at])
    invariant adds_to_list(old @listed_on, @listed_on, species[..at], @line)
    invariant (@mistakes.size == (old @mistakes).size) == are_new(old @listed_on, species[..at])

    _ = @species.get_or_insert(name.key, name.text)
    _ = @add_to_list(name)
  }
}

fn Draft.list_coded_species(edit self, codes: Names, species: Name) {
  proved require @layers_line is not none
  claim is_handled(old self, self, :coded_species(codes, species))

  if not @sections.is_empty() { return @lose_place(:species_too_late) }
  for at, code in codes {
    invariant adds_codes(old self, @codes, codes[..at], species)
    invariant adds_to_list(old @listed_on, @listed_on, codes[..at], @line)
    invariant (@mistakes.size == (old @mistakes).size) == are_new(old @listed_on, codes[..at])

    if @add_to_list(code) { @codes[code.key] = species.key }
  }

  @list_species([species])
}

// Codes and names share one list, so that no entry can be read in two ways. Returns false for a
// repeat, which is refused and keeps its first meaning.
fn Draft.add_to_list(edit self, name: Name) -> Bool {
  if @listed_on.get(name.key) is some(first_line) {
    @refuse(:already_listed(name.text, first_line))
    return false
  }

  @listed_on[name.key] = @line
  true
}

fn Draft.start_transect(edit self, name: Name, length: PointCount) {
  proved require @layers_line is not none
  proved require every _, first_line in @heading_lines { first_line < @line }
  claim is_handled(old self, self, :transect(name, length))

  first_line = @heading_lines.get_or_insert(name.key, @line)
  if first_line != @line { @refuse(:repeated_transect(name.text, first_line)) }
  @sections.push(Section { name: name.text, line: @line, transect: Transect.new(length) })
}

fn Draft.mark(edit self, point: Int, status: Status) {
  proved require status != :vegetated and not @sections.is_empty()
  claim is_handled(old self, self, if status == :empty { :empty(point) } else { :skipped(point) })

  current_transect(edit @sections).mark(point, status, @line) catch refusal {
    @refuse(:refused_point(point, refusal))
  }
}

// A wrong layer or point gets one mistake for the whole line, and its names aren't looked at.
fn Draft.note_plants(edit self, point: Int, layer: Name, species: Names) {
  proved require not @sections.is_empty()
  claim is_handled(old self, self, :plants(point, layer, species))

  if not @layers.has(layer.key) { return @refuse(:unknown_layer(layer.text)) }
  current_transect(@sections).check_takes_plants(point) catch refusal {
    return @refuse(:refused_point(point, refusal))
  }

  for at, name in species {
    invariant only_point_changes(old @sections, @sections, point)
    invariant notes_entries(old self, self, point, layer, species[..at])
    invariant refuses_entries(old self, self, point, layer, species, at)

    @note_plant(point, layer, name)
  }
}

fn Draft.note_plant(edit self, point: Int, layer: Name, name: Name) {
  proved require @layers.has(layer.key)
  proved require @sections.last() is some(section) and takes_plants(section.transect, point)

  // A name that's off the list is noted all the same, so that its duplicate is found too.
  if not @allows(name) { @refuse(:unlisted_species(name.text)) }

  plant = Plant { layer: layer.key, species: @codes.get(name.key) else name.key }
  _ = @species.get_or_insert(plant.species, name.text)
  current_transect(edit @sections).note(point, plant, @line) catch repeat {
    @refuse(:duplicate(point, layer.text, name.text, repeat.first_line))
  }
}

// Without a list, any name is a species.
fn Draft.allows(self, name: Name) -> Bool { @listed_on.is_empty() or @listed_on.has(name.key) }

fn current_transect(sections: [Section]) -> edit Transect { sections[sections.size - 1].transect }
