// What one line has to do to a draft. These are the terms of the claims on `Draft.add_line`.
part of survey

// A line gets a mistake just when it doesn't fit, and each of a transect's refusals is kept.
spec fn is_judged(before: Draft, after: Draft, line: Line) -> Bool {
  (after.mistakes.size == before.mistakes.size) == fits(before, line)
    and keeps_refusals(before, after, line)
}

// Whether a line can come next.
spec fn fits(draft: Draft, line: Line) -> Bool {
  match line {
    :blank => true
    :layers(layers) => draft.layers_line is none and layers.all_distinct(name => name.key)
    :transect(name, _) => draft.layers_line is not none and not draft.heading_lines.has(name.key)
    :empty(point) | :skipped(point) => draft.sections.last() is some(section)
      and 1 <= point <= section.transect.length
      and not section.transect.points.has(point)
    :plants(point, layer, species) => draft.sections.last() is some(section)
      and draft.layers.has(layer.key)
      and takes_plants(section.transect, point)
      and every at in 0..species.size { not is_repeat(section.transect, point, layer, species, at) }
  }
}

spec fn takes_plants(transect: Transect, point: Int) -> Bool {
  1 <= point <= transect.length and not is_marked_bare(transect, point)
}

spec fn lists(layer: Name, species: [Name], plant: Plant) -> Bool {
  plant.layer == layer.key and any name in species { name.key == plant.species }
}

// Whether `species[at]` was noted already, by an earlier line or earlier in the same list.
spec fn is_repeat(transect: Transect, point: Int, layer: Name, species: [Name], at: Int) -> Bool {
  plant = Plant { layer: layer.key, species: species[at].key }
  noted_on(transect, point, plant) is not none or lists(layer, species[..at], plant)
}

spec fn duplicate(transect: Transect, point: Int, layer: Name, name: Name, line: Int) -> Problem {
  first_line = noted_on(transect, point, Plant { layer: layer.key, species: name.key }) else line
  :duplicate(point, layer.text, name.text, first_line)
}

spec fn has_mistake(draft: Draft, problem: Problem) -> Bool {
  draft.mistakes.has(Mistake { line: draft.line, problem })
}

// Whether `after` has a mistake for each thing on the line that the current transect refuses.
spec fn keeps_refusals(before: Draft, after: Draft, line: Line) -> Bool {
  section = before.sections.last() else return true
  transect = section.transect
  match line {
    :blank | :layers(_) | :transect(_, _) => true
    :empty(point) | :skipped(point) => keeps_point_refusal(transect, after, point)
    :plants(_, layer, _) if not before.layers.has(layer.key) =>
      has_mistake(after, :unknown_layer(layer.text))
    :plants(point, _, _) if not takes_plants(transect, point) =>
      keeps_point_refusal(transect, after, point)
    :plants(point, layer, species) => every at, name in species {
      if is_repeat(transect, point, layer, species, at) {
        has_mistake(after, duplicate(transect, point, layer, name, after.line))
      }
    }
  }
}

spec fn keeps_point_refusal(transect: Transect, after: Draft, point: Int) -> Bool {
  if transect.points.get(point) is some(earlier) {
    has_mistake(after, :already_marked(point, earlier.status, earlier.first_line))
  } else {
    1 <= point <= transect.length or has_mistake(after, :no_such_point(point, transect.length))
  }
}
