// Why a tally is refused, and how to say so.
import ./notation { Malformed }
import ./transect { PointRefusal }

pub data Mistake { line: Int, problem: Problem }

pub type Problem =
  | malformed(Malformed)
  | layers_not_first
  | layers_again(first_line: Int)
  | repeated_layer(layer: Text)
  | unknown_layer(layer: Text)
  | species_too_late
  | already_listed(name: Text, first_line: Int)  // a species or a code
  | unlisted_species(species: Text)
  | no_transect_yet
  | repeated_transect(name: Text, first_line: Int)
  | refused_point(point: Int, PointRefusal)
  | duplicate(point: Int, layer: Text, species: Text, first_line: Int)
  | unrecorded(first_point: Int, others: Int)

pub fn Mistake.message(self) -> Text {
  // Every message gives its own line, and one about a second entry gives the first's too.
  claim result.starts_with("line {@line}: ")
  claim if @problem is :duplicate(_, _, _, first_line)
      | :refused_point(_, :already_marked(_, first_line))
      | :already_listed(_, first_line) {
    result.ends_with(" line {first_line}")
  }

  reason: Text = match @problem {
    :malformed(malformed) => malformed.message()
    :layers_not_first => "declare the layers first, as in \"layers: ground, shrub, canopy\""
    :layers_again(first_line) => "the layers were already declared on line {first_line}"
    :repeated_layer(layer) => "the layer \"{layer}\" is declared twice"
    :unknown_layer(layer) => "\"{layer}\" isn't one of the declared layers"
    :species_too_late => "list the species before the first transect"
    :already_listed(name, first_line) => "\"{name}\" was already listed on line {first_line}"
    :unlisted_species(species) => "\"{species}\" isn't one of the listed species"
    :no_transect_yet => "start a transect before its points, as in \"transect North: 50 points\""
    :repeated_transect(name, first_line) =>
      "transect \"{name}\" was already started on line {first_line}"
    :refused_point(point, :no_such_point(length)) =>
      "there's no point {point}: this transect's points run from 1 to {length}"
    :refused_point(point, :already_marked(status, first_line)) =>
      "point {point} was already recorded as {status.name} on line {first_line}"
    :duplicate(point, layer, species, first_line) => {
      place = if first_line == @line { "earlier on" } else { "on" }
      "duplicate: \"{species}\" in layer \"{layer}\" at point {point} was already noted {place} line {first_line}"
    }
    :unrecorded(point, others) => {
      more = if others == 0 { "" } else { " and {others.with_noun("other")}" }
      "this transect has no entry for point {point}{more}: give each point its species, \"empty\" or \"skipped\""
    }
  }

  "line {@line}: {reason}"
}
