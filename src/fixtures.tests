// Builds transects for the tests of the arithmetic, which needn't go through a tally.
import ./transect { Plant, Transect }

// Each point is "empty", "skipped" or "unrecorded", or has plants such as "shrub:ivy ground:moss".
pub fn transect_of(points: [Str]) -> Transect {
  var transect = Transect.new(points.size)
  for at, point in points {
    match point {
      "empty" => transect.mark(at + 1, :empty, 1)
      "skipped" => transect.mark(at + 1, :skipped, 1)
      "unrecorded" => {}
      else => for word in point.words() {
        (layer, some(species)) = word.cut(':') else panic("it has a layer")
        transect.note(at + 1, Plant { layer, species }, 1)
      }
    }
  }

  transect
}
