// The arithmetic: how much of a transect each species covers in a layer.
import ./names { IndexPlace, index_place }
import ./transect { Plant, Status, Transect, complete_size, is_complete }

pub type Percent = Decimal(1)

// A species that touched `hits` points in a layer. Its place is kept to make the sort quick.
pub data SpeciesCover { species: Text, place: IndexPlace, hits: Int, cover: Percent }

pub data LayerCover { species: List<SpeciesCover>, total_hits: Int, total: Percent }

pub fn count_points(transect: Transect, status: Status) -> Int {
  claim result == points_that_are(transect, status)

  transect.points.values().count(point => point.status == status)
}

pub spec fn points_that_are(transect: Transect, status: Status) -> Int {
  transect.points.values().count(point => point.status == status)
}

pub spec fn points_surveyed(transect: Transect) -> Int {
  transect.points.values().count(point => point.status != :skipped)
}

pub spec fn points_with(transect: Transect, layer: Str, species: Str) -> Int {
  transect.points.values().count(point => point.plants.has(Plant { layer, species }))
}

// Whether `percent` is `hits` out of `surveyed`, to the nearest tenth, with a tie going up.
pub spec fn is_rounded_percent(percent: Percent, hits: Int, surveyed: Int) -> Bool {
  (2 * percent.units - 1) * surveyed <= 2000 * hits < (2 * percent.units + 1) * surveyed
}

spec fn comes_before(a: SpeciesCover, b: SpeciesCover) -> Bool {
  a.hits > b.hits or (a.hits == b.hits and index_place(a.species) <= index_place(b.species))
}

pub fn count_surveyed(transect: Transect) -> Int {
  claim result == points_surveyed(transect)

  // An empty point is always among those surveyed, and a skipped one never is.
  claim result
    == points_that_are(transect, :empty)
      + transect.points.values().count(point => point.plants.size > 0)
  claim if is_complete(transect) {
    result + points_that_are(transect, :skipped) == transect.length
  } by {
    complete_size(transect)
  }

  count_points(transect, :vegetated) + count_points(transect, :empty)
}

fn rounded_percent(hits: Int, surveyed: Int) -> Percent {
  require hits >= 0 and surveyed >= 1
  claim is_rounded_percent(result, hits, surveyed)

  Percent.units((2000 * hits + surveyed) / (2 * surveyed))
}

// How many points each species touched in a layer.
fn count_hits(transect: Transect, layer: Str) -> Map<Text, Int> {
  claim every species: Text {
    (result.get(species) else 0) == points_with(transect, layer, species)
  }

  claim every _, count in result { count >= 1 }

  var hits = Map<Text, Int>()
  points = transect.points.values()
  for at, point in points {
    invariant every species: Text {
      (hits.get(species) else 0)
        == points[..at].count(earlier => earlier.plants.has(Plant { layer, species }))
    }

    spec before = hits
    for plant, _ in point.plants {
      invariant every species: Text {
        (hits.get(species) else 0)
          == (before.get(species) else 0) + Int(
            point.plants.has(Plant { layer, species }) and not _rest.has(Plant { layer, species })
          )
      }

      if plant.layer == layer { hits.increment(plant.species) }
    }
  }

  hits
}

// The cover in one layer, with the commonest species first. It's none if no point was surveyed.
pub fn of_layer(transect: Transect, layer: Str) -> LayerCover? {
  claim (result is none) == (points_surveyed(transect) == 0)

  // Each row has the right figures, and no species covers more than the whole transect.
  claim if result is some(found) {
    every row in found.species {
      row.hits == points_with(transect, layer, row.species)
        and is_rounded_percent(row.cover, row.hits, points_surveyed(transect))
        and row.hits >= 1
        and row.cover <= 100
    }
  }

  // Every species that was noted in the layer has exactly one row.
  claim if result is some(found) {
    every species: Text {
      found.species.any(row => row.species == species)
        == (points_with(transect, layer, species) > 0)
    }
  }

  claim if result is some(found) {
    every i in 0..found.species.size {
      every j in 0..i { found.species[i].species != found.species[j].species }
    }
  }

  // The commonest species comes first, and ties go by name.
  claim if result is some(found) {
    every i in 1..found.species.size { comes_before(found.species[i - 1], found.species[i]) }
  }

  // The total is the sum of the exact covers, however large that is.
  claim if result is some(found) {
    found.total_hits == found.species.sum(row => row.hits)
      and is_rounded_percent(found.total, found.total_hits, points_surveyed(transect))
  }

  surveyed = count_surveyed(transect)
  if surveyed == 0 { return none }

  var rows = count_hits(transect, layer).map((species, hits) => SpeciesCover {
    species,
    place: index_place(species),
    hits,
    cover: rounded_percent(hits, surveyed),
  })

  rows.sort_with((a, b) => a.hits > b.hits or (a.hits == b.hits and a.place < b.place))
  total_hits = rows.sum(row => row.hits)
  LayerCover { species: rows, total_hits, total: rounded_percent(total_hits, surveyed) }
}
