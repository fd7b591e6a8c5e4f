// The arithmetic: how much of a transect each species covers in a layer.
import ./counting { points_surveyed }
import ./names { IndexEntry, index_entry }
import ./transect { Plant, Transect }

pub type Percent = Decimal(1)

// A species that touched `hits` points in a layer.
pub data SpeciesCover { species: IndexEntry, hits: Int, cover: Percent }

pub data LayerCover { species: List<SpeciesCover>, total_hits: Int, total: Percent }

pub spec fn points_with(transect: Transect, layer: Str, species: Str) -> Int {
  transect.points.values().count(point => point.plants.has(Plant { layer, species }))
}

// Whether `percent` is `hits` out of `surveyed`, to the nearest tenth, with a tie going up.
pub spec fn is_rounded_percent(percent: Percent, hits: Int, surveyed: Int) -> Bool {
  (2 * percent.units - 1) * surveyed <= 2000 * hits < (2 * percent.units + 1) * surveyed
}

spec fn is_in_order(a: SpeciesCover, b: SpeciesCover) -> Bool {
  a.hits > b.hits or (a.hits == b.hits and index_entry(a.species.key) <= index_entry(b.species.key))
}

fn rounded_percent(hits: Int, surveyed: Int) -> Percent {
  require hits >= 0 and surveyed >= 1
  claim is_rounded_percent(result, hits, surveyed)

  Percent.units((2000 * hits + surveyed) / (2 * surveyed))
}

// The order of rows in the report and the summary: the higher cover first, and ties as in an index.
// `lead` is above zero if a's exact cover is higher than b's, and below zero if it's lower.
pub fn goes_before(lead: Int, a: IndexEntry, b: IndexEntry) -> Bool {
  lead > 0 or (lead == 0 and a < b)
}

// The cover in one layer, with the commonest species first. It's none if no point was surveyed.
pub fn of_layer(transect: Transect, layer: Str) -> LayerCover? {
  claim (result is none) == (points_surveyed(transect) == 0)

  // Each row has the right figures, and no species covers more than the whole transect.
  claim if result is some(found) {
    every row in found.species {
      row.hits == points_with(transect, layer, row.species.key)
        and is_rounded_percent(row.cover, row.hits, points_surveyed(transect))
        and row.hits >= 1
        and row.cover <= 100
    }
  }

  // Every species that was noted in the layer has exactly one row.
  claim if result is some(found) {
    every species: Text {
      found.species.any(row => row.species.key == species)
        == (points_with(transect, layer, species) > 0)
    }
  }

  claim if result is some(found) {
    every i in 0..found.species.size {
      every j in 0..i { found.species[i].species.key != found.species[j].species.key }
    }
  }

  // The commonest species comes first, and ties go by name.
  claim if result is some(found) {
    every i in 1..found.species.size { is_in_order(found.species[i - 1], found.species[i]) }
  }

  // The total is the sum of the exact covers, however large that is.
  claim if result is some(found) {
    found.total_hits == found.species.sum(row => row.hits)
      and is_rounded_percent(found.total, found.total_hits, points_surveyed(transect))
  }

  counted = try counting.count_hits(transect, :layer(layer))
  prove every species: Text {
    (counted.species.get(species) else 0) == points_with(transect, layer, species)
  } by {
    prove every point in transect.points.values() {
      counting.touches(point, :layer(layer), species) == point.plants.has(Plant { layer, species })
    }
  }

  var rows = counted.species.map((species, hits) => SpeciesCover {
    species: index_entry(species),
    hits,
    cover: rounded_percent(hits, counted.surveyed),
  })

  rows.sort_with((a, b) => goes_before(a.hits - b.hits, a.species, b.species))
  total_hits = rows.sum(row => row.hits)
  LayerCover { species: rows, total_hits, total: rounded_percent(total_hits, counted.surveyed) }
}
