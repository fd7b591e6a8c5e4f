// Counts one transect's points and its species' hits, for the report and the summary alike.
import ./transect { Plant, Point, PointCount, Status, Transect, complete_size, is_complete }

pub fn count_points(transect: Transect, status: Status) -> Int {
  claim result == points_that_are(transect, status)

  transect.points.count((_, point) => point.status == status)
}

pub spec fn points_that_are(transect: Transect, status: Status) -> Int {
  transect.points.values().count(point => point.status == status)
}

pub spec fn points_surveyed(transect: Transect) -> Int {
  transect.points.values().count(point => point.status != :skipped)
}

pub fn count_surveyed(transect: Transect) -> Int {
  claim result == points_surveyed(transect)

  // An empty point is always among those surveyed, and a skipped one never is.
  claim result
    == points_that_are(transect, :empty)
      + transect.points.values().count(point => point.plants.size > 0)
  claim if is_complete(transect) {
    result + points_that_are(transect, :skipped) == transect.length
  } by {
    complete_size(transect)
  }

  count_points(transect, :vegetated) + count_points(transect, :empty)
}

// Where plants are counted: in one layer, which is given by its key, or with height ignored.
pub type Height = layer(Text) | any_layer

// How many of one transect's surveyed points each species touched at a height, and any plant did.
pub type Hits {
  pub readonly surveyed: PointCount,
  pub readonly species: Map<Text, Int>,
  pub readonly total: Int,
  pub readonly any_plant: Int,
}
  // No point counts twice for a species, or for any plant.
  claim every _, count in @species { 1 <= count <= @surveyed }
  claim 0 <= @any_plant <= @surveyed

  // The total is the sum of the species' hits, however large that is.
  claim @total == @species.values().sum() and @total >= 0

spec fn is_at(plant: Plant, height: Height) -> Bool {
  match height {
    :layer(layer) => plant.layer == layer
    :any_layer => true
  }
}

pub spec fn touches(point: Point, height: Height, species: Str) -> Bool {
  any plant, _ in point.plants { is_at(plant, height) and plant.species == species }
}

spec fn has_any_plant(point: Point, height: Height) -> Bool {
  any plant, _ in point.plants { is_at(plant, height) }
}

pub spec fn is_count_of(hits: Hits, transect: Transect, height: Height) -> Bool {
  points = transect.points.values()
  hits.surveyed == points_surveyed(transect)
    and hits.any_plant == points.count(point => has_any_plant(point, height))
    and every species: Text {
      (hits.species.get(species) else 0) == points.count(point => touches(point, height, species))
    }
}

// It's none if the transect was wholly skipped.
pub fn count_hits(transect: Transect, height: Height) -> Hits? {
  claim (result is none) == (points_surveyed(transect) == 0)
  claim if result is some(hits) { is_count_of(hits, transect, height) }

  surveyed = count_surveyed(transect)
  if surveyed == 0 { return none }

  var species = Map<Text, Int>(), any_plant = 0
  points = transect.points.values()
  for at, point in points {
    invariant any_plant == points[..at].count(earlier => has_any_plant(earlier, height))
    invariant every name: Text {
      (species.get(name) else 0) == points[..at].count(earlier => touches(earlier, height, name))
    }

    invariant every _, count in species { count >= 1 }

    if add_hits(edit species, point, height) { any_plant += 1 }
  }

  Hits { surveyed, species, total: species.values().sum(), any_plant }
}

// Adds one hit for each species that touched the point. Returns whether any did.
fn add_hits(edit hits: Map<Text, Int>, point: Point, height: Height) -> Bool {
  proved require every _, count in hits { 1 <= count < Int.max_value() }
  claim result == has_any_plant(point, height)
  claim every _, count in hits { count >= 1 }
  claim every species: Text {
    (hits.get(species) else 0)
      == ((old hits).get(species) else 0) + Int(touches(point, height, species))
  }

  var is_touched = false, seen = Set<Text>()
  for plant, _ in point.plants {
    invariant every species: Text {
      is_counted = any done, _ in point.plants {
        not _rest.has(done) and is_at(done, height) and done.species == species
      }

      (hits.get(species) else 0) == ((old hits).get(species) else 0) + Int(is_counted)
        and if height == :any_layer { seen.has(species) == is_counted }
    }

    if height is :layer(layer) and plant.layer != layer { continue }
    is_touched = true

    // A species can only recur in another layer, so counting just one needs no Set.
    if height is :layer(_) or seen.add(plant.species) { hits.increment(plant.species) }
  }

  is_touched
}
