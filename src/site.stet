// The cover of the whole site, from one cover for each surveyed transect.
import big { Integer }
import ./cover
import ./statistics { Figures, Share }
import ./survey { Section }
import ./transect { Point, PointCount, Transect }

// What a block of the summary is about. A layer is given by its key.
pub type Height = layer(Text) | any_layer

pub data SpeciesFigures { species: Text, figures: Figures }

pub data Block { species: List<SpeciesFigures>, total: Figures, any_plant: Figures }

// How many of one transect's surveyed points each species touched at a height, and any plant did.
data Hits { surveyed: PointCount, species: Map<Text, Int>, any_plant: Int }

// The block for one height, with the highest mean first. It's none if no point was surveyed.
pub fn block(sections: [Section], height: Height) -> Block? {
  transects = sections.filter_map(section => count_hits(section.transect, height))
  if transects.is_empty() { return none }

  whole = statistics.common_whole(transects.map(hits => hits.surveyed))
  Block {
    species: species_rows(transects, whole),
    total: summarize(transects.map(total_share), whole),
    any_plant: summarize(transects.map(any_plant_share), whole),
  }
}

// It's none if the transect was wholly skipped.
fn count_hits(transect: Transect, height: Height) -> Hits? {
  surveyed = cover.count_surveyed(transect)
  if surveyed == 0 { return none }

  var species = Map<Text, Int>(), any_plant = 0
  for _, point in transect.points {
    present = species_at(point, height)
    for name in present { species.increment(name) }
    if not present.is_empty() { any_plant += 1 }
  }

  Hits { surveyed, species, any_plant }
}

fn species_at(point: Point, height: Height) -> Set<Text> {
  var present = Set<Text>()
  for plant, _ in point.plants {
    if height is :layer(layer) and plant.layer != layer { continue }
    present.add(plant.species)
  }

  present
}

fn total_share(hits: Hits) -> Share {
  Share { hits: hits.species.values().sum(), surveyed: hits.surveyed }
}

fn any_plant_share(hits: Hits) -> Share { Share { hits: hits.any_plant, surveyed: hits.surveyed } }

fn summarize(shares: [Share], whole: Integer) -> Figures {
  statistics.summarize(shares.filter(share => share.hits > 0), shares.size, whole)
}

fn species_rows(transects: [Hits], whole: Integer) -> List<SpeciesFigures> {
  var rows = shares_by_species(transects).map((species, found) => SpeciesFigures {
    species,
    figures: statistics.summarize(found, transects.size, whole),
  })

  rows.sort_with(goes_before)
  rows
}

// Each species' covers, on the transects where it was noted.
fn shares_by_species(transects: [Hits]) -> Map<Text, List<Share>> {
  var shares = Map<Text, List<Share>>()
  for transect in transects {
    for species, hits in transect.species {
      shares.get_or_insert(species, []).push(Share { hits, surveyed: transect.surveyed })
    }
  }

  shares
}

// Every row has the same number of covers, so the higher sum has the higher mean.
fn goes_before(a: SpeciesFigures, b: SpeciesFigures) -> Bool {
  order = a.figures.sum.compare(b.figures.sum)
  order > 0 or (order == 0 and a.species < b.species)
}
