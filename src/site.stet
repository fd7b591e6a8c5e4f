// The cover of the whole site, from one cover for each surveyed transect.
import big { Integer }
import ./counting { Height, Hits, count_hits, is_count_of, points_surveyed }
import ./cover { goes_before }
import ./names { IndexEntry, index_entry }
import ./statistics { ExactCover, Figures, are_exact, describes, is_within_hundred }
import ./survey { Section }

pub data SpeciesFigures { species: IndexEntry, figures: Figures }

// The figures' exact sums are fractions of `whole`.
pub data Block { whole: Integer, species: List<SpeciesFigures>, total: Figures, any_plant: Figures }

// A species has a cover on every transect, which is zero where it wasn't noted.
spec fn species_covers(transects: [Hits], species: Str) -> [ExactCover] {
  transects.map(hits => ExactCover {
    hits: hits.species.get(species) else 0,
    surveyed: hits.surveyed,
  })
}

spec fn total_covers(transects: [Hits]) -> [ExactCover] {
  transects.map(hits => ExactCover { hits: hits.total, surveyed: hits.surveyed })
}

spec fn any_plant_covers(transects: [Hits]) -> [ExactCover] {
  transects.map(hits => ExactCover { hits: hits.any_plant, surveyed: hits.surveyed })
}

spec fn is_common_whole(whole: Int, transects: [Hits]) -> Bool {
  whole >= 1 and every hits in transects { whole % hits.surveyed == 0 }
}

spec fn is_block_of(found: Block, transects: [Hits]) -> Bool {
  are_rows_of(found.species, transects, found.whole.value())
    and describes(found.total, total_covers(transects), found.whole.value())
    and describes(found.any_plant, any_plant_covers(transects), found.whole.value())
    and is_within_hundred(found.any_plant)
}

// Whether each species that was noted has one row, with the right figures, and in the right place.
spec fn are_rows_of(rows: [SpeciesFigures], transects: [Hits], whole: Int) -> Bool {
  (every row in rows {
    describes(row.figures, species_covers(transects, row.species.key), whole)
      and is_within_hundred(row.figures)
  })
    and (every species: Text {
      rows.any(row => row.species.key == species)
        == transects.any(hits => hits.species.has(species))
    })
    and rows.all_distinct(row => row.species.key)
    and every i in 1..rows.size { is_in_order(rows[i - 1], rows[i]) }
}

spec fn is_in_order(a: SpeciesFigures, b: SpeciesFigures) -> Bool {
  a.figures.sum.value() > b.figures.sum.value()
    or (a.figures.sum.value() == b.figures.sum.value()
      and index_entry(a.species.key) <= index_entry(b.species.key))
}

// The block for one height, with the highest mean first. It's none if no point was surveyed.
pub fn block(sections: [Section], height: Height) -> Block? {
  claim (result is none) == sections.all(section => points_surveyed(section.transect) == 0)
  claim if result is some(found) { is_block_of(found, count_transects(sections, height)) }

  block_from(count_transects(sections, height))
}

fn block_from(transects: [Hits]) -> Block? {
  claim (result is none) == transects.is_empty()
  claim if result is some(found) { is_block_of(found, transects) }

  if transects.is_empty() { return none }

  whole = statistics.common_whole(transects.map(hits => hits.surveyed))
  Block {
    whole,
    species: species_rows(transects, whole),
    total: statistics.figures_of(transects.map(total_cover), whole),
    any_plant: statistics.figures_of(transects.map(any_plant_cover), whole),
  }
}

// Taking out a wholly skipped transect changes nothing that a block is worked from.
pub proof fn skipped_changes_nothing(
  sections: [Section],
  at: Int,
  others: [Section],
  height: Height,
) {
  require 0 <= at < sections.size and points_surveyed(sections[at].transect) == 0
  require identical(others, sections.without(at))
  claim identical(count_transects(sections, height), count_transects(others, height))
}

// Every transect with a surveyed point is counted once, and no other is.
fn count_transects(sections: [Section], height: Height) -> List<Hits> {
  spec walked = sections.filter(section => points_surveyed(section.transect) > 0)
  claim result.size == walked.size
  claim every at, hits in result { is_count_of(hits, walked[at].transect, height) }

  sections.filter_map(section => count_hits(section.transect, height))
}

fn total_cover(hits: Hits) -> ExactCover {
  ExactCover { hits: hits.total, surveyed: hits.surveyed }
}

fn any_plant_cover(hits: Hits) -> ExactCover {
  ExactCover { hits: hits.any_plant, surveyed: hits.surveyed }
}

fn species_rows(transects: [Hits], whole: Integer) -> List<SpeciesFigures> {
  proved require transects.size >= 1 and is_common_whole(whole.value(), transects)
  claim are_rows_of(result, transects, whole.value())

  var rows = covers_by_species(transects)
    .map((species, found) => species_row(transects, species, found, whole))

  // Every row has the same number of covers, so the higher sum has the higher mean.
  rows.sort_with((a, b) => goes_before(a.figures.sum.compare(b.figures.sum), a.species, b.species))
  rows
}

fn species_row(
  transects: [Hits],
  species: Str,
  found: [ExactCover],
  whole: Integer,
) -> SpeciesFigures {
  proved require transects.size >= 1 and is_common_whole(whole.value(), transects)
  proved require found == species_covers(transects, species).filter(cover => cover.hits > 0)
  claim result.species.key == species and result.species == index_entry(species)
  claim is_within_hundred(result.figures)
  claim describes(result.figures, species_covers(transects, species), whole.value())

  all: ProofOnly<List<ExactCover>> = proof_only(species_covers(transects, species))
  prove every cover in all { cover.hits <= cover.surveyed }
  figures = statistics.figures_of_sparse(found, transects.size, whole, all)
  SpeciesFigures { species: index_entry(species), figures }
}

// Each species' covers, on the transects where it was noted.
fn covers_by_species(transects: [Hits]) -> Map<Text, List<ExactCover>> {
  claim every species: Text { has_covers(result, transects, species) }

  var covers = Map<Text, List<ExactCover>>()
  for at, transect in transects {
    invariant every species: Text { has_covers(covers, transects[..at], species) }

    for species, hits in transect.species {
      invariant every other: Text {
        has_covers(covers, transects[..if _rest.has(other) { at } else { at + 1 }], other)
      }

      covers.get_or_insert(species, []).push(ExactCover { hits, surveyed: transect.surveyed })
    }
  }

  covers
}

spec fn has_covers(covers: Map<Text, List<ExactCover>>, transects: [Hits], species: Str) -> Bool {
  covers.has(species) == transects.any(hits => hits.species.has(species))
    and (covers.get(species) else [])
      == species_covers(transects, species).filter(cover => cover.hits > 0)
}
