// The stitched history, and what's proved of it.
part proofs/history

import ./downloads { Download, Place }
import ./money { Money }
import ./provenance { are_sources, hold, is_reading_of, places_from, show_one_row }
import ./rows { Key, Row, are_gaps_of }
import ./stitching

// The lists run side by side. `sources` has each place where a row was seen, starting with the one
// whose wording was kept.
pub type History {
  pub readonly rows: List<Row>,
  pub readonly gaps: List<Money?>,
  pub readonly sources: List<List<Place>>,
}
  claim are_gaps_of(@gaps, @rows)

pub fn stitch(all: [Download]) -> History {
  claim if succeeds { is_faithful(result.rows, result.sources, all) }

  // No row is lost, and identical purchases within one download all survive.
  claim if succeeds {
    every download in all {
      every row in download.rows {
        count_of(row.key(), result.rows) >= count_of(row.key(), download.rows)
      }
    }
  }

  // No row is invented or altered.
  claim if succeeds {
    every row in result.rows {
      any download in all { download.rows.has(row) }
    }
  }

  // The earliest download's wording is kept, so that adding a later one doesn't reword the past.
  found = stitching.stitch(all)
  sources = found.map(places => {
    places.sorted_by(place => (all[place.download].first_date(), place.download))
  })

  proof reordering_keeps_sources(found, sources, all)
  stitched = sources.map(places => all[places[0].download].rows[places[0].row])
  prove every index, download in all {
    every row in download.rows {
      count_of(row.key(), stitched) >= count_of(row.key(), download.rows)
    }
  } by {
    copies_are_counted(stitched, sources, all, index, row.key())
  }

  History { rows: stitched, gaps: rows.gaps_before(stitched), sources }
}

// Each row is a copy of its first source, and agrees with the others. Each download's rows are all
// sources, once each and in an order in which it can be read.
pub spec fn is_faithful(stitched: [Row], sources: [List<Place>], all: [Download]) -> Bool {
  are_sources(sources, all)
    and stitched.size == sources.size
    and every at, row in stitched { sources[at].first()?.row_in(all) == row }
}

spec fn count_of(key: Key, all: [Row]) -> Int { all.count(row => row.key() == key) }

pub fn History.gap_count(self) -> Int { @gaps.count(gap => gap is not none) }
