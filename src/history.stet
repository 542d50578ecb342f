// The stitched history, and what's proved of it.
part proofs/history

import ./downloads { Download, Place }
import ./money { Money }
import ./provenance {
  are_repeats_real, are_runs_whole, are_sources, are_two_rows, hold, is_joined, is_reading_of,
  is_repeat_real, is_seen_in, keeps_run, keys_of, last_seen, places_from, show_one_row,
}
import ./rows { Key, Row, are_gaps_of, is_continuous }
import ./stitching

// The lists run side by side. `sources` has each place where a row was seen, starting with the one
// whose wording was kept.
pub type History {
  pub readonly rows: List<Row>,
  pub readonly gaps: List<Money?>,
  pub readonly sources: List<List<Place>>,
}
  claim are_gaps_of(@gaps, @rows)

pub fn stitch(all: [Download]) -> History {
  claim if succeeds { is_faithful(result.rows, result.sources, all) }

  // No row is lost, and identical purchases within one download all survive.
  claim if succeeds {
    every download in all {
      every row in download.rows {
        count_of(row.key(), result.rows) >= count_of(row.key(), download.rows)
      }
    }
  }

  // No row is invented or altered.
  claim if succeeds {
    every row in result.rows {
      any download in all { download.rows.has(row) }
    }
  }

  // A row is only listed again if something shows that it happened again.
  claim if succeeds { are_repeats_real(keys(result.rows), result.sources) }

  // No gap is reported between two rows that a download shows adding up.
  claim if succeeds { are_runs_whole(keys(result.rows), result.sources) }

  // The earliest download's wording is kept, so that adding a later one doesn't reword the past.
  found = stitching.stitch(all)
  sources = found.map(places => {
    places.sorted_by(place => (all[place.download].first_date(), place.download))
  })

  proof reordering_keeps_sources(found, sources, all)
  stitched = sources.map(places => all[places[0].download].rows[places[0].row])
  prove every index, download in all {
    every row in download.rows {
      count_of(row.key(), stitched) >= count_of(row.key(), download.rows)
    }
  } by {
    copies_are_counted(stitched, sources, all, index, row.key())
  }

  prove keys(stitched) == keys_of(found, all)
  proof reordering_keeps_repeats(keys(stitched), found, sources)
  proof reordering_keeps_runs(keys(stitched), found, sources)
  History { rows: stitched, gaps: rows.gaps_before(stitched), sources }
}

// Each row is a copy of its first source, and agrees with the others. Each download's rows are all
// sources, once each and in an order in which it can be read.
pub spec fn is_faithful(stitched: [Row], sources: [List<Place>], all: [Download]) -> Bool {
  are_sources(sources, all)
    and stitched.size == sources.size
    and every at, row in stitched { sources[at].first()?.row_in(all) == row }
}

// Rules 2 and 6, for an account whose balance never comes back. The ledger is the bank's own list
// of its rows, of which the downloads may hold any, with any dates.
pub proof fn gives_back_the_ledger(all: [Download], ledger: [Row]) {
  require never_comes_back(ledger), are_drawn_from(all, ledger)

  // No row is listed twice, whatever is missing.
  claim if stitch(all) returns history { are_distinct(history.rows) }

  // If no row is missing, a history with no gap is the ledger, row for row.
  claim if stitch(all) returns history {
    if is_continuous(ledger) and hold_every_row(all, ledger) and history.gap_count() == 0 {
      keys(history.rows) == keys(ledger)
    }
  }

  if stitch(all) returns history {
    none_is_repeated(history.rows, history.sources, all, ledger, history.rows.size)
    if is_continuous(ledger) and hold_every_row(all, ledger) and history.gap_count() == 0 {
      is_the_ledger(history.rows, ledger)
    }
  }
}

// Rule 7, as when a pending payment settled for another amount. `known` has the rows of both
// versions. There's only a history if two rows that go on from the same balance are the same row.
pub proof fn refuses_two_versions(all: [Download], known: [Row], first: Place, second: Place) {
  require never_comes_back(known), are_drawn_from(all, known)
  require surely_follows(first, all), surely_follows(second, all)

  spec (a, b) = (first.key_in(all), second.key_in(all))

  require a.balance - a.amount == b.balance - b.amount

  claim if stitch(all) returns _ { a == b }

  if stitch(all) returns history {
    none_is_repeated(history.rows, history.sources, all, known, history.rows.size)
    spec (at, other) = (index_of(history.sources, first), index_of(history.sources, second))
    stays_joined(history.rows, history.sources, all, first)
    stays_joined(history.rows, history.sources, all, second)
    prove rank(history.rows[at - 1], known) == rank(history.rows[other - 1], known)
  }
}

// This row adds up from the one before it, in a download that can only be read one way.
pub spec fn surely_follows(place: Place, all: [Download]) -> Bool {
  download = all.get(place.download) else return false
  not download.alternatives.is_reversible
    and download.alternatives.orders.is_empty()
    and is_joined(keys(download.rows), place.row)
}

// No row ends on a balance that it or an earlier row started from, or that an earlier one ended on.
pub spec fn never_comes_back(ledger: [Row]) -> Bool {
  every at, row in ledger {
    row.amount != 0 and every earlier in 0..at {
      row.balance != ledger[earlier].balance
        and row.balance != ledger[earlier].balance - ledger[earlier].amount
    }
  }
}

// Each download holds some of the ledger's rows, once each, however it words or orders them.
pub spec fn are_drawn_from(all: [Download], ledger: [Row]) -> Bool {
  every download in all {
    every row in download.rows {
      count_of(row.key(), ledger) > 0 and count_of(row.key(), download.rows) == 1
    }
  }
}

pub spec fn hold_every_row(all: [Download], ledger: [Row]) -> Bool {
  every row in ledger {
    any download in all { count_of(row.key(), download.rows) > 0 }
  }
}

pub spec fn are_distinct(all: [Row]) -> Bool {
  every at, row in all {
    every earlier in 0..at { all[earlier].key() != row.key() }
  }
}

pub spec fn keys(all: [Row]) -> [Key] { all.map(row => row.key()) }

pub spec fn count_of(key: Key, all: [Row]) -> Int { all.count(row => row.key() == key) }

pub fn History.gap_count(self) -> Int { @gaps.count(gap => gap is not none) }
