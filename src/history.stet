// The stitched history. Stitching only proposes one, and this module checks it against the
// downloads.
import ./downloads { Download, Place }
import ./money { Money }
import ./rows { Row, are_gaps_of }
import ./stitching

// The lists run side by side. `sources` has each place where a row was seen, starting with the one
// whose wording was kept.
pub type History {
  pub readonly rows: List<Row>,
  pub readonly gaps: List<Money?>,
  pub readonly sources: List<List<Place>>,
}
  claim are_gaps_of(@gaps, @rows)

pub fn stitch(all: [Download]) -> History {
  claim if succeeds { is_faithful(result.rows, result.sources, all) }

  // The earliest download's wording is kept, so that adding a later one doesn't reword the past.
  sources = stitching.stitch(all).map(places => {
    places.sorted_by(place => (all[place.download].first_date(), place.download))
  })

  stitched = sources.map(places => all[places[0].download].rows[places[0].row])
  if not is_faithful(stitched, sources, all) { panic("stitching lost, moved or invented a row") }
  History { rows: stitched, gaps: rows.gaps_before(stitched), sources }
}

// Each row is a copy of its first source, and agrees with the others. Each download's rows are all
// sources, once each and in their order, or in reverse if the download is reversible, or in one of
// its other orders.
fn is_faithful(stitched: [Row], sources: [List<Place>], all: [Download]) -> Bool {
  if sources.size != stitched.size { return false }

  var seen = all.map(_ => List<Int>())
  for at, places in sources {
    if places.is_empty() or row_at(all, places[0]) != stitched[at] { return false }
    if Set.of(places.map(place => place.download)).size != places.size { return false }
    for place in places {
      if row_at(all, place)?.key() != stitched[at].key() { return false }
      seen[place.download].push(place.row)
    }
  }

  for index, download in all {
    in_order = List.filled_by(download.rows.size, row => row)
    is_reversed = download.is_reversible and seen[index] == in_order.reversed()
    if seen[index] == in_order or is_reversed { continue }

    order = seen[index].map(row => download.rows[row])
    if seen[index].sorted() != in_order or not download.other_orders.has(order) { return false }
  }

  true
}

fn row_at(all: [Download], place: Place) -> read Row? {
  (try all.get(place.download)).rows.get(place.row)
}

pub fn History.gap_count(self) -> Int { @gaps.count(gap => gap is not none) }
