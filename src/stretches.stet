// A stretch is a run of a history's rows with no gap between them.
import ./downloads { Download, Place }

// For each row of each download, how many of the history's gaps come before it.
pub type Stretches { by_row: List<List<Int>> }

// `sources` has the places where each row of the history was seen.
pub fn Stretches.new(sources: [List<Place>], all: [Download]) -> Stretches {
  var by_row = all.map(download => List.filled(download.rows.size, 0)), gaps = 0
  for at, places in sources {
    if at > 0 and not places[0].key_in(all).follows(sources[at - 1][0].key_in(all)) { gaps += 1 }
    for place in places { by_row[place.download][place.row] = gaps }
  }

  Stretches { by_row }
}

pub fn Stretches.have_gap_between(self, a: Place, b: Place) -> Bool {
  @by_row[a.download][a.row] != @by_row[b.download][b.row]
}

// Whether every row of both downloads is in one stretch.
pub fn Stretches.hold_together(self, a: Int, b: Int) -> Bool {
  (@by_row[a] + @by_row[b]).all(stretch => stretch == @by_row[a][0])
}

// There's no gap between the older download's last row and some row of the newer one. Either may
// still have a break elsewhere.
pub fn Stretches.join(self, older: Int, newer: Int) -> Bool {
  own = @by_row[older]
  @by_row[newer].has(own[own.size - 1])
}
