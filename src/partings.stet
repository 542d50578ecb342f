// Finds where an older download and a newer one go on from the same balance with different rows.
import time
import ./rows { Key, Row, count_shared }

// The index of the row in each download.
pub data Parting { older: Int, newer: Int }

// A download's rows, and where each key is among them. Each download is compared with many others.
pub type Indexed { rows: [Row], by_key: Map<Key, List<Int>> }

pub fn Indexed.new(all: [Row]) -> Indexed {
  var by_key = Map<Key, List<Int>>()
  for at, row in all { by_key.get_or_insert(row.key(), []).push(at) }
  Indexed { rows: all, by_key }
}

fn Indexed.copies_of(self, row: Row) -> [Int] {
  found = @by_key.get(row.key()) else return []
  found
}

// Returns a parting for each of the older download's rows that has one, from the last row back to
// the row `from`.
pub fn find(older: Indexed, newer: Indexed, from: Int) -> List<Parting> {
  claim every at, parting in result {
    from <= parting.older and every earlier in 0..at { result[earlier].older > parting.older }
  }

  var found = List<Parting>()
  for at in reverse from..older.rows.size {
    row = older.rows[at]
    var rivals = List<Int>()
    if at == 0 {
      for other, rival in newer.rows {
        if diverge(row, rival) { rivals.push(other) }
      }
    } else {
      if diverge(row, newer.rows[0]) { rivals.push(0) }
      for shared in newer.copies_of(older.rows[at - 1]) {
        if newer.rows.get(shared + 1) is some(rival) and diverge(row, rival) {
          rivals.push(shared + 1)
        }
      }
    }

    partings = rivals.map(other => Parting { older: at, newer: other })
    found.push(partings.min_by(parting => parting.rank(older.rows, newer.rows)) else continue)
  }

  found
}

// Returns how far the older download runs alongside the newer one, from the first row of either.
// The two line up if it ends there, so there's no need to look for an earlier parting.
pub fn agreed_size(older: Indexed, newer: Indexed) -> Int {
  var size = 0
  for at in older.copies_of(newer.rows[0]) {
    size = max(size, at + count_shared(older.rows[at..], newer.rows))
  }

  for at in newer.copies_of(older.rows[0]) {
    if at > 0 { size = max(size, count_shared(older.rows, newer.rows[at..])) }
  }

  size
}

fn diverge(a: Row, b: Row) -> Bool {
  a.key().opening() == b.key().opening() and (a.date != b.date or a.amount != b.amount)
}

// Where the balance comes back, one row may part from several. The likeliest has the least rank.
fn Parting.rank(self, older: [Row], newer: [Row]) -> (Int, Int, Int) {
  var shared = 0
  while shared < min(@older, @newer)
      and older[@older - shared - 1].key() == newer[@newer - shared - 1].key() {
    shared += 1
  }

  (-shared, time.days_between(older[@older].date, newer[@newer].date).abs(), @newer)
}
