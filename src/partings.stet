// Finds where an older download and a newer one go on from the same balance with different rows.
import time
import ./rows { Key, Row }

// The index of the row in each download.
pub data Parting { older: Int, newer: Int }

// Returns a parting for each of the older download's rows that has one, from the last row back to
// the row `from`.
pub fn find(older: [Row], newer: [Row], from: Int) -> List<Parting> {
  var found = after_shared_rows(older, newer, max(from, 1))
  for at in from..older.size {
    if diverge(older[at], newer[0]) { found.push(Parting { older: at, newer: 0 }) }
  }

  if from == 0 {
    for at in 1..newer.size {
      if diverge(older[0], newer[at]) { found.push(Parting { older: 0, newer: at }) }
    }
  }

  found
    .sorted_by(parting => -parting.older)
    .chunks_by(parting => parting.older)
    .filter_map(rivals => rivals.min_by(parting => parting.rank(older, newer)))
}

fn diverge(a: Row, b: Row) -> Bool {
  a.key().opening() == b.key().opening() and (a.date != b.date or a.amount != b.amount)
}

fn after_shared_rows(older: [Row], newer: [Row], from: Int) -> List<Parting> {
  var followers = Map<Key, List<Int>>(), found = List<Parting>()
  for at in from..older.size { followers.get_or_insert(older[at - 1].key(), []).push(at) }
  for at in 1..newer.size {
    candidates = followers.get(newer[at - 1].key()) else continue
    for candidate in candidates {
      if diverge(older[candidate], newer[at]) {
        found.push(Parting { older: candidate, newer: at })
      }
    }
  }

  found
}

// Where the balance comes back, one row may part from several. The likeliest has the least rank.
fn Parting.rank(self, older: [Row], newer: [Row]) -> (Int, Int, Int) {
  var shared = 0
  while shared < min(@older, @newer)
      and older[@older - shared - 1].key() == newer[@newer - shared - 1].key() {
    shared += 1
  }

  (-shared, time.days_between(older[@older].date, newer[@newer].date).abs(), @newer)
}
