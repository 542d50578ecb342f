// What still shows of the rows' order if a profile has the signs wrong, as when it lacks `negate`.
//
// No row adds up from the one before it then. If nothing else kept them together, lining two
// downloads up would try every way to shuffle the rows of a block, which may last for years.
import ./downloads { Download }
import ./rows { Key }

// Rows that a download lists side by side, and that add up if their amounts are negated.
pub type Neighbors { pairs: Set<(Key, Key)> }

pub fn Neighbors.unknown() -> Neighbors { Neighbors { pairs: Set() } }

// There are only any if a download has the wrong signs. Rows that add up to zero could come between
// two, so they don't count if any download shows another row in the place of either.
pub fn Neighbors.of(all: [Download]) -> Neighbors {
  if not all.any(download => download.has_wrong_signs()) { return Neighbors.unknown() }

  var pairs = Set<(Key, Key)>()
  for download in all {
    for at in 1..download.rows.size {
      pairs.add((download.rows[at - 1].key(), download.rows[at].key()))
    }
  }

  var as_first = Map<Key, Int>(), as_second = Map<Key, Int>()
  for (first, second) in pairs {
    as_first.increment(first)
    as_second.increment(second)
  }

  pairs.retain(((first, second)) => {
    first.meets_if_negated(second) and as_first.get(first) == 1 and as_second.get(second) == 1
  })

  Neighbors { pairs }
}

// A download may be woven in either way around.
pub fn Neighbors.has(self, a: Key, b: Key) -> Bool { @pairs.has((a, b)) or @pairs.has((b, a)) }
