// Generates folders of downloads, and expects just the rows that hadn't settled to be replaced.
import random { Rng }
import ./downloads { Download }
import ./history
import ./replacing
import ./rows { Row }
import ./samples { figure, january, sample }
import ./vouching

const tries = 100

data Event { day: Int, amount: Int }

// A row's `line` is its index.
fn posted(events: [Event]) -> List<Row> {
  var all = List<Row>(), balance = 0
  for line, event in events {
    balance += event.amount
    all.push(Row {
      date: january(event.day),
      description: "",
      amount: figure("{event.amount}"),
      balance: figure("{balance}"),
      line,
    })
  }

  all
}

// Each download runs either way, and is named by its index.
fn downloaded(edit rng: Rng, parts: [List<Row>]) -> List<Download> {
  var all = List<Download>()
  for at, part in parts {
    all.push(Download("{at}", if rng.chance(0.5) { part } else { part.reversed() }))
  }

  vouching.settle(all)
}

// A few short downloads that hold every row, with balances that loop and rows that are backdated.
fn looping(edit rng: Rng) -> List<Download> {
  var events = List<Event>(), day = 4
  for _ in 0..rng.between(3, 12) {
    if rng.chance(0.3) { day += 1 }
    backdated_by = if rng.chance(0.2) { rng.between(1, 3) } else { 0 }
    events.push(Event { day: day - backdated_by, amount: rng.between(-2, 2) })
  }

  all = posted(events)
  var parts = List<List<Row>>(), start = 0
  while start < all.size {
    end = min(start + rng.between(1, 4), all.size)
    parts.push(all[max(start - rng.below(3), 0)..end])
    start = end
  }

  downloaded(edit rng, parts)
}

test "a folder that's continuous is left as it is, however balances loop" (seed: u64) {
  var rng = random.new(seed)
  for _ in 0..tries {
    all = looping(edit rng)
    stitched = history.stitch(all) catch _ { continue }
    if stitched.gap_count() == 0 { expect replacing.settle(all, 31).replaced == [] }
  }
}

test "nor is anything replaced there because of a gap elsewhere" (seed: u64) {
  var rng = random.new(seed)
  for _ in 0..tries {
    all = looping(edit rng) + [Download("far", sample("60 1 1000"))]
    stitched = history.stitch(all) catch _ { continue }
    if stitched.gap_count() == 1 { expect replacing.settle(all, 31).replaced == [] }
  }
}
