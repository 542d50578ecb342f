// Generates folders of downloads, and expects just the rows that hadn't settled to be replaced.
import random { Rng }
import ./downloads { Download }
import ./history
import ./replacing
import ./rows { Row }
import ./samples { Posting, downloaded, january, posted, sample }
import ./vouching

const tries = 100

// A few short downloads that hold every row, with balances that loop and rows that are backdated.
fn looping(edit rng: Rng) -> List<Download> {
  var postings = List<Posting>(), day = 4
  for _ in 0..rng.between(3, 12) {
    if rng.chance(0.3) { day += 1 }
    backdated_by = if rng.chance(0.2) { rng.between(1, 3) } else { 0 }
    postings.push(Posting { day: day - backdated_by, amount: rng.between(-2, 2) })
  }

  all = posted(postings)
  var parts = List<List<Row>>(), start = 0
  while start < all.size {
    end = min(start + rng.between(1, 4), all.size)
    parts.push(all[max(start - rng.below(3), 0)..end])
    start = end
  }

  downloaded(edit rng, parts)
}

test "a folder that's continuous is left as it is, however balances loop" (seed: u64) {
  var rng = random.new(seed)
  for _ in 0..tries {
    all = looping(edit rng)
    stitched = history.stitch(all) catch _ { continue }
    if stitched.gap_count() == 0 { expect replacing.settle(all, 31).replaced == [] }
  }
}

test "a gap elsewhere doesn't get rows replaced where downloads join, however balances loop" (
  seed: u64,
) {
  var rng = random.new(seed)
  for _ in 0..tries {
    all = looping(edit rng) + [Download("far", sample("60 1 1000"))]
    stitched = history.stitch(all) catch _ { continue }
    if stitched.gap_count() == 1 { expect replacing.settle(all, 31).replaced == [] }
  }
}

// No two amounts are equal, and no balance comes up twice. Every day has a row.
fn ledger(edit rng: Rng, days: Int) -> List<Posting> {
  var postings = List<Posting>()
  for day in 1..=days {
    for _ in 0..rng.between(1, 3) {
      postings.push(Posting {
        day,
        amount: 10_000 * rng.between(-50, 50) + 100 * (postings.size + 1),
      })
    }
  }

  postings
}

type Change = other_amount | dropped | reordered

// Returns the rows as the bank first showed them, where the row at `at` hadn't settled.
fn before_settling(postings: [Posting], at: Int, change: Change, extra: Int) -> List<Posting> {
  var shown = postings.list()
  match change {
    :other_amount => shown[at].amount += extra
    :dropped => shown.insert(at, Posting { day: postings[at].day, amount: extra })
    :reordered => shown[at..].reverse()
  }

  shown
}

test "daily downloads give back the ledger, and each row that hadn't settled is replaced" (
  seed: u64,
) {
  var rng = random.new(seed)
  for _ in 0..tries {
    days = rng.between(2, 8)
    postings = ledger(edit rng, days)
    settled = posted(postings)

    // Each download has some earlier days, and its own day so far.
    var parts = List<List<Row>>()
    for day in 1..=days {
      (today, end) = (
        postings.count(posting => posting.day < day),
        postings.count(posting => posting.day <= day),
      )
      so_far = postings[..if day == days { end } else { rng.between(today + 1, end) }]
      change = Change.all[rng.below(Change.all.size)]
      shown = before_settling(so_far, rng.between(today, so_far.size - 1), change, extra: day)
      first_day = january(day - rng.between(1, 4))
      all = if day == days or rng.chance(0.3) { posted(so_far) } else { posted(shown) }
      parts.push(all.filter(row => row.date >= first_day))
    }

    var expected = List<(Text, Row)>()
    for at, part in parts {
      agreed = part.find_where(row => settled.get(row.line) != row) else continue
      expected.append(part[agreed..].map(row => ("{at}", row)))
    }

    remains = replacing.settle(downloaded(edit rng, parts), rng.between(1, 31))
    expect history.stitch(remains.downloads).rows == settled
    expect remains.replaced.map(gone => (gone.name, gone.row)) == expected
  }
}

// How a file lists its rows. One that's sorted by date may not add up from either end.
type Listed = oldest_first | newest_first | by_date

fn Listed.of(self, name: Str, all: [Row]) -> Download {
  Download(name, match self {
    :oldest_first => all.list()
    :newest_first => all.reversed()
    :by_date => all.sorted_by(row => row.date)
  })
}

// The balance only falls, so each download adds up in just one order. Its amounts are often equal.
test "no row is replaced that was posted before the parting, however rows are dated" (seed: u64) {
  var rng = random.new(seed)
  for _ in 0..2 * tries {
    (most_days_back, kinds) = (if rng.chance(0.7) { 3 } else { 12 }, rng.between(1, 2))
    postings = List.filled_by(rng.between(2, 5), _ => Posting {
      day: 20 - rng.between(0, most_days_back),
      amount: -5 * rng.between(1, kinds),
    })

    // The newer download has another date for the row at `parting`, and perhaps the row before it.
    parting = rng.below(postings.size)
    var settled = postings[..=parting] + [Posting { day: 21, amount: -5 * rng.between(1, kinds) }]
    settled[parting].day -= 1
    if rng.chance(0.5) { settled.swap(parting, parting + 1) }
    older = posted(postings)
    newer = posted(settled)[max(parting - rng.below(2), 0)..]

    (first, second) = (Listed.all[rng.below(3)], Listed.all[rng.below(3)])
    all = vouching.turn_vouched([first.of("older", older), second.of("newer", newer)])
    replaced = replacing.settle(all, 31).replaced.map(gone => gone.row)
    expect replaced.all(row => row.line >= parting)
    if most_days_back == 3 and first is not :by_date and second is not :by_date {
      expect replaced == older[parting..]
    }
  }
}
