// Compares the cuts with a slow model, which tries every row of every two downloads.
import random { Rng }
import ./samples { sample }

fn latest(download: Download) -> Date {
  download.rows.map(row => row.date).max() else panic("a download has rows")
}

fn part_at(older: [Row], i: Int, newer: [Row], j: Int) -> Bool {
  (a, b) = (older[i], newer[j])
  a.balance - a.amount == b.balance - b.amount
    and (a.date, a.amount) != (b.date, b.amount)
    and (i == 0 or j == 0 or older[i - 1].key() == newer[j - 1].key())
}

// Returns how many of the older download's rows are kept, if any is replaced.
fn model_size(older: Download, newer: Download, all: [Download], days: Int) -> Int? {
  if latest(newer) <= latest(older) or newer.rows.all(row => row.date > latest(older)) {
    return none
  }

  var places = List<Int>()
  for i in reverse 0..older.rows.size {
    for j in 0..newer.rows.size {
      if part_at(older.rows, i, newer.rows, j) { places.push_unique(i) }
    }
  }

  if places.is_empty() or joins.are_joined(older, newer, Pool.without_loops(all)) { return none }

  size = try places.first_where(i => places.size == 1 or joins.line_up(older, i, newer))
  is_recent = older.rows[size..].all(row => time.days_between(row.date, latest(older)) + 1 <= days)
  if is_recent { size } else { none }
}

// Returns the size that's kept, and the index of the download that replaces the rest.
fn model_cut(older: Download, all: [Download], days: Int) -> (Int, Int)? {
  var found = List<(Int, Int)>()
  for by, newer in all {
    found.push((model_size(older, newer, all, days) else continue, by))
  }

  fewest_kept = try found.map(((size, _)) => size).min()
  found.retain(((size, _)) => size == fewest_kept)
  newest = try found.map(((_, by)) => latest(all[by])).max()
  found.first_where(((_, by)) => latest(all[by]) == newest)
}

// With so few amounts and balances, these share rows, part and join in every way.
fn wandering(edit rng: Rng) -> Download {
  var parts = List<Text>(), day = rng.between(1, 3), balance = rng.below(2)
  for _ in 0..rng.between(1, 5) {
    amount = rng.below(3) - balance
    balance += amount
    parts.push("{day} {amount} {balance}")
    if rng.chance(0.4) { day += 1 }
  }

  Download("", sample(parts.join(", ")))
}

test "the cuts are those of a model that tries every row of every two downloads" (seed: u64) {
  var rng = random.new(seed)
  for _ in 0..100 {
    all = List.filled_by(rng.between(2, 5), _ => wandering(edit rng))
    days = rng.between(1, 3)
    expect find(all, days).map(found => found.map(cut => (cut.parting.older, cut.by)))
      == all.map(older => model_cut(older, all, days))
  }
}
