import random { Rng }
import ./samples { figure, january, sample }

// Returns a letter for each step: l for left, r for right and b for both.
fn aligned(left: Str, right: Str) -> Text {
  days = Blocks.of([])
  moves = align(links_of(sample(left), days), links_of(sample(right), days)).moves
  moves.map(move => move.step.name.first_bytes(1)).join("")
}

test "an overlap is shared, whatever its descriptions" {
  expect aligned("1 -5 95 a, 2 -5 90 b", "2 -5 90 reworded, 3 -5 85 c") == "lbr"
  expect aligned("2 -5 90, 3 -5 85", "1 -5 95, 2 -5 90") == "rbl"
  expect aligned("1 -5 95, 1 -5 90, 1 -5 85", "1 -5 90") == "lbl"
  expect aligned("", "1 -5 95") == "r"
}

test "the same purchase at another balance is another purchase" {
  expect aligned("1 -5 95 tea", "1 -5 90 tea") == "lr"
  expect aligned("1 -5 90 tea", "1 -5 95 tea") == "rl"
}

test "dates come before balances that happen to meet" {
  expect aligned("9 10 100", "1 -5 95") == "rl"
}

test "one sequence fills a hole in the other" {
  expect aligned("1 -5 95, 1 -5 85", "1 -5 90") == "lrl"
}

test "a purchase, its refund and the same purchase again take the longest overlap" {
  expect aligned("1 -5 95, 1 5 100", "1 5 100, 1 -5 95, 2 1 96") == "lbrr"
  expect aligned("1 1 100, 2 -5 95, 2 5 100", "2 -5 95, 3 1 96") == "lllrr"
  expect aligned("1 1 100, 2 -5 95, 2 5 100", "2 -5 95, 2 5 100, 3 1 101") == "lbbr"
}

test "a row isn't repeated to close a gap" {
  // A second copy of the purchase would fit between the two refunds.
  expect aligned("1 -5 95, 1 5 100, 1 5 100", "1 -5 95") == "bll"
}

test "a clash names the rows where the two part ways" {
  expect aligned("1 -5 95, 2 -5 90, 3 -1 89", "1 -5 95, 2 -6 89, 3 -1 88") fails Clash {
    left: 1,
    right: 1,
  }

  expect aligned("1 -5 95, 3 -5 90", "2 7 700") fails Clash { left: 1, right: 0 }
}

// With so few dates, amounts and balances, rows often match or meet by chance.
fn made_up_links(edit rng: Rng) -> List<Link> {
  var links = List<Link>(), day = 1, balance = rng.below(3)
  for at in 0..rng.below(5) {
    day += rng.below(3) / 2
    (amount, hole) = (rng.between(-1, 1), rng.below(4) / 3)
    balance += hole + amount
    links.push(Link {
      key: Key { date: january(day), amount: figure("{amount}"), balance: figure("{balance}") },
      block: january(day),
      tie: if at == 0 or hole > 0 {
        :loose
      } else if rng.chance(0.2) {
        :by_balance
      } else {
        :direct
      },
    })
  }

  links
}

// Tries every way to go on after `previous`, and returns the fewest rows and then the fewest gaps.
fn least_cost(left: [Link], right: [Link], previous: Key?) -> (Int, Int)? {
  if left.is_empty() and right.is_empty() { return (0, 0) }

  var costs = List<(Int, Int)>()
  for (lefts, rights) in [(1, 0), (0, 1), (1, 1)] {
    if lefts > left.size or rights > right.size { continue }
    taken = left[..lefts] + right[..rights]
    waiting = left.first_items(1 - lefts) + right.first_items(1 - rights)
    (key, block) = (taken[0].key, taken[0].block)
    is_gap = previous is some(before) and before.balance + key.amount != key.balance
    if taken.any(link => link.key != key)
        or waiting.any(link => link.tie is :direct or link.block < block)
        or (is_gap and (taken + waiting).any(link => link.tie is :by_balance)) {
      continue
    }

    (rows, gaps) = least_cost(left[lefts..], right[rights..], key) else continue
    costs.push((rows + 1, gaps + if is_gap { 1 } else { 0 }))
  }

  costs.min()
}

test "the longest overlap is taken, and there's a clash only if nothing fits" (seed: u64) {
  var rng = random.new(seed)
  for _ in 0..50 {
    (left, right) = (made_up_links(edit rng), made_up_links(edit rng))
    if least_cost(left, right, none) is some(least) {
      aligned = align(left, right)
      expect (aligned.moves.size, aligned.cost.gaps) == least
    } else {
      expect align(left, right) fails Clash { .. }
    }
  }
}
