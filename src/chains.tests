import random
import ./samples { sample }

// Tries every row after `begun`.
fn all_orders(all: [Row], begun: List<Int>) -> List<List<Int>> {
  if begun.size == all.size { return [begun] }

  var orders = List<List<Int>>()
  for at, row in all {
    if begun.has(at) or (begun.last() is some(last) and not row.follows(all[last])) { continue }
    orders.append(all_orders(all, begun + [at]))
  }

  orders
}

test "an order is found just if it's the only one that adds up" (seed: u64) {
  var rng = random.new(seed)
  for _ in 0..100 {
    parts = List.filled_by(rng.between(2, 6), _ => {
      (opening, balance) = (rng.below(4), rng.below(4))
      "1 {balance - opening} {balance}"
    })

    all = sample(parts.join(", "))
    expect only_order(all) == if all_orders(all, []) is [order] { some(order) } else { none }
  }
}
