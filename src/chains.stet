// Finds the order of posting from the balances alone, as for a file that the bank sorted by date.
import ./money { Money }
import ./rows { Row, adds_up }

// Returns the rows' indexes in the order that adds up, or none if there's no such order or several.
pub fn only_order(all: [Row]) -> List<Int>? {
  indexes = List.filled_by(all.size, at => at)
  start = try first_balance(all)
  order = chain(all, start, indexes)
  is_whole = order.size == all.size and adds_up(order.map(at => all[at]))

  // Wherever there's a choice, these two choose differently.
  if is_whole and order == chain(all, start, indexes.reversed()) { order } else { none }
}

// A balance that more rows start from than end on. Rows that have none could start anywhere.
fn first_balance(all: [Row]) -> Money? {
  var spare = Map<Money, Int>()
  for row in all {
    spare.get_or_insert(row.key().opening(), 0) += 1
    spare.get_or_insert(row.balance, 0) -= 1
  }

  for balance, count in spare {
    if count > 0 { return balance }
  }

  none
}

// Follows the balances to a dead end, and backs up to take in the loops that it passed. This is
// Hierholzer's algorithm. Given a choice, it takes the row that's last in `indexes`.
fn chain(all: [Row], start: Money, indexes: [Int]) -> List<Int> {
  var unused = indexes.group_by(at => all[at].key().opening())
  var trail = List<Int>(), backward = List<Int>()
  loop {
    balance: Money = if trail.last() is some(at) { all[at].balance } else { start }
    if edit unused.get(balance) is some(choices) and choices.pop() is some(next) {
      trail.push(next)
    } else {
      backward.push(trail.pop() else return backward.reversed())
    }
  }
}
