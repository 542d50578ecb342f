// Equal amounts with the wrong sign add up when they're read back in time. So a download of equal
// amounts only leaves date order if another vouches for it, whose own signs have to be right.
import ./downloads { Download, Rows }
import ./money { Money }
import ./rows { Key, Row, adds_up, is_continuous }

// The rows of the downloads that can vouch, and the balances that those start from and end on.
data Evidence { keys: Set<Key> = Set(), openings: Set<Money> = Set(), closings: Set<Money> = Set() }

// Returns the downloads, with each one that's vouched for in the order that adds up.
pub fn settle(take all: List<Download>) -> List<Download> {
  claim result.size == (old all).size and every at, given in old all {
    if given.order_if_vouched is some(order) and is_vouched_for(order, old all) {
      result[at].rows == order and result[at].other_orders == [given.rows]
    } else {
      result[at] == given
    }
  }

  if all.all(download => download.order_if_vouched is none) { return all }

  evidence = Evidence(all)
  all.map(download => {
    if download.order_if_vouched is some(order) and evidence.supports(order) {
      download.vouched_for()
    } else {
      download
    }
  })
}

spec fn is_vouched_for(order: [Row], all: [Download]) -> Bool {
  any download in all {
    any other in download.ways_to_read() { vouches_for(other, order) }
  }
}

// The other rows add up, their amounts differ, and they share a row or meet at either end.
spec fn vouches_for(other: [Row], order: [Row]) -> Bool {
  (some(first), some(last)) = (order.first(), order.last()) else return false
  (some(other_first), some(other_last)) = (other.first(), other.last()) else return false
  is_continuous(other)
    and (any row in other { row.amount != other_first.amount })
    and ((any row in order {
      any shared in other { shared.key() == row.key() }
    })
      or first.balance == other_last.balance + first.amount
      or other_first.balance == last.balance + other_first.amount)
}

fn Evidence.new(all: [Download]) -> Evidence {
  var evidence = Evidence {}
  for download in all {
    for order in download.ways_to_read() {
      if not adds_up(order) or rows.have_one_amount(order) { continue }
      evidence.keys.extend(order.map(row => row.key()))
      evidence.openings.add(order[0].key().opening())
      evidence.closings.add(order[order.size - 1].balance)
    }
  }

  evidence
}

fn Evidence.supports(self, order: Rows) -> Bool {
  order.any(row => @keys.has(row.key()))
    or @closings.has(order[0].key().opening())
    or @openings.has(order[order.size - 1].balance)
}
