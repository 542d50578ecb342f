// Equal amounts with the wrong sign add up when they're read back in time. So a download of equal
// amounts only leaves date order if another vouches for it, whose own signs have to be right.
import ./downloads { Download, Rows }
import ./money { Money }
import ./rows { Key, adds_up, have_one_amount, is_continuous }

// The rows of the downloads that can vouch, and the balances that those start from and end on.
data Evidence { keys: Set<Key> = Set(), starts: Set<Money> = Set(), ends: Set<Money> = Set() }

// Returns the downloads, with each one that's vouched for in the order that adds up.
pub fn turn_vouched(take all: List<Download>) -> List<Download> {
  spec orders = (old all).flat_map(download => download.ways_to_read())
  claim result.size == (old all).size and every at, given in old all {
    if given.alternatives.if_vouched is some(order) and is_vouched_for(order, orders) {
      result[at].rows == order
        and result[at].alternatives.orders == [given.rows]
        and result[at].alternatives.if_vouched is none
    } else {
      result[at] == given
    }
  }

  if all.all(download => download.alternatives.if_vouched is none) { return all }

  evidence = Evidence(all.flat_map(download => download.ways_to_read()))
  all.map(download => {
    if download.alternatives.if_vouched is some(order) and evidence.supports(order) {
      download.vouched_for()
    } else {
      download
    }
  })
}

spec fn is_vouched_for(order: Rows, others: [Rows]) -> Bool {
  any other in others { vouches_for(other, order) }
}

// The other rows add up, have amounts that differ, and share a row with these or meet their balance
// at either end.
spec fn vouches_for(other: Rows, order: Rows) -> Bool {
  is_continuous(other)
    and (any row in other { row.amount != other[0].amount })
    and ((any row in order {
      any own in other { own.key() == row.key() }
    })
      or order[0].balance == other[other.size - 1].balance + order[0].amount
      or other[0].balance == order[order.size - 1].balance + other[0].amount)
}

fn Evidence.new(others: [Rows]) -> Evidence {
  claim every order: Rows { result.supports(order) == is_vouched_for(order, others) }

  var evidence = Evidence {}
  for at, other in others {
    invariant every order: Rows {
      evidence.supports(order) == any done in 0..at { vouches_for(others[done], order) }
    }

    evidence.add(other)
  }

  evidence
}

fn Evidence.add(edit self, other: Rows) {
  claim every order: Rows {
    @supports(order) == ((old self).supports(order) or vouches_for(other, order))
  }

  if not adds_up(other) or have_one_amount(other) { return }

  @keys.extend(other.map(row => row.key()))
  @starts.add(other[0].key().opening())
  @ends.add(other[other.size - 1].balance)
}

fn Evidence.supports(self, order: Rows) -> Bool {
  order.any(row => @keys.has(row.key()))
    or @ends.has(order[0].key().opening())
    or @starts.has(order[order.size - 1].balance)
}
