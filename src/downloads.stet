// A download's rows, oldest first.
part orders

import time { Date }
import ./backdating
import ./rows {
  Key, Row, adds_up, count_gaps, have_one_amount, is_by_date, is_continuous, is_in_date_order,
  sorted_by_date,
}

const too_many_for_chance = 20

pub type Rows = List<Row> where it.size > 0

// `rows` is the order in which the download is read for now. The top of orders.stet says how that's
// chosen, and which later steps may take one of the `alternatives`.
pub type Download {
  pub readonly name: Text,
  pub readonly rows: Rows,
  pub readonly alternatives: Alternatives = Alternatives {},
}
  claim every order in @alternatives.orders { is_permutation(order, @rows) }
  claim if @alternatives.if_vouched is some(order) { is_permutation(order, @rows) }

// What else a download's order may be, if the other downloads bear it out.
pub data Alternatives {
  is_reversible: Bool = false,  // Its own rows don't show which way it runs.
  orders: List<Rows> = [],      // These add up too, or have breaks that others may fill.
  if_vouched: Rows? = none,     // Its amounts are equal, and add up like this, against its dates.
}

// The index of a download, and of a row in it.
pub data Place { download: Int, row: Int }

pub fn Place.key_in(self, all: [Download]) -> Key { all[@download].rows[@row].key() }

pub spec fn Place.row_in(self, all: [Download]) -> Row? { (try all.get(@download)).rows.get(@row) }

pub fn share_a_download(a: [Place], b: [Place]) -> Bool {
  a.any(first => b.any(second => first.download == second.download))
}

// Takes rows whose order has already been chosen.
pub fn Download.in_order(name: Str, take rows: Rows, is_reversible: Bool = false) -> Download {
  Download { name, rows, alternatives: Alternatives { is_reversible } }
}

// Whether most rows would add up if their amounts were negated, in whichever direction they've
// been read. A few may do so by chance.
pub fn Download.has_wrong_signs(self) -> Bool {
  var count = 0
  for at in 1..@rows.size {
    (a, b) = (@rows[at - 1], @rows[at])
    if a.key().meets_if_negated(b.key()) and not b.follows(a) { count += 1 }
  }

  count > max(@rows.size / 2, too_many_for_chance)
}

pub fn Download.first_date(self) -> Date { @rows[0].date }
pub fn Download.last_date(self) -> Date { @last_row().date }
pub fn Download.last_row(self) -> read Row { @rows[@rows.size - 1] }
