// A download's rows, oldest first.
import time { Date }
import ./backdating
import ./rows {
  Key, Row, adds_up, count_gaps, have_one_amount, is_by_date, is_continuous, is_in_date_order,
  sorted_by_date, with_days_turned,
}

const too_many_for_chance = 20

pub type Rows = List<Row> where it.size > 0

// A download is reversible if its own dates and balances don't show which way it runs, as with just
// a purchase and its refund. The downloads around it then decide.
//
// `other_orders` have breaks, but may still be right if other downloads fill them.
// `order_if_vouched` is how a download of equal amounts adds up, if that's against its dates.
pub type Download {
  pub readonly name: Text,
  pub readonly rows: Rows,
  pub readonly is_reversible: Bool = false,
  pub readonly other_orders: List<Rows> = [],
  pub readonly order_if_vouched: Rows? = none,
}
  claim every order in @other_orders { is_permutation(order, @rows) }
  claim if @order_if_vouched is some(order) { is_permutation(order, @rows) }

// The index of a download, and of a row in it.
pub data Place { download: Int, row: Int }

pub fn Place.key_in(self, all: [Download]) -> Key { all[@download].rows[@row].key() }

pub spec fn Place.row_in(self, all: [Download]) -> Row? { (try all.get(@download)).rows.get(@row) }

pub fn share_a_download(a: [Place], b: [Place]) -> Bool {
  a.any(first => b.any(second => first.download == second.download))
}

// Takes rows whose order has been settled.
pub fn Download.in_order(name: Str, take rows: Rows, is_reversible: Bool = false) -> Download {
  Download { name, rows, is_reversible }
}

// Takes the rows in the order of the file.
pub fn Download.new(name: Str, listed: Rows) -> Download {
  claim is_permutation(result.rows, listed)
  claim every order in [result.rows] + result.other_orders { is_way_to_read(order, listed) }
  claim if is_continuous(listed) and listed[0].date < listed[listed.size - 1].date {
    result.rows == listed and result.other_orders.is_empty()
  }

  claim if could_be_posted(listed) or could_be_posted(listed.reversed()) {
    is_continuous(result.rows) or result.order_if_vouched is not none
  }

  claim if adds_up_by_days(listed) or adds_up_by_days(listed.reversed()) {
    is_continuous(result.rows) and is_by_date(result.rows)
  }

  claim if result.order_if_vouched is some(order) {
    is_way_to_read(order, listed)
      and could_be_posted(order)
      and every row in listed { row.amount == listed[0].amount }
  }

  backward = listed.reversed()
  var guess = guess_from_dates(name, listed)
  prove is_permutation(listed, guess.rows) and is_permutation(backward, guess.rows)
  if adds_up(guess.rows) {
    is_short = backdating.can_be_posted_after(guess.first_date(), guess.last_date())
    if is_short and is_posting_order(guess.rows.reversed()) { guess.is_reversible = true }

    if guess.rows != listed and guess.rows != backward {
      if could_still_be_right(listed) { guess.other_orders.push(listed) }
      if could_still_be_right(backward) { guess.other_orders.push(backward) }
    }

    return guess
  }

  posted: Rows? = if is_posting_order(listed) {
    listed
  } else if is_posting_order(backward) {
    backward
  } else {
    none
  }

  if posted is some(order) and not have_one_amount(listed) {
    return Download { name, rows: order, other_orders: [guess.rows] }
  }

  var other_orders = List<Rows>()
  if listed != guess.rows and could_be_filled(listed) { other_orders.push(listed) }
  if backward != guess.rows and could_be_filled(backward) { other_orders.push(backward) }
  Download { ..guess, other_orders, order_if_vouched: posted }
}

// Returns the download as it would have been read if its amounts differed.
pub fn Download.vouched_for(self) -> Download {
  order = @order_if_vouched else return self
  Download { name: @name, rows: order, other_orders: [@rows] }
}

// Returns the download in the order that adds up, even if it isn't read that way because no other
// vouches for it, or because of the limit on backdating.
pub fn Download.as_posted(self) -> Download {
  claim result.name == @name and is_permutation(result.rows, @rows)
  claim if @order_if_vouched is some(order) {
    result.rows == order
  } else if is_continuous(@rows) or not is_continuous(@rows.reversed()) {
    result == self
  } else {
    result.rows == @rows.reversed()
  }

  if @order_if_vouched is not none { return @vouched_for() }
  if adds_up(@rows) { return self }

  backward = @rows.reversed()
  if adds_up(backward) {
    Download { name: @name, rows: backward, other_orders: [@rows] }
  } else {
    self
  }
}

pub fn Download.ways_to_read(self) -> List<Rows> {
  claim every order: Rows {
    result.has(order)
      == (order == @rows
        or @other_orders.has(order)
        or (@is_reversible and order == @rows.reversed()))
  }

  var orders = [@rows] + @other_orders
  if @is_reversible { orders.push(@rows.reversed()) }
  orders
}

// A file is read from its top or its bottom, or else in order of date.
pub spec fn is_way_to_read(order: [Row], listed: [Row]) -> Bool {
  opaque
  order == listed or order == listed.reversed() or is_by_date(order)
}

// The days are listed newest first, and add up if each day's rows are read from the top.
spec fn adds_up_by_days(listed: [Row]) -> Bool {
  is_by_date(listed.reversed()) and is_continuous(sorted_by_date(listed))
}

// The rows add up, and none is dated more than 7 days before one that's ahead of it.
spec fn could_be_posted(all: [Row]) -> Bool {
  is_continuous(all) and every at in 0..all.size {
    every ahead in 0..at { time.days_between(all[at].date, all[ahead].date) <= 7 }
  }
}

fn is_posting_order(all: [Row]) -> Bool { adds_up(all) and backdating.is_within_limit(all) }
fn could_be_filled(all: [Row]) -> Bool { not adds_up(all) and backdating.is_within_limit(all) }

// If the balance comes back, sorting by date may make rows add up that already did as they were
// listed, or that just lack a row which another download has.
fn could_still_be_right(all: [Row]) -> Bool {
  is_posting_order(all) or (is_in_date_order(all) and count_gaps(all) == 1)
}

fn guess_from_dates(name: Str, listed: Rows) -> Download {
  claim is_permutation(result.rows, listed) and result.other_orders.is_empty()
  claim is_way_to_read(result.rows, listed)
  claim if is_continuous(listed) and listed[0].date < listed[listed.size - 1].date {
    result.rows == listed
  }

  claim if adds_up_by_days(listed) or adds_up_by_days(listed.reversed()) {
    is_continuous(result.rows) and is_by_date(result.rows)
  }

  backward = listed.reversed()
  (first, last) = (listed[0].date, backward[0].date)
  proof first_and_last_bound_the_dates(listed)
  proof first_and_last_bound_the_dates(backward)
  if first != last {
    prove if is_by_date(listed) { first < last }
    prove if is_by_date(backward) { last < first }
    prove backward.reversed() == listed
    return Download { name, rows: best_order(if first < last { listed } else { backward }) }
  }

  prove if is_by_date(listed) or is_by_date(backward) {
    every row in listed { row.date == first }
  }

  prove if is_by_date(listed) or is_by_date(backward) {
    is_by_date(listed) and is_by_date(backward)
  }

  (gaps, gaps_backward) = (count_gaps(listed), count_gaps(backward))
  Download {
    name,
    rows: if gaps <= gaps_backward { listed } else { backward },
    is_reversible: gaps == gaps_backward,
  }
}

proof fn first_and_last_bound_the_dates(all: [Row]) {
  claim if is_by_date(all) {
    every row in all { all[0].date <= row.date <= all[all.size - 1].date }
  }

  if all.size > 1 and is_by_date(all) { first_and_last_bound_the_dates(all[1..]) }
}

// The first and last dates can mislead. Some banks list the days one way and each day's rows the
// other way, and a backdated row may be at one end. A single gap may be real and close by chance,
// so another order has to close more, unless it only turns each day around and then adds up.
fn best_order(by_dates: [Row]) -> List<Row> {
  claim is_permutation(result, by_dates)
  claim result == by_dates or result == by_dates.reversed() or is_by_date(result)
  claim if is_continuous(by_dates) { result == by_dates }
  claim if adds_up_by_days(by_dates.reversed()) { is_continuous(result) and is_by_date(result) }

  if adds_up(by_dates) { return by_dates }

  prove by_dates.reversed().reversed() == by_dates
  if with_days_turned(by_dates) is some(turned) { return turned }

  backward = by_dates.reversed()
  turned = sorted_by_date(backward)
  is_backward = has_believable_dates(backward) and count_gaps(backward) < count_gaps(turned)
  other = if is_backward { backward } else { turned }
  if count_gaps(other) + 1 < count_gaps(by_dates) { other } else { by_dates }
}

// Dates step back at a backdated row, and forward again after it unless it's the last.
fn has_believable_dates(all: [Row]) -> Bool {
  var steps_back = 0, steps_forward = 0
  for at in 1..all.size {
    if all[at].date < all[at - 1].date { steps_back += 1 }
    if all[at].date > all[at - 1].date { steps_forward += 1 }
  }

  steps_back <= steps_forward + 1
}

// Whether most rows would add up if their amounts were negated, in whichever direction they've
// been read. A few may do so by chance.
pub fn Download.has_wrong_signs(self) -> Bool {
  var count = 0
  for at in 1..@rows.size {
    (a, b) = (@rows[at - 1], @rows[at])
    if a.key().meets_if_negated(b.key()) and not b.follows(a) { count += 1 }
  }

  count > max(@rows.size / 2, too_many_for_chance)
}

pub fn Download.first_date(self) -> Date { @rows[0].date }
pub fn Download.last_date(self) -> Date { @last_row().date }
pub fn Download.last_row(self) -> read Row { @rows[@rows.size - 1] }
