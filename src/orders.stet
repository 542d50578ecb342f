// How a download's order is chosen. The steps come in this order, and the first two are enough for
// nearly every file.
//
// 1. `guess_from_dates` goes by the dates at the file's two ends, unless another order has clearly
//    fewer gaps.
// 2. If that guess has gaps, but the file adds up from its top or its bottom, `Download.new` reads
//    it that way. It also notes the Alternatives, which are all that steps 3, 5 and 6 choose from.
// 3. Equal amounts don't get step 2, since wrong signs would look the same. If vouching finds
//    another download that bears them out, they take that order after all, by `vouched_for`.
// 4. --settle looks for tails in the order of `as_posted`, which is the direction that adds up
//    whatever steps 2 and 3 said. A download only keeps that order if its tail is replaced.
// 5. If stitching goes by the balances, it tries the `orders` among the alternatives in two ways:
//    `as_listed`, and `breaks.turned_to_be_filled`.
// 6. If a download `is_reversible` and is a page, weaving adds it whichever way fits better.
part of downloads

// Takes the rows in the order of the file.
pub fn Download.new(name: Str, listed: Rows) -> Download {
  claim is_permutation(result.rows, listed)
  claim every order in [result.rows] + result.alternatives.orders { is_way_to_read(order, listed) }
  claim if is_continuous(listed) and listed[0].date < listed[listed.size - 1].date {
    result.rows == listed and result.alternatives.orders.is_empty()
  }

  claim if could_be_posted(listed) or could_be_posted(listed.reversed()) {
    is_continuous(result.rows) or result.alternatives.if_vouched is not none
  }

  claim if adds_up_by_days(listed) or adds_up_by_days(listed.reversed()) {
    is_continuous(result.rows) and is_by_date(result.rows)
  }

  claim if result.alternatives.if_vouched is some(order) {
    is_way_to_read(order, listed)
      and could_be_posted(order)
      and every row in listed { row.amount == listed[0].amount }
  }

  guess = guess_from_dates(listed, listed.reversed())
  if adds_up(guess) {
    return Download { name, rows: guess, alternatives: alternatives_despite_no_gap(guess, listed) }
  }

  directions: List<Rows> = [listed, listed.reversed()]
  posted: read Rows? = directions.first_where(order => is_posting_order(order))
  if posted is some(order) and not have_one_amount(listed) {
    return Download { name, rows: order, alternatives: Alternatives { orders: [guess] } }
  }

  alternatives = Alternatives {
    is_reversible: shows_no_direction(listed),
    orders: directions.filter(order => order != guess and could_be_filled(order)),
    if_vouched: posted,
  }

  Download { name, rows: guess, alternatives }
}

fn guess_from_dates(listed: Rows, backward: [Row]) -> Rows {
  proved require backward == listed.reversed()
  claim is_permutation(result, listed) and is_way_to_read(result, listed)
  claim if is_continuous(listed) and listed[0].date < listed[listed.size - 1].date {
    result == listed
  }

  claim if adds_up_by_days(listed) or adds_up_by_days(listed.reversed()) {
    is_continuous(result) and is_by_date(result)
  }

  proof first_and_last_bound_the_dates(listed)
  proof first_and_last_bound_the_dates(backward)

  // With the same date at both ends, only the balances can show the direction.
  if ends_on_first_date(listed) {
    prove if is_by_date(listed) or is_by_date(backward) {
      is_by_date(listed) and is_by_date(backward)
    }

    return if count_gaps(listed) <= count_gaps(backward) { listed } else { backward }
  }

  if listed[0].date < backward[0].date {
    with_fewer_gaps(listed, backward)
  } else {
    with_fewer_gaps(backward, listed)
  }
}

// The dates at the ends put `forward` oldest first, but they can mislead. The days may run one way
// and their rows the other, and a backdated row may be at one end.
fn with_fewer_gaps(forward: [Row], backward: [Row]) -> List<Row> {
  proved require backward == forward.reversed()
  claim is_permutation(result, forward)
  claim result == forward or result == backward or is_by_date(result)
  claim if is_continuous(forward) { result == forward }
  claim if adds_up_by_days(backward) { is_continuous(result) and is_by_date(result) }

  prove backward.reversed() == forward
  if adds_up(forward) { return forward }

  days_turned = sorted_by_date(backward)
  if is_in_date_order(forward) and adds_up(days_turned) { return days_turned }

  // A single gap may be real and close by chance, so any other order has to close more.
  is_backward = has_believable_dates(backward) and count_gaps(backward) < count_gaps(days_turned)
  other = if is_backward { backward } else { days_turned[..] }
  if count_gaps(other) + 1 < count_gaps(forward) { other } else { forward }
}

// Dates step back at a backdated row, and forward again after it unless it's the last.
fn has_believable_dates(all: [Row]) -> Bool {
  var steps_back = 0, steps_forward = 0
  for at in 1..all.size {
    if all[at].date < all[at - 1].date { steps_back += 1 }
    if all[at].date > all[at - 1].date { steps_forward += 1 }
  }

  steps_back <= steps_forward + 1
}

// Whether the file lists its days in order and adds up like that, whichever way each day's rows
// run.
pub fn adds_up_in_date_order(listed: Rows, backward: [Row]) -> Bool {
  proved require backward == listed.reversed()

  if not is_in_date_order(listed) and not is_in_date_order(backward) { return false }

  guess = guess_from_dates(listed, backward)
  adds_up(guess) and is_in_date_order(guess)
}

// A guess that adds up may still be wrong if the balance comes back, as after a refund.
fn alternatives_despite_no_gap(guess: Rows, listed: Rows) -> Alternatives {
  claim every order in result.orders { order == listed or order == listed.reversed() }
  claim result.if_vouched is none and if guess == listed { result.orders.is_empty() }

  is_short = backdating.can_be_posted_after(guess[0].date, guess[guess.size - 1].date)
  var alternatives = Alternatives {
    is_reversible: shows_no_direction(listed) or (is_short and is_posting_order(guess.reversed())),
  }

  if guess == listed { return alternatives }

  backward = listed.reversed()
  if guess != backward {
    if could_still_be_right(listed) { alternatives.orders.push(listed) }
    if could_still_be_right(backward) { alternatives.orders.push(backward) }
  }

  alternatives
}

// If the balance comes back, sorting by date may make rows add up that already did as they were
// listed, or that just lack a row which another download has.
fn could_still_be_right(all: [Row]) -> Bool {
  is_posting_order(all) or (is_in_date_order(all) and count_gaps(all) == 1)
}

fn is_posting_order(all: [Row]) -> Bool { adds_up(all) and backdating.is_within_limit(all) }
fn could_be_filled(all: [Row]) -> Bool { not adds_up(all) and backdating.is_within_limit(all) }

fn ends_on_first_date(listed: Rows) -> Bool { listed[0].date == listed[listed.size - 1].date }

fn shows_no_direction(listed: Rows) -> Bool {
  ends_on_first_date(listed) and count_gaps(listed) == count_gaps(listed.reversed())
}

// Returns the download as it would have been read if its amounts differed.
pub fn Download.vouched_for(self) -> Download {
  order = @alternatives.if_vouched else return self
  Download { name: @name, rows: order, alternatives: Alternatives { orders: [@rows] } }
}

// Returns the download in the order that adds up, even if it isn't read that way because no other
// vouches for it, or because of the limit on backdating.
pub fn Download.as_posted(self) -> Download {
  claim result.name == @name and is_permutation(result.rows, @rows)
  claim if @alternatives.if_vouched is some(order) {
    result.rows == order
  } else if is_continuous(@rows) or not is_continuous(@rows.reversed()) {
    result == self
  } else {
    result.rows == @rows.reversed()
  }

  if @alternatives.if_vouched is not none { return @vouched_for() }
  if adds_up(@rows) { return self }

  backward = @rows.reversed()
  if adds_up(backward) {
    Download { name: @name, rows: backward, alternatives: Alternatives { orders: [@rows] } }
  } else {
    self
  }
}

// A download that adds up as it's listed is sorted by date if it adds up that way too. This returns
// the downloads with that undone, or none if there's no such download.
pub fn as_listed(all: [Download]) -> List<Download>? {
  claim if result is some(turned) { are_turned(turned, all) }

  if not all.any(download => download.alternatives.orders.any(order => adds_up(order))) {
    return none
  }

  all.map(download => {
    order = download.alternatives.orders.first_where(order => adds_up(order)) else download.rows
    Download.in_order(download.name, order, download.alternatives.is_reversible)
  })
}

pub fn Download.ways_to_read(self) -> List<Rows> {
  claim every order: Rows {
    result.has(order)
      == (order == @rows
        or @alternatives.orders.has(order)
        or (@alternatives.is_reversible and order == @rows.reversed()))
  }

  var orders = [@rows] + @alternatives.orders
  if @alternatives.is_reversible { orders.push(@rows.reversed()) }
  orders
}

// Each download is as it was given, or in one of its other orders.
pub spec fn are_turned(turned: [Download], given: [Download]) -> Bool {
  turned.size == given.size and every index, download in turned {
    (download.rows == given[index].rows or given[index].alternatives.orders.has(download.rows))
      and download.alternatives.is_reversible == given[index].alternatives.is_reversible
      and download.alternatives.orders.is_empty()
  }
}

// A file is read from its top or its bottom, or else in order of date.
pub spec fn is_way_to_read(order: [Row], listed: [Row]) -> Bool {
  opaque
  order == listed or order == listed.reversed() or is_by_date(order)
}

// The days are listed newest first, and add up if each day's rows are read from the top.
spec fn adds_up_by_days(listed: [Row]) -> Bool {
  is_by_date(listed.reversed()) and is_continuous(sorted_by_date(listed))
}

// The rows add up, and none is dated more than 7 days before one that's ahead of it.
spec fn could_be_posted(all: [Row]) -> Bool {
  is_continuous(all) and every at in 0..all.size {
    every ahead in 0..at { time.days_between(all[at].date, all[ahead].date) <= 7 }
  }
}

proof fn first_and_last_bound_the_dates(all: [Row]) {
  claim if is_by_date(all) {
    every row in all { all[0].date <= row.date <= all[all.size - 1].date }
  }

  if all.size > 1 and is_by_date(all) { first_and_last_bound_the_dates(all[1..]) }
}
