// A file's rows as the bank wrote them, and the amounts that they stand for.
import time { Date }
import ./downloads
import ./money { Figure, Money }
import ./profiles { Mistake, Profile }
import ./rows { Row, count_gaps }

// In a file with one column for amounts, that's the `credit`, and every debit is 0.
pub data RawRow {
  date: Date,
  description: Text,
  debit: Figure,
  credit: Figure,
  balance: Figure,
  line: Int,
}

// The rows are in the order of the file. Only the profile's `skip` settings leave any out.
// `lead` is how many more of the debits are positive than negative.
pub type Listing {
  pub readonly profile: Profile,
  pub readonly raw_rows: List<RawRow>,
  pub readonly skipped_lines: List<Int>,
  lead: Int,
}
  claim @lead == lead_in(@raw_rows)

pub fn Listing.new(
  take profile: Profile,
  take raw_rows: List<RawRow>,
  take skipped_lines: List<Int>,
) -> Listing {
  lead = raw_rows.count(row => row.debit > 0) - raw_rows.count(row => row.debit < 0)
  Listing { profile, raw_rows, skipped_lines, lead }
}

// `all` has every file of the folder, including this one.
pub fn Listing.rows(self, all: [Listing]) -> List<Row> {
  claim if succeeds { @gives(result, all) }

  @rows_if(@has_negative_debits(all))
}

// The sign that means money out is the one that most debits have, in all the files that this
// profile reads. On a tie, it's one that at least half of this file's have.
pub spec fn Listing.gives(self, given: [Row], all: [Listing]) -> Bool {
  shared =
    all.sum(other => if other.profile.line == @profile.line { lead_in(other.raw_rows) } else { 0 })
  deciding = if shared != 0 { shared } else { lead_in(@raw_rows) }
  (deciding >= 0 and @gives_with(1, given)) or (deciding <= 0 and @gives_with(-1, given))
}

spec fn lead_in(all: [RawRow]) -> Int {
  all.count(row => row.debit > 0) - all.count(row => row.debit < 0)
}

spec fn Listing.gives_with(self, debit_sign: Int, given: [Row]) -> Bool {
  given.size == @raw_rows.size and every at, row in given {
    raw = @raw_rows[at]
    (amount, balance) = (raw.credit.units - debit_sign * raw.debit.units, raw.balance.units)
    row.line == raw.line
      and row.date == raw.date
      and row.amount.units == (if @profile.negated == :amount { -amount } else { amount })
      and row.balance.units == (if @profile.negated == :balance { -balance } else { balance })
  }
}

// Some banks write debits with a minus and some without, and the other sign marks a reversal. One
// file may have little else, so it only decides for itself if the profile's debits tie. If its own
// tie too, the balances decide.
fn Listing.has_negative_debits(self, all: [Listing]) -> Bool {
  shared = all.sum(other => if other.profile.line == @profile.line { other.lead } else { 0 })
  if shared != 0 { return shared < 0 }
  if @lead != 0 { return @lead < 0 }

  @raw_rows.any(row => row.debit != 0)
    and @misfit_if(are_debits_negative: true) < @misfit_if(are_debits_negative: false)
}

// How far a file is from adding up, so less is better. Adding up in date order counts first,
// whichever way each day's rows run.
data Misfit { fails_in_date_order: Bool, fewest_gaps: Int }
Misfit is Ordered

fn Listing.misfit_if(self, are_debits_negative: Bool) -> Misfit {
  listed = @rows_if(are_debits_negative)
  backward = listed.reversed()
  Misfit {
    fails_in_date_order: not downloads.adds_up_in_date_order(listed, backward),
    fewest_gaps: min(count_gaps(listed), count_gaps(backward)),
  }
}

fn Listing.rows_if(self, are_debits_negative: Bool) -> List<Row> {
  claim if succeeds {
    @gives_with(if are_debits_negative { -1 } else { 1 }, result)
  }

  @raw_rows.map(raw => {
    money_out: Money = if are_debits_negative { -raw.debit } else { raw.debit }
    amount = Figure.of(raw.credit - money_out)
      else fail Mistake { line: raw.line, message: "the amount is too large" }
    Row {
      date: raw.date,
      description: raw.description,
      amount: if @profile.negated == :amount { -amount } else { amount },
      balance: if @profile.negated == :balance { -raw.balance } else { raw.balance },
      line: raw.line,
    }
  })
}
