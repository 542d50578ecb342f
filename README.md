# stitch

stitch is for a bookkeeper who has a folder of statement downloads from one account, with dates that
overlap. It joins them into one history, and says where a download must be missing.

It lines up the overlaps by their order, dates, amounts and running balances, and never by their
descriptions. So a row that the bank reworded appears once, and two identical purchases both survive. It
never invents a row to close a gap, and never changes your downloads.

    stitch FOLDER --profile FILE [--out FILE] [--settle DAYS] [--from DATE] [--to DATE]

## Joining a folder
You need the downloads as CSV files with a running balance, and a *profile*, which is a short file that
names their columns. [example/downloads](example/downloads) has three downloads. This is one of them:

    $ cat example/downloads/january.csv
    Date,Description,Amount,Balance
    01/05/2026,Client payment,"1,200.00","1,700.00"
    01/30/2026,POS 4411 CAFE,(4.50),"1,695.50"
    01/30/2026,POS 4411 CAFE,(4.50),"1,691.00"

The profile's first five lines are all that such a file needs. The rest is for export.csv, which has
other headings, runs newest first and calls those two purchases "Corner Café".

    $ cat example/bank.profile
    date = Date
    description = Description
    amount = Amount
    balance = Balance
    date format = MM/DD/YYYY

    # The bank's other export.
    [export*.csv]
    date = Booked
    description = Text
    debit = Debit
    credit = Credit
    balance = Balance
    date format = DD.MM.YYYY
    decimal = comma

Run `stet build` at the top of this project, which builds the command as tmp/main. Then run it:

    $ tmp/main example/downloads --profile example/bank.profile
    date,description,amount,balance,gap_before,sources
    2026-01-05,Client payment,1200.00,1700.00,,january.csv:2
    "2026-01-30","POS 4411 CAFE","-4.50","1695.50","","january.csv:3 export.csv:6"
    "2026-01-30","POS 4411 CAFE","-4.50","1691.00","","january.csv:4 export.csv:5"
    "2026-02-02","Rent","-900.00","791.00","","export.csv:4"
    "2026-04-01","Rent","-900.00","341.00","450.00","april.csv:2"
    gap: 2026-02-02 to 2026-04-01: a download is missing, worth 450.00 net
      the balance is 791.00 after export.csv:4, but 1241.00 before april.csv:2
    5 rows from 3 downloads, 2026-01-05 to 2026-04-01; 2 repeats merged; 1 gap

The first six lines are the history, which goes to standard output, or to the file that `--out` names.
Its `sources` column has each file and line where a row was seen. A *gap* is a place where a balance
isn't the previous one plus the row's amount, and `gap_before` is the net amount that's missing there.

The last three lines are the report, which goes to standard error. Here it says to download February 2
to April 1. It may also have notes on rows that you should check.

| Exit code | Meaning |
|-|-|
| 0 | The history was written, and no gap was reported. |
| 1 | The history was written, and a gap was reported. |
| 2 | An option, the profile or a download can't be used. Nothing was written. |
| 3 | Two downloads disagree, so they can't both be right. Nothing was written. |
| 4 | The history couldn't be written. |

## Writing a profile
| Setting | Value |
|-|-|
| `date`, `balance` | Each names a column. Both are required. |
| `amount`, or `debit` and `credit` | Name one signed column, or one for money out and one for money in. |
| `description` | This names a column. Repeat the setting to join several. |
| `date format` | Write it with `DD`, `MM` or `MMM` (Jan), and `YYYY` or `YY`. The default is `YYYY-MM-DD`. |
| `decimal` | This is `point`, the default, or `comma`. |
| `negate` | Give `amount` or `balance`, for a card whose balance moves against its amounts. If nearly every row has a gap, or overlapping downloads are refused, you may need this. |
| `skip` | This leaves out rows in which a whole cell matches, as in `skip = Opening balance*`. It may be repeated. |

- Name each column by its heading. For files with no header, give every column as a number, counting
  from 1.
- The settings at the top are for `*.csv`. A line such as `[export*.csv]` starts a section with settings
  of its own. The sections that fit a file's name are tried in their order, and the top settings last.
  One whose headings aren't in the file is passed over.
- You don't have to give the encoding, the separator (comma, semicolon, tab or bar) or the order of the
  rows. The days may even run one way and each day's rows the other.
- `-5`, `(5.00)`, `5.00-` and `5.00 DR` are all negative. Thousands separators and `$ € £ ¥ ₹` are
  allowed. In a `debit` column, the sign that most debits have means money out, and the other marks a
  reversal.
- Every row needs a date, an amount and a balance, so pending rows and totals need a `skip` setting. The
  bank's letterhead above the header is ignored.

A row that can't be read stops the command with its file and line. So does damage that would hide a row:
an export that was pasted above another's header, a lost line break, or two stray quotes.

## Backdated rows
A bank may date a purchase by the day it was made, but run the balance in the order of posting. The
history follows the balances, so its dates can step back. This needs no option. The limit on backdating
is 7 days.

## Writing one period
`--from DATE` leaves out the history before that day, and `--to DATE` the history after it. Both days
are in the period, and either option may be given alone. DATE is `YYYY-MM-DD`, whatever the profile's
date format, and `--from` can't be later than `--to`.

    $ tmp/main example/downloads --profile example/bank.profile --from 2026-01-01 --to 2026-01-31
    date,description,amount,balance,gap_before,sources
    2026-01-05,Client payment,1200.00,1700.00,,january.csv:2
    "2026-01-30","POS 4411 CAFE","-4.50","1695.50","","january.csv:3 export.csv:6"
    "2026-01-30","POS 4411 CAFE","-4.50","1691.00","","january.csv:4 export.csv:5"
    3 of 5 rows written; no gaps

The whole folder is still read and joined. A gap is reported if any of its days is in the period, so
February and March both have the example's gap. A period with no rows gives just the header.

A backdated row goes by its date, so it's in just one month. If leaving it out makes the written balances
jump, that's a gap too, in `gap_before`, the report and the exit code. Its line says `rows dated outside
the period come between`, and doesn't mean that a download is missing.

## Replacing rows that hadn't settled
After you download, the bank may reorder that day's rows, settle a hold for another amount or drop it.
The next download then disagrees. With `--settle DAYS`, from 1 to 31, the newer download replaces the
older one's rows from where the two part, if all of those are dated in its last DAYS days.

    $ tmp/main example/unsettled --profile example/bank.profile --settle 3
    date,description,amount,balance,gap_before,sources
    2026-01-28,Client,500.00,1500.00,,jan.csv:2
    "2026-01-29","Rent","-900.00","600.00","","jan.csv:3 feb.csv:2"
    "2026-01-30","Fuel","-62.40","537.60","","feb.csv:3"
    "2026-01-30","Cafe","-4.50","533.10","","feb.csv:4"
    "2026-02-02","Fee","-5.00","528.10","","feb.csv:5"
    replaced: jan.csv:4 2026-01-30 "Cafe" -4.50: now feb.csv:4
    replaced: jan.csv:5 2026-01-30 "Fuel hold" -50.00: check, feb.csv has no row of that amount
    5 rows from 2 downloads, 2026-01-28 to 2026-02-02; 1 repeat merged; 2 rows replaced; no gaps

The report has a line for each replaced row. It says `now` and names the row that it seems to have
become, or says `check` if there's none. What's left may still have gaps, or disagree.

## Limits
The limits that you're likeliest to meet come first.

### What balances can't show
- Nothing shows that rows are missing before the first row or after the last. So a month that's only
  partly downloaded looks complete, and with `--from` or `--to` the report doesn't give the history's
  dates.
- Missing rows that add up to zero leave no gap. The report has a note where two downloads meet with no
  row in common. But if a purchase was made again and its refund is missing, the two purchases can be
  merged with no note.
- Keep one account in a folder. Two can be joined as one, with exit code 0, if one ends on the balance
  that the other starts from.

### Profiles
- `skip = Total*` also skips a purchase at TOTAL WINE. If that's the last row there's no gap, and the
  report gives only its line number.
- No profile reads a card whose purchases have no sign and whose payments end in `CR`. Both are read as
  positive, so each payment shows as a gap.
- If most of a profile's debits are reversals, even a lone one, they're read as money out. A bank that
  changed the sign of its debits needs a section for those files.

### Rows that hadn't settled
- If a hold settles for another amount just before the overlap, the overlap is listed twice, with or
  without `--settle`. The report says that a download is missing, and doesn't warn of the repeats.
- `--settle` takes the download whose latest date is later as the newer, whatever the files' names and
  times. If two end on the same date, or their dates don't overlap, neither replaces the other.
- A refund that's missing where two downloads meet can look like a dropped hold. `--settle` then replaces
  the real purchase, and reports no gap, though the purchase's line says `check`.
- If the bank reordered a purchase and its refund, `--settle` may list them twice. The report notes the
  day, and the exit code may be 0.

### Refunds, sweeps and rows of 0.00
These bring the balance back to an earlier value, so that the rows can add up in several ways.
- Downloads can be refused, or a row listed twice, where a day has a refund, a sweep or a row of 0.00,
  and either that day adds up both ways or a download lacks a row.
- If a date, amount and balance come up again and no download has both rows, that may be one row listed
  twice. The report notes it, and the exit code may be 0.
- Complete downloads can be refused if a purchase is refunded and made again on the day where three of
  them meet. Taking one out, as the message suggests, can lose the refund and the second purchase unseen.
- A download can be said to be missing if a row is backdated past a purchase and its refund, or if a row
  of 0.00 is backdated. That's mostly with daily downloads.
- A download of just a row and its backdated reversal can be refused, though another shows its order.
- A missing download can be hidden if the balance comes back around it, as on an account that's swept to
  zero. The others are then joined out of date order with no gap, and the report only notes the join.
- If the balance comes back again and again, most of all among backdated rows, you may get a false gap or
  disagreement. If rows elsewhere in the folder hadn't settled or disagree, `--settle` may also replace
  rows that needn't be.

### Backdated rows
- A row that's backdated by more than 7 days may give a gap or a disagreement.
- A bank that sorts its files by date, but runs its balances in the order of posting, can't be used. One
  backdated row gives three gaps, and overlapping downloads are refused.
- A backdated row beside a real gap is placed by its date. That can show as several gaps for one missing
  download, or as a disagreement.
- A period can lack a row and report no gap, if the rows on both sides of it are dated outside the period.
- A download whose amounts are all equal, such as two identical purchases of which the second is
  backdated, can give a false gap or disagreement unless another download vouches for its order.

### Damaged files
A file that isn't UTF-8, or UTF-16 with a byte-order mark, is read as Windows-1252. So one bad byte
garbles every accent, with no note. The damage below only shows if it leaves a gap.
- An unquoted `1,095.00` gives a wrong figure if it spills into a cell that the row leaves blank and the
  profile doesn't name. With no header, a cell too many also can't be seen if every row has one, or if it
  falls where the row would have been blank.
- Rows above the header pass for letterhead if the profile has no format for them, or if their format has
  headings and their own header is missing. So does a row there whose date or amount is damaged, or any
  damaged row that has no header above it.
- A skipped line can swallow a row if the two together are no wider than a row. In a file with no header,
  one that has no date can also swallow the row before it. The report lists the skipped line.
- Two stray quotes pass for a description of several lines if one of the two rows is damaged in another
  way too. Two on one line pass for a description with separators in it.

### Time
A year of downloads usually takes seconds at most, and `--settle` takes up to two or three times as long.
But at 60 to 100 rows a day, with some of them backdated, these can take many minutes:
- Daily downloads that hadn't settled are slow to refuse without `--settle`. They're slow with it too, if
  the bank only ever reorders rows.
- Daily downloads are slow if the profile lacks a `negate` that it needs, and a few amounts keep coming up.
- One download of the money in and another of the money out are slow, and can take gigabytes of memory.
- Short pages are slow on an account that's swept to zero after each row.

## What's proved, and what's only tested
The proofs are about the rows as they were read, and what's written from them. Here "the history" is
the whole history, before `--from` and `--to` choose a period of it. It's made of the rows that
`--settle` didn't replace.

### Proved
- **Reading.** Each file that a profile is for is read, unless it's hidden or is the profile. Each
  CSV record below the header is blank, is skipped by the profile, becomes one row or stops the
  command. No row has a filled cell beyond the header, or with no header, beyond both the profile's
  columns and the shortest row.
- **Amounts.** A row's amount and balance are the digits of its cells, to the cent, with the sign
  that's written there and the profile's `negate`. Money out has the sign that most debits have in all
  the downloads that its profile reads, or on a tie, in its own file.
- **Replacing.** Each row that was read is either kept for the history or replaced, never both. Once
  the history is written, the report has a line with each replaced row's file and line. A row is only
  replaced with `--settle`, within its download's last DAYS days, and by a download with a later date.
  Only a download's end is cut off. If it was read against the direction that adds up, that's its end in
  that direction. A folder that has no gap without the option has nothing replaced,
  so it gives the same history.
- **No row that was read is lost, and none is invented.** Each is a source of exactly one row of the
  history, with the same date, amount and balance. Identical purchases within one download all survive.
  Each row of the history is a copy of one that was read.
- **Order within a download.** Its rows stay in the order of its file or in date order, or in the
  reverse of one of those. If they add up from the top or the bottom, within the limit on backdating,
  the download is first read in an order that adds up. The exception is one of equal amounts that no
  other vouches for. If its days run one way and add up with each day's rows the other way, it's first
  read in date order, with no gap. Joining may still change that order, and that it ends up right is
  only tested.
- **Gaps.** Each balance of the history equals the previous one plus the row's amount, or that row has
  a gap of exactly the difference. No other row has one.
- **Periods.** Each row that's dated in the period is written once, in the history's order, and no
  other is. A gap of the history is reported if one of its days is in the period. If a written balance
  doesn't add up from the line above, `gap_before` has the difference and a gap is reported there. No
  other gap is reported.
- **Output.** Apart from quotes and apostrophes, the CSV has one line for each row of the period, with
  its date, description, amount, balance and `gap_before`. The report has the dates and net amount of
  each of the period's gaps, and counts them. Once the rows are written, the exit code is 1 if there's
  such a gap, and 0 if not. With 2 or 3, nothing was written.
- **Files.** Only the step that writes the history can change a file, and it only runs once `--out`
  has been checked.

### Checked on every run
The checks are proved to be enough for these two rules. A history that fails them isn't written.
- The history has no gap just before a row that a download shows adding up from its previous row. A
  period may have one there, where it leaves out a row.
- Two rows of the history only have the same date, amount and balance if something shows that both
  happened: one download has both, or no gap lies between them, or each adds up from the row before it.

### Proved if the balance never comes back
These follow from the rules above, if the account's balance never comes back to an earlier value and no
download lists a row twice. One refund that undoes the row before it, or one row of 0.00, is enough to
put a folder outside this.
- If the bank changed no row between downloads, no row is listed twice, whatever is missing and however
  rows are backdated.
- If the downloads also hold every row and the history has no gap, it has the bank's dates, amounts
  and balances row for row, in posting order. For this, a period with no gap isn't enough.
- If two downloads each go on from the same balance with a different row, as when a pending payment
  settled for another amount, no history is written. Both have to show a row that ends on that balance
  just before it, each has to be readable in only one order, and the two versions can't reach the same
  balance again. Otherwise both versions may be written.

### Only tested
- It's only tested that good input isn't refused, that the command doesn't crash, and how long it takes.
- The steps before a row is read are only tested. Those are reading the options and the profile,
  decoding a file, choosing its profile, finding its header and columns, splitting it into records,
  matching patterns, and reading dates and descriptions. So is the sign of money out, if a file's own
  debits tie too.
- Tests damage generated files of many formats. They check that a row is refused if it's above the header,
  is swallowed by that or by a skipped line, or lies between two stray quotes. Others check that an amount
  is refused if it has the other decimal mark or odd groups of digits.
- Tests cut generated ledgers of up to 300,000 rows into downloads, with and without backdated rows. They
  check that complete downloads give no gap and no disagreement, within the limit on backdating.
- Where there's a gap or balances repeat, the order of the downloads is only tested. So is the rule that
  the longest overlap is taken, and that a shared row appears once or else the report has a note.
- Other kinds of disagreement are only tested, as are which two rows are named and the warning to check
  for rows listed twice.
- Tests compare what `--settle` replaces with a slow model, and generated downloads with their ledger. It
  isn't proved that it replaces any row, which rows or by which download, that none comes before the
  place where the two part, or which row `now` names.
- The CSV's header, quoting and `sources` column are only tested, as are the file that `--out` saves and
  the check that it isn't the profile or in the folder.
- Printing the report is only tested, as are its notes, a gap's cause and the last line's counts of rows.

[NOTES.md](NOTES.md) has the finer rules, and [AGENTS.md](AGENTS.md) is a guide to the code.
