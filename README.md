# stitch

Joins a folder of overlapping statement downloads into one history, and says where a download is
missing. Overlaps are lined up by sequence, date, amount and running balance, never by description.
So a reworded row appears once, and two identical purchases both survive.

    stitch FOLDER --profile FILE [--out FILE] [--settle DAYS] [--from DATE] [--to DATE]

`stet build` builds it as tmp/main. To try the example:

    $ tmp/main example/downloads --profile example/bank.profile
    date,description,amount,balance,gap_before,sources
    2026-01-05,Client payment,1200.00,1700.00,,january.csv:2
    "2026-01-30","POS 4411 CAFE","-4.50","1695.50","","january.csv:3 export.csv:6"
    "2026-01-30","POS 4411 CAFE","-4.50","1691.00","","january.csv:4 export.csv:5"
    "2026-02-02","Rent","-900.00","791.00","","export.csv:4"
    "2026-04-01","Rent","-900.00","341.00","450.00","april.csv:2"
    gap: 2026-02-02 to 2026-04-01: a download is missing, worth 450.00 net
      the balance is 791.00 after export.csv:4, but 1241.00 before april.csv:2
    5 rows from 3 downloads, 2026-01-05 to 2026-04-01; 2 repeats merged; 1 gap

The history goes to standard output or `--out`, and the report to standard error. `gap_before` is
the net amount that's missing before a row, and `sources` has each file and line where the row was
seen. Keep one account in a folder.

| Exit code | Meaning |
|-|-|
| 0 | The history was written, and no gap was reported. |
| 1 | The history was written, and a gap was reported. |
| 2 | An option, the profile or a download can't be used. Nothing was written. |
| 3 | Two downloads contradict each other. Nothing was written. |
| 4 | The history couldn't be written. |

## One period
`--from DATE` leaves out the history before that day, and `--to DATE` the history after it. Both days
are in the period, and either option may be given alone. DATE is `YYYY-MM-DD`, whatever the profile's
date format, and `--from` can't be later than `--to`.

    $ tmp/main example/downloads --profile example/bank.profile --from 2026-01-01 --to 2026-01-31
    date,description,amount,balance,gap_before,sources
    2026-01-05,Client payment,1200.00,1700.00,,january.csv:2
    "2026-01-30","POS 4411 CAFE","-4.50","1695.50","","january.csv:3 export.csv:6"
    "2026-01-30","POS 4411 CAFE","-4.50","1691.00","","january.csv:4 export.csv:5"
    3 of 5 rows written; no gaps

- **The whole folder is still read and joined,** so bad input or a disagreement stops the command,
  whatever its date. The report's notes and `replaced:` lines are about the whole folder too.
- **A gap is reported if any day between its two dates, those included, is in the period,** even if
  the rows beside it aren't written. So February and March both have the example's gap, and exit with 1.
- **A period with no rows** gives just the header.
- **A backdated row goes by its date,** so it's in just one month. But a row that's dated outside the
  period may have been posted between two that are in it. The written balances then jump, so that's a
  gap too, in `gap_before`, the report and the exit code. Its line says `rows dated outside the period
  come between`, and doesn't mean that a download is missing.

## Rows that hadn't settled
After you download, the bank may reorder that day's rows, settle a hold for another amount or drop it.
The next download then disagrees. With `--settle DAYS`, from 1 to 31, it replaces those rows instead:

    $ tmp/main example/unsettled --profile example/bank.profile --settle 3
    date,description,amount,balance,gap_before,sources
    2026-01-28,Client,500.00,1500.00,,jan.csv:2
    "2026-01-29","Rent","-900.00","600.00","","jan.csv:3 feb.csv:2"
    "2026-01-30","Fuel","-62.40","537.60","","feb.csv:3"
    "2026-01-30","Cafe","-4.50","533.10","","feb.csv:4"
    "2026-02-02","Fee","-5.00","528.10","","feb.csv:5"
    replaced: jan.csv:4 2026-01-30 "Cafe" -4.50: now feb.csv:4
    replaced: jan.csv:5 2026-01-30 "Fuel hold" -50.00: check, feb.csv has no row of that amount
    5 rows from 2 downloads, 2026-01-28 to 2026-02-02; 1 repeat merged; 2 rows replaced; no gaps

- **Which is newer.** A download is newer if its latest date is later. On a tie, neither replaces the
  other.
- **Where two part.** That's where a row of each starts from the same balance, the two differ in date
  or amount, and either both follow the same shared row or one is the first of its download. Each is
  taken in the direction that adds up, even against its dates.
- **What's replaced.** The older one's rows from there on are left out, if all of them are dated in its
  last DAYS days, of which its latest date is day 1. Otherwise none is. Nothing is replaced where the
  two already join with no gap, directly or through other downloads. If a download adds up in just one
  order, no row is replaced that comes before the parting in that order.
- **If there's a choice.** Of several partings, the one that replaces the fewest rows and lets the two
  line up counts. Of several newer downloads, it's the one that replaces most, then the newest, then the
  first by name. Each is taken whole, so a row that replaces another may be replaced too.
- **The report** has a line for each replaced row, which isn't in `sources`. `now` names the newer
  download's first row, from where they part, that has the same amount, is dated within 7 days either
  way and wasn't named for an earlier row of that tail. If there's none, the line says `check`.

What's left is joined as usual, and may still have gaps or disagree. The limits are:
- **Newer is judged by dates alone.** File names and times don't count, so of two downloads that end on
  the same date, neither is newer.
- **A missing refund** on the day where two downloads meet can look like a dropped hold. The purchase is
  then replaced, and no gap is reported.
- **A purchase and its refund that the bank reordered may be listed twice,** since the fewest rows are
  replaced. The report notes the day, and the exit code may be 0.
- **Downloads whose dates don't overlap keep their gap.** The newer one's earliest date must be no later
  than the older one's latest.
- **If the balance keeps coming back** around a join, most of all among backdated rows, it may take the
  whole folder to show that two downloads join. If rows elsewhere in it hadn't settled or disagree,
  that can be missed, and rows are replaced that needn't be.
- **Time.** A year of daily downloads takes one to two times as long as a year that needs no replacing,
  or up to three if the balance comes back all day long. If the bank only ever reorders rows, the folder
  is first stitched as it is. With 100 rows a day, some of them backdated, that can take minutes.

## Backdated rows
A bank may date a purchase by the day it was made, but run the balance in the order of posting. The
history follows the balances, so its dates can step back.

- Where rows of other downloads fill a break in a download, so that the balances join at both ends,
  they go in that break.
- A download that adds up in just one direction is read that way.

If a download's amounts are all equal, wrong signs would look just the same. So it's only read against
its dates if another download vouches for it. That one has to add up, have amounts that differ, and
share a row with it or meet its balance at either end. With no such download it stays in date order, so
two identical purchases, the second of them backdated, can give a false gap or disagreement.

**The limit is 7 days.** These rules apply where they leave no row dated more than 7 days before a row
that's ahead of it in that break or download. A break includes the row on each side of it, and
exactly 7 days is within the limit. Beyond it, you may get a gap or a disagreement.

Where balances repeat, so that several orders add up, date order is kept if it's one of them, unless
the other downloads fit the file's own order better. If they repeat again and again among backdated
rows, the command can miss the order that adds up, and report a gap or a disagreement.

There are three more limits:
- **A balance that comes back around a missing download** can look just like a backdated row, most
  often on an account that's swept to zero. The downloads are then joined out of date order with no
  gap, and the report only notes the join.
- **A backdated row beside a real gap** is placed by its date. That can show as several gaps for one
  missing download, or as a disagreement.
- **A repeat that no download shows** may be one shared row listed twice, or a purchase that was
  refunded and made again. So if a date, amount and balance come up again, and no download has both
  rows, the history is written with a note for that day, and the exit code may be 0.

## Profiles
A profile names the columns by their headings:

    date = Date
    description = Description
    amount = Amount
    balance = Balance
    date format = MM/DD/YYYY

| Setting | Value |
|-|-|
| `date`, `balance` | A column. Both are required. |
| `amount`, or `debit` and `credit` | One signed column, or one for money out and one for money in. |
| `description` | A column. Repeat the setting to join several. |
| `date format` | Made of `DD`, `MM` or `MMM` (Jan), and `YYYY` or `YY`. The default is `YYYY-MM-DD`. |
| `decimal` | `point`, the default, or `comma`. |
| `negate` | `amount` or `balance`, for a card whose balance moves against its amounts. |
| `skip` | Leaves out rows in which a whole cell matches, as in `skip = Opening balance*`. May be repeated. |

- For files with no header, give every column as a number, counting from 1. A row is refused if it has
  a filled cell beyond both the highest of those and the last cell of the file's shortest row, as after
  a lost line break or an unquoted `1,095.00`. Blank and skipped lines don't count. The damage can't be
  seen if every row has it, or if it only spills into a cell that the row would have left blank.
- A profile is for `*.csv`. A line such as `[export*.csv]` starts another, as in
  [the example](example/bank.profile). The sections that fit a file's name are tried in their order,
  and the top settings last. One whose headings aren't in the file is passed over. But top settings
  whose headings are in the file come before a section of column numbers.
- Row order, the separator (comma, semicolon, tab or bar) and the encoding are detected. The days may
  run one way and each day's rows the other.
- Without a `negate` that's needed, nearly every row has a gap, and overlapping downloads may be
  refused. That takes about as long as the right profile would. But a busy year of daily downloads can
  take minutes, if rows are backdated and a few amounts keep coming up.
- `-5`, `(5.00)`, `5.00-` and `5.00 DR` are all negative. Thousands separators and `$ € £ ¥ ₹` are
  allowed.
- In a `debit` column, the sign that most debits have means money out, and the other marks a reversal.
  That's counted over all the downloads that one profile reads, so the top settings and each section
  count apart. A folder of mostly reversals is misread, and a bank that changed its sign needs a
  section for those files.

## Damaged files
Every row is read by itself, is skipped by the profile, or stops the command with exit code 2. The
letterhead above the header is ignored, but these are refused by file and line:
- **A row above the header,** as when two exports were pasted into one file. That goes for any format
  in the profile, even one that isn't for the file's name.
- **A lost line break,** even where the header or a skipped line has swallowed a row.
- **Two stray quotes** that make one record of several rows, whatever the order of the columns. The
  error names the line where the quote opens.

If the damage hides the header itself, the error says that no row has the profile's headings.

Some damage can't be seen. It only shows if it leaves a gap:
- **Rows above the header look like letterhead** if the profile has no format for them, or if their
  format has headings and their own header is missing. So does a row there whose date or amount is
  damaged, or any damaged row that has no header above it.
- **A skipped line can swallow a row** if the two together are no wider than a row. In a file with no
  header, one that has no date can also swallow the row before it. The report lists the skipped line.
- **Two stray quotes look like a description of several lines** if one of the two rows is damaged in
  another way too, such as a bad date. Two on one line look like a description with separators in it.
- **A cell that spills** into a column that the row leaves blank and the profile doesn't name, as an
  unquoted `1,095.00` can, gives a wrong figure. With no header, see also the limits under Profiles.

## What's proved, and what isn't
The proofs are about the rows as they were read, and what's written from them. That good input isn't
refused, that the command doesn't crash and how long it takes are only tested.

Here "the history" is the whole history, before `--from` and `--to` choose a period of it. It's made
of the rows that `--settle` didn't replace.

**Proved**
- **Reading.** Each file that a profile is for is read, unless it's hidden or is the profile. Each
  CSV record below the header is blank, is skipped by the profile, becomes one row or stops the
  command. No row has a filled cell beyond the header, or with no header, beyond both the profile's
  columns and the shortest row.
- **Amounts.** A row's amount and balance are the digits of its cells, to the cent, with the sign
  that's written there and the profile's `negate`. Money out has the sign that most debits have in all
  the downloads that its profile reads, or on a tie, in its own file.
- **Replacing.** Each row that was read is either kept for the history or replaced, never both. Once
  the history is written, the report has a line with each replaced row's file and line. A row is only
  replaced with `--settle`, within its download's last DAYS days, and by a download with a later date.
  Only a download's end is cut off. If it was read against the direction that adds up, that's its end in
  that direction. A folder that has no gap without the option has nothing replaced,
  so it gives the same history.
- **No row that was read is lost, and none is invented.** Each is a source of exactly one row of the
  history, with the same date, amount and balance. Identical purchases within one download all survive.
  Each row of the history is a copy of one that was read.
- **Order within a download.** Its rows stay in the order of its file or in date order, or in the
  reverse of one of those. If they add up from the top or the bottom, within the limit on backdating,
  the download is first read in an order that adds up. The exception is one of equal amounts that no
  other vouches for. If its days run one way and add up with each day's rows the other way, it's first
  read in date order, with no gap. Joining may still change that order, and that it ends up right is
  only tested.
- **Gaps.** Each balance of the history equals the previous one plus the row's amount, or that row has
  a gap of exactly the difference. No other row has one.
- **Periods.** Each row that's dated in the period is written once, in the history's order, and no
  other is. A gap of the history is reported if one of its days is in the period. If a written balance
  doesn't add up from the line above, `gap_before` has the difference and a gap is reported there. No
  other gap is reported.
- **Output.** Apart from quotes and apostrophes, the CSV has one line for each row of the period, with
  its date, description, amount, balance and `gap_before`. The report has the dates and net amount of
  each of the period's gaps, and counts them. Once the rows are written, the exit code is 1 if there's
  such a gap, and 0 if not. With 2 or 3, nothing was written.
- **Files.** Only the step that writes the history can change a file, and it only runs once `--out`
  has been checked.

**Checked on every run,** by checks that are proved to be enough. A history that fails isn't written.
- The history has no gap just before a row that a download shows adding up from its previous row. A
  period may have one there, where it leaves out a row.
- Two rows of the history only have the same date, amount and balance if something shows that both
  happened: one download has both, or no gap lies between them, or each adds up from the row before it.

**Proved from those, if the account's balance never comes back to an earlier value** and no download
lists a row twice. One refund that undoes the row before it, or one row of 0.00, is enough to put a
folder outside this.
- If the bank changed no row between downloads, no row is listed twice, whatever is missing and however
  rows are backdated.
- If the downloads also hold every row and the history has no gap, it has the bank's dates, amounts
  and balances row for row, in posting order. For this, a period with no gap isn't enough.
- If two downloads each go on from the same balance with a different row, as when a pending payment
  settled for another amount, no history is written. Both have to show a row that ends on that balance
  just before it, each has to be readable in only one order, and the two versions can't reach the same
  balance again. Otherwise both versions may be written.

**Only tested**
- Reading the options and the profile.
- Decoding a file, choosing its profile, finding its header and columns, splitting it into records,
  matching patterns, and reading dates and descriptions. Also refusing a row that's above the header,
  swallowed by it or by a skipped line, or between two stray quotes, and an amount with the other
  decimal mark or odd groups of digits. The tests damage generated files of many formats.
- The sign of money out, if a file's own debits tie too.
- That complete downloads give no gap and no disagreement, which takes filling breaks and keeping to
  the limit on backdating. The tests cut generated ledgers of up to 300,000 rows into downloads,
  with and without backdated rows.
- The order of the downloads, where there's a gap or balances repeat.
- Where balances repeat, that the longest overlap is taken, and that a shared row appears once or else
  the report has a note.
- Other kinds of contradiction, and which two rows are named. Also the warning to check for rows
  listed twice, where the bank changed a download's last rows.
- Which rows `--settle` replaces, by which download, and that it replaces any. Also that none comes before
  the parting, and the row that `now` names. The tests compare the choice with a slow model, and
  generated downloads with their ledger.
- The CSV's header, quoting and `sources` column, and the file that `--out` saves. Also that the check
  on `--out` spots the profile, or a file in the folder.
- Printing the report, and the rest of it: the notes, a gap's cause and the last line's counts of rows.

Balances can't reveal missing rows that add up to zero, or anything before the first row or after
the last, even in a period that reaches there. The report has a note where two downloads meet with no
row in common. But if they only seem to share one, as when a purchase was made again and its refund is
missing, the two purchases are merged with no note. [NOTES.md](NOTES.md) has the finer rules, and
[REVIEWS.md](REVIEWS.md) the bugs that reviews found.
