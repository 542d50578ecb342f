# stitch

Joins a folder of overlapping statement downloads into one history, and says where a download is
missing. Overlaps are lined up by sequence, date, amount and running balance, never by description.
So a reworded row appears once, and two identical purchases both survive.

    stitch FOLDER --profile FILE [--out FILE]

`stet build` builds it as tmp/main. To try the example:

    $ tmp/main example/downloads --profile example/bank.profile
    date,description,amount,balance,gap_before,sources
    2026-01-05,Client payment,1200.00,1700.00,,january.csv:2
    "2026-01-30","POS 4411 CAFE","-4.50","1695.50","","january.csv:3 export.csv:6"
    "2026-01-30","POS 4411 CAFE","-4.50","1691.00","","january.csv:4 export.csv:5"
    "2026-02-02","Rent","-900.00","791.00","","export.csv:4"
    "2026-04-01","Rent","-900.00","341.00","450.00","april.csv:2"
    gap: 2026-02-02 to 2026-04-01: a download is missing, worth 450.00 net
      the balance is 791.00 after export.csv:4, but 1241.00 before april.csv:2
    5 rows from 3 downloads, 2026-01-05 to 2026-04-01; 2 repeats merged; 1 gap

The history goes to standard output or `--out`, and the report to standard error. `gap_before` is
the net amount that's missing before a row, and `sources` has each file and line where the row was
seen. Keep one account in a folder.

| Exit code | Meaning |
|-|-|
| 0 | The history is continuous. |
| 1 | The history was written, and has gaps. |
| 2 | An option, the profile or a download can't be used. Nothing was written. |
| 3 | Two downloads contradict each other. Nothing was written. |
| 4 | The history couldn't be written. |

## Backdated rows
A bank may date a purchase by the day it was made, but run the balance in the order of posting. The
history follows the balances, so its dates can step back.

- Where rows of other downloads fill a break in a download, so that the balances join at both ends,
  they go in that break.
- A download that adds up in just one direction is read that way, unless its amounts are all equal.

**The limit is 7 days.** Both rules apply where they leave no row dated more than 7 days before a row
that's ahead of it in that break or download. A break includes the row on each side of it, and
exactly 7 days is within the limit. Beyond it, you may get a gap or a disagreement.

Where balances repeat, so that several orders add up, date order is kept if it's one of them. If they
repeat again and again among backdated rows, the command can miss the order that adds up, and report
a gap or a disagreement.

## Profiles
A profile names the columns by their headings:

    date = Date
    description = Description
    amount = Amount
    balance = Balance
    date format = MM/DD/YYYY

| Setting | Value |
|-|-|
| `date`, `balance` | A column. Both are required. |
| `amount`, or `debit` and `credit` | One signed column, or one for money out and one for money in. |
| `description` | A column. Repeat the setting to join several. |
| `date format` | Made of `DD`, `MM` or `MMM` (Jan), and `YYYY` or `YY`. The default is `YYYY-MM-DD`. |
| `decimal` | `point`, the default, or `comma`. |
| `negate` | `amount` or `balance`, for a card whose balance moves against its amounts. |
| `skip` | Leaves out rows in which a whole cell matches, as in `skip = Opening balance*`. May be repeated. |

- For files with no header, give every column as a number, counting from 1.
- A profile is for `*.csv`. A line such as `[export*.csv]` starts another, as in
  [the example](example/bank.profile). Each file is read by the first that fits its name and headings.
- Row order, the separator (comma, semicolon, tab or bar) and the encoding are detected.
- `-5`, `(5.00)`, `5.00-` and `5.00 DR` are all negative. Thousands separators and `$ € £ ¥ ₹` are
  allowed.

## What's proved, and what isn't
**Proved**
- In the stitched history, each balance equals the previous one plus the row's amount, or that row
  has a gap of exactly the difference. No other row has one. Printing this is only tested.
- Putting a download's rows oldest first loses none, and adds or alters none.
- A download that adds up from its top or its bottom, within the limit on backdating, is put in an
  order that adds up, unless its amounts are all equal. Which order that is, and that the history
  keeps it, is only tested.
- Only the step that writes the history can change a file, and it only runs once `--out` has been
  checked. That this check spots the profile, or a file in the folder, is only tested.

**Checked on every run,** before anything is written
- Each row that was read is in the history, in an order in which its download can be read, and no two
  rows of one download are merged.
- Each row of the history is a copy of one that was read.

**Only tested**
- That a shared row appears just once, that breaks are filled, that rows end up in the right order,
  and that contradictions are noticed. The tests cut generated ledgers of up to 300,000 rows into
  downloads, with and without backdated rows.
- Reading profiles, files, dates and amounts; the report; and the exit codes.

Balances can't reveal missing rows that add up to zero, or anything before the first row or after
the last. The report has a note for joins where that could matter. [NOTES.md](NOTES.md) has the
finer rules.
