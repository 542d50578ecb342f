# Reviews
Bugs 1, 2, 6, 7 and 8 have since been fixed.

## 2027-01-07, at da0bf1a
Five bugs, none of them in `--from` and `--to`.

**Tried**
- 28,000 generated small folders against their ledgers, with refunds, backdated rows and missing
  downloads, and a random period of each history against a model. Also 16,000 pairs with `--settle`,
  and 900 complete folders of up to 3,650 rows.
- 30,000 generated files with odd column orders, separators, line endings and stray quotes.
- Odd dates, amounts, descriptions and file names; files cut short, doubled or linked; the history
  fed back in; `--out` through links, into the folder and onto a full disk.
- The time for a year of up to 300 rows a day, with wrong signs, holds or a second account.

### Bugs, worst first
Unless it's shown, a file's header is `Date,Description,Amount,Balance`. The profile names the headings.

**1. Two stray quotes make one invented row of a debit and a credit, with exit code 0.** It takes a
text column between the debit and credit columns, which is unusual.

    Date,Debit,Description,Credit,Balance
    2026-01-09,1.00,Fee,,1000.00
    2026-01-10,4.50,"Cafe,,995.50
    2026-01-11,,Pipe 5",1200.00,2195.50
    2026-01-12,5.00,Fee,,2190.50

- Right: four rows, or exit code 2, as with the description before the debit. NOTES.md's rules 1, 4
  and 5 say that no row is lost, invented or silently left out.
- Got: three rows, "no gaps" and no note. The second is a credit of 1195.50 on 2026-01-10, which the
  bank never listed. The balances still add up, so nothing gives it away.

**2. Forgetting `negate` on a busy account with backdated rows takes over 8 minutes.** With the script
below, `gen.py cards 50 30 30 sign` makes 12 monthly statements, 18,000 rows in all.

- Right: the gaps or a disagreement in seconds. With `negate = amount` it takes 0.1 s, and with 20
  rows a day and no `negate`, 0.4 s. README.md's only warning about time is for `--settle`.
- Got: no answer when it was stopped after 480 s, having used 1.2 GB. At 100 rows a day, 2 GB.

**3. Complete downloads that agree are refused, if a purchase is refunded and made again on the day
where three of them meet.** No row is backdated.

    a.csv  2026-01-28,Rent,-900.00,100.00
           2026-01-29,Cafe,-4.50,95.50
    b.csv  2026-01-29,Cafe,-4.50,95.50
           2026-01-29,Refund,4.50,100.00
    c.csv  2026-01-29,Cafe again,-4.50,95.50
           2026-01-30,Fee,-5.00,90.50

- Right: Rent, Cafe, Refund, Cafe again, Fee, with no gap. That holds all three files and adds up, so
  they don't contradict each other. Telling these rows apart is what SPEC.md asks for.
- Got: exit code 3, naming c.csv:3 and b.csv:3. It's the same with `--settle 3`, or with only the
  refund in b.csv. Taking b.csv out, as the message suggests, loses the refund and the second
  purchase, with exit code 0 and no note.

**4. A download of a row and its backdated reversal is refused, though the other shows its order.**

    a.csv  2026-01-16,Rent,-900.00,100.00
           2026-01-18,Fee,-5.00,95.00
    b.csv  2026-01-19,Deposit,25.00,120.00
           2026-01-17,Returned,-25.00,95.00

- Right: these four rows as listed, with no gap. README.md keeps date order "unless the other
  downloads fit the file's own order better", and allows a miss only if balances repeat again and again.
- Got: exit code 3, naming a.csv:3 and b.csv:3. It works with one more row in b.csv, or as one file.

**5. Without `--settle`, refusing daily downloads that hadn't settled takes over 8 minutes.**
`gen.py daily 100 30 1 hold` makes 360 downloads of the last 30 days, each ending on a hold.

- Right: exit code 3 in seconds, with the message that suggests `--settle`. With `--settle 7` the
  history takes 16 s, and at 30 rows a day the refusal takes 1 s. A comment in test/daily.py knows of
  this, but README.md only warns of a bank that reorders rows, with `--settle`.
- Got: no answer when it was stopped after 480 s.

This is gen.py, for 2 and 5. Its profile is `date = 1`, `amount = 2` and `balance = 3`.

```python
import datetime, os, random, sys
folder, per_day, span, step, kind = sys.argv[1], *map(int, sys.argv[2:5]), sys.argv[5]
os.mkdir(folder); rng, balance, rows = random.Random(1), 10**7, []
for day in range(360):
    for _ in range(per_day):
        cents = rng.randint(-90000, 90000); balance += cents
        lag = rng.randint(1, 3) if rng.random() < 0.05 else 0
        rows.append((datetime.date(2026, 1, 1) + datetime.timedelta(day - lag), cents, balance))
for end in range(step, 361, step):
    part = rows[max(end - span, 0) * per_day:end * per_day]
    if kind == "sign": part = [(d, -c, b) for d, c, b in part]
    if kind == "hold" and end < 360: d, c, b = part[-1]; part[-1] = (d, c - 7, b - 7)
    with open(f"{folder}/{end:03}.csv", "w") as file:
        file.writelines(f"{d},{c / 100:.2f},{b / 100:.2f}\n" for d, c, b in part)
```

### For the owner to decide
These follow the ticket, README.md or NOTES.md, but could hurt. Each was tried, and exits with 0.

- **A month that's only partly downloaded looks complete.** If the last download ends on February 1,
  `--from 2026-02-01 --to 2026-02-28` says "1 of 3 rows written; no gaps". With a period, the last line
  no longer gives the history's dates. Should a note say that the period runs past either end?
- **A period can lack a row whose gap is dated outside it.** A row of February 1 is missing, between
  one of January 29 and one backdated to January 30. `--from 2026-02-01` reports no gap.
- **A missing download on a swept account can be hidden.** a.csv starts from 0.00 on January 5 and
  ends on 70.00 on the 6th. c.csv runs from 0.00 to 0.00 on the 9th. The 9th is written before the 5th,
  with "no gaps", though 70.00 is missing. The note on the join speaks only of rows that add up to zero.
- **A missing refund can hide a second purchase with no note,** as in bug 3 without b.csv.
- **`--settle` drops a real purchase if its refund is missing** where two downloads meet. Its
  `replaced:` line does say `check`. It can also list a reordered purchase and refund twice, with a
  note, which the owner has accepted.
- **A lost row or a wrong figure can go unseen in a very short file.** With no header, these two lines
  give only the first row: `2026-01-10,Shop,-4.50,995.50,"foo` and `2026-01-11,Nails 5",-4.50,991.00,`.
  A lone row with an unquoted balance of `1,095.00` is read as 1.00, even under a header, if that has a
  spare last column. A lone reversal in a `debit` column is read as money out.
- **`skip = Total*` also skips a purchase at TOTAL WINE.** If it's the last row there's no gap, and the
  note gives only its line number.

The open question in NOTES.md, on a complete month that exits with 1, still stands.

## 2027-01-07, second review, at fcf3bb1
Five more bugs. The code hasn't changed since the review above, so its five still stand.

**Tried,** where that review didn't look
- 38,000 generated folders, of which half list their days one way and each day's rows the other way,
  with refunds, sweeps and rows of 0.00. Also 65,000 that are cut by date among backdated rows.
- 66,000 chains of two to four downloads with `--settle`, whose rows were changed, dropped, redated
  or reordered, against their ledgers.
- The time for 120 kinds of year: in pages, year to date, filtered, and sorted by date or by amount.
- Date formats, encodings, `DR` and `CR`, formulas, the largest figures and dates, mistakes in a
  profile, two formats in one file, pipes as files, and the permissions of `--out`. Only the two
  formats gave a bug.

### Bugs, worst first
The header and the profile are as above.

**6. If a file has two of the profile's formats, the rows of the first can be lost with no note.**
From the project's top:

    mkdir joined
    cat example/downloads/january.csv example/downloads/export.csv > joined/export.csv
    tmp/main joined --profile example/bank.profile

- Right: exit code 2, or all four rows. The profile can read every one of them, and NOTES.md's rules
  1 and 5 say that no row is lost or silently left out. A row above the header is meant to be refused.
- Got: three rows, "no gaps" and exit code 0. The client payment of 1200.00 is gone. With export.csv
  and then april.csv in a file named all.csv, only April's row is written, which hides a real gap too.

**7. `--settle` drops a settled purchase, and says that it's still there.** It takes an older download
of equal amounts with a backdated row, and a change to that row's date. This is with `--settle 3`.

    a.csv  2026-01-29,Cafe,-4.50,95.50
           2026-01-28,Bakery,-4.50,91.00
    b.csv  2026-01-27,Bakery,-4.50,91.00
           2026-02-02,Cafe,-4.50,86.50
           2026-02-03,Fee,-5.00,81.50

- Right: the Cafe of January 29, and then b.csv's rows. The two part after that Cafe, on whose balance
  b.csv starts. That's the answer if it cost 4.00. For equal amounts, README.md allows a false gap or
  disagreement, but not a lost purchase.
- Got: just b.csv's rows, "no gaps" and exit code 0. The report has `replaced: a.csv:2 2026-01-29
  "Cafe" -4.50: now b.csv:3`, which is another purchase, and nothing says `check`.

**8. A short download whose days run one way and rows the other is misread, if a day has a refund, a
sweep or a row of 0.00.** NOTES.md allows that order. No row is backdated, and none is missing.

    a.csv  2026-01-11,Cafe,-4.50,95.50
           2026-01-11,Refund,4.50,100.00
           2026-01-06,Rent,-900.00,100.00

- Right: Rent, Cafe, Refund, with no gap.
- Got: Rent, Refund, Cafe, with a gap of -4.50 and exit code 1. Add b.csv, with
  `2026-01-12,Fee,-5.00,95.00` and then the same three lines, and the two "disagree", with exit code 3.

It can also count money twice:

    a.csv  2026-01-06,Sale,70.00,70.00
           2026-01-06,Sweep,-70.00,0.00
           2026-01-05,Sale,20.00,20.00
           2026-01-05,Sweep,-20.00,0.00
    b.csv  2026-01-07,Sale,30.00,30.00
           2026-01-06,Sale,70.00,70.00
           2026-01-06,Sweep,-70.00,0.00

- Right: five rows, in date order, that add up to 30.00.
- Got: six rows that add up to -40.00, with the 5th after the 6th, "no gaps" and exit code 0. The
  sweep of 70.00 is listed twice, which a note does say to check.

**9. A download is said to be missing if a row is backdated past a purchase and its refund.** Here
the fee was posted last.

    jan.csv  2026-01-28,Rent,-900.00,100.00
             2026-01-31,Fee,-5.00,95.00
    feb.csv  2026-02-01,Cafe,-4.50,95.50
             2026-02-01,Refund,4.50,100.00

- Right: Rent, Cafe, Refund, Fee, with no gap. NOTES.md says that rows that add up to zero may go
  between two rows of a download, if they're dated outside all of it. That's the answer once the
  folder also has a dec.csv, of `2025-12-11,A,1.00,998.00` and `2025-12-10,B,2.00,1000.00`.
- Got: "a download is missing, worth 5.00 net", and exit code 1.
- One backdated row of 0.00 gives a false gap too: a.csv has `2026-01-05,Card check,0.00,100.00`, and
  b.csv has `2026-01-07,Rent,-900.00,100.00` and `2026-01-07,Fee,-5.00,95.00`.
- How often: take complete folders of 90 days, with up to 4 rows a day and a tenth of them backdated.
  With a download for each day, 4% had a false gap if one row in 50 is refunded, and 38% if all
  amounts are multiples of 5.00. Weekly and monthly downloads had none.

**10. Two kinds of complete folder take minutes, with a right profile and no `--settle`.** In both, 5%
of the rows are backdated. README.md's only warning about time is for `--settle`.

- `gen2.py sides 60 sides` makes one download of a year's money in and one of its money out, 21,600
  rows in all. The history took 153 s and 4.7 GB. At 40 rows a day it's 23 s, and at 20, 0.4 s.
- `gen2.py pages 100 pages` makes 36,000 rows in pages of 25, on an account that's swept to zero after
  each row. There was no answer when it was stopped after 480 s. At 40 rows a day it takes 5 s.
- Right: an answer in seconds. Monthly downloads of 40 such rows a day take 0.1 s.

This is gen2.py. Its profile is gen.py's.

```python
import datetime, os, random, sys
folder, per_day, kind = sys.argv[1], int(sys.argv[2]), sys.argv[3]
os.mkdir(folder); rng, balance = random.Random(1), 0
for at in range(360 * per_day):
    cents = -balance if kind == "pages" and at % 2 else rng.randint(-90000, 90000); balance += cents
    lag = rng.randint(1, 3) if rng.random() < 0.05 else 0
    date = datetime.date(2026, 1, 1) + datetime.timedelta(at // per_day - lag)
    name = f"{at // 25:04}" if kind == "pages" else "in" if cents > 0 else "out"
    with open(f"{folder}/{name}.csv", "a") as file:
        file.write(f"{date},{cents / 100:.2f},{balance / 100:.2f}\n")
```

### For the owner to decide
README.md and NOTES.md don't rule these out, but they could hurt. Each was tried.

- **A hold that settles just before the overlap lists the overlap twice.** a.csv has a hold of 50.00
  on January 28 and the rent on the 30th. The hold settles for 62.40, and b.csv starts with that rent.
  Both rents are written, with or without `--settle`. The exit code is 1, but the report says that a
  download worth 887.60 is missing, and doesn't say to check for rows listed twice.
- **Two accounts can be joined as one, with exit code 0.** A card runs from January 5 until it's paid
  off on June 30. An account that was opened on January 10 runs to July 1. The second is written after
  the first, with "no gaps", though the dates step back 171 days. Only the note on the join shows that.
- **A bank that sorts its file by date, but runs balances in posting order, can't be used.** One
  backdated row in a complete file gave three gaps, and overlapping statements were refused.
- **No profile reads a card whose purchases have no sign and whose payments end in `CR`.** Both are
  read as positive, so a payment shows as a gap of twice its amount.
- **One bad byte garbles every accent in a UTF-8 file,** as `CafÃ©`, with exit code 0 and no note.
