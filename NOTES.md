# Notes

## Open questions about the spec
None.

## Rules that must always hold
README.md's "Limits" has the cases in which the command is known to fall short of these.

1. **No row is lost.** With or without a header, every row is read by itself, is skipped by the profile,
   or stops the command. It's never guessed at. Each row that's read is either a source of one row of the
   history or reported as replaced, never both. So two identical purchases within one download both
   survive, unless they're replaced.
2. **A row that several downloads share appears once,** however each of them words it. If an overlap
   lines up in more than one way, as with a purchase, its refund and the same purchase again, the longest
   is taken. The report notes the day, unless one download runs through all of it.
3. **Each balance equals the previous one plus the row's amount,** to the cent, or a gap is reported
   there. No gap is reported anywhere else. That holds for a period's rows too, as they're written.
4. **No row is invented,** altered or given another date, least of all to close a gap.
5. **The downloads are never changed.**
6. **Complete downloads give no gap.** If they hold every row, each lists its rows in posting order or
   the reverse, no balance comes up twice (counting the one before the first row), and no row is backdated
   beyond the limit, the whole history has each row once, in posting order. A download of several equal
   amounts may be read the wrong way if no other vouches for it. A complete download whose days run one
   way and rows the other, with nothing backdated, has no gap by itself.
7. **Two versions of a row are refused or pointed out,** unless one was replaced. If two downloads can't
   both be right, as when a pending payment settled for another amount, the command names two of their
   rows and writes no history. But if the bank changed, reordered or redated the rows of the one day where
   they meet, that can look just like a missing refund. Both versions are then kept, with a gap between
   them, and the report says to check for rows listed twice.
8. **The sign of a debit** doesn't depend on which of a profile's downloads it's in, unless their debits
   tie.
9. **A row is only replaced with `--settle DAYS`,** within its download's last DAYS days, by a newer
   download, and in a folder that isn't continuous without the option. If its download adds up in just
   one order, it never comes before the parting in that order.
10. **A period is cut from the whole folder's history,** so bad input or a disagreement on any date stops
    the command. Every row that's dated in the period is written once, and no other is. They're in the
    history's order, with the same date, description, amount, balance and sources. A gap of the history is
    reported and counted just if a day between its two dates, those included, is in the period, whichever
    date is the earlier.

## Other rules
### Files and profiles
- Hidden files are ignored, and subfolders aren't searched. Subfolders, files that no profile is for,
  files with no rows and skipped lines are mentioned in the report. An empty file is refused if its
  profile has headings. So is a link that leaves the folder, if a profile is for its name. Any other
  link is mentioned and isn't followed, even one to the profile.
- Headings and patterns ignore case. In a pattern, `*` is any text and `?` is one character. A line
  of a profile that starts with `#` is a comment. Sections don't inherit settings.
- A section of column numbers fits any file of its name, so no later section is tried for that file.
  But the top settings come before it if their headings are there, even if a later section's are too.
- Amounts are whole cents, with up to 16 digits before the decimal mark. Three decimal places are
  refused, since 1.000 may mean a thousand.
- A time of day after a date is ignored. `YY` means 1969 to 2068.
- The sign that means money out is counted over all the downloads that one profile reads, so the top
  settings and each section count apart. A debit that several downloads share counts in each of them.
  Debits of zero and skipped lines don't count. If a profile's debits tie, it's the sign that most have
  in each file. If those tie too, it's the sign with which the file adds up in date order, or else that
  leaves it fewer gaps, or else positive. A negative credit is a reversal.

### Damaged files
- Blank rows are ignored. A row is refused if it has a filled cell beyond the header. With no header,
  that's beyond both the profile's highest column and the last cell, even a blank one, of the file's
  shortest row. Blank and skipped lines don't count as the shortest.
- The first line above the header that reads as a row in any of the profile's formats is refused, even if
  that format isn't for the file's name, unless it or the file's own skips the line. Below another format's
  header, it's enough that a line has a date and an amount in their columns, and reaches the balance's.
- A header, or a skipped line that's wider than the rows, is refused if a part of it has a row's date and
  amount in their columns, unless the profile skips that part. That's what a lost line break leaves.
- A quoted cell may span lines, but not if its pieces include a date and two amounts. In a skipped line,
  the header or the letterhead, the cells after it count too. Nor may it if, without its quotes, two of
  the lines could be rows or skipped lines by themselves. That's what two stray quotes make of two rows,
  whatever the order of the columns, and it's refused by the line where the quote opens.
- If damage hides the header itself, the error says that no row has the profile's headings.

### A download's order
A *break* is a place where one download's rows don't add up.
- The *limit on backdating* is that no row of a download or a filled break is dated more than 7 days
  before a row that's ahead of it. A break includes the row on each side of it.
- A download that adds up in just one direction, within that limit, is read that way. But it stays in date
  order if other downloads fill all its breaks that way, since reading it backward could count a shared
  row twice.
- If several orders add up, date order is kept if it's one of them, unless the other downloads fit the
  file's own order better.
- If a download's days run one way and its rows the other, but it also adds up with both running the same
  way, it's read like that. If it has one break that way, which other downloads fill, it may be too.
- With equal amounts, wrong signs would look just like rows that run against their dates. So such a
  download is only read that way if another *vouches* for it. That one has to add up, have amounts that
  differ, and share a row with it or meet its balance at either end, however far apart the dates are.
  Any order counts in which that one can be read and adds up.
- With none to vouch for it, a download of equal amounts is still turned if that closes more than one
  gap, and its dates then step back at most once more than they step forward.

### Joining
- A shared row keeps the wording of the download that starts earliest, or of the first by name.
- A break is a gap, unless rows of other downloads fill it so that the balances join at both ends. They
  then go in that break. Rows that add up to zero may also go between two rows of a download, if they're
  dated outside all of it.
- A download follows one with later dates if their balances meet, within the limit on backdating,
  and neither end meets another row in date order. That goes even for downloads of one row.
- If filling the breaks would bring a disagreement, leave no fewer gaps, or chain joins that step back
  more than the limit in all, none in the folder is filled or joined out of date order.
- Nor is any if over 20 rows of a download, and most of them, have the wrong sign. In such a folder, two
  rows that would add up if they were negated stay side by side, unless a download shows another row there
  or their dates put one between them.
- It's a disagreement if filling a break would leave a gap between two rows that a download shows adding
  up, or if a backdated row beside a real gap is dated among rows that another shows side by side.
- It's also one if a row that starts a stretch without gaps has the same date, amount and balance as one of
  another download in another stretch, since a shared row would be listed on both sides of the gap. On a
  busy day with a real gap, that may be chance.
- If a download's own dates step back over several days, those count as one day for rule 7. The report
  gives that rule's warning too if rows of several days were changed, and moved by up to 7 days.
- If neither dates nor balances give the order of two stretches of a day, or the direction of a
  download, the order is a guess. Any gap that results is reported. If it leads to a disagreement between
  two downloads that agree by themselves, the folder is joined once more, starting with those two. That
  only counts if no two of its rows start from the same balance.

### --settle
- A download's latest date is day 1 of its last DAYS days. A newer download has a later latest date, and
  its earliest date must be no later than the older one's latest.
- Two downloads *part* where a row of each starts from the same balance, the two differ in date or amount,
  and either both follow the same shared row or one is the first of its download. Rows that they show
  alike, from the first row of either, aren't replaced.
- Each is taken in the direction that adds up, even against its dates, beyond the limit on backdating, or
  for equal amounts that no other vouches for. What's left of one whose tail was replaced stays in that
  order. If a download only adds up in an order of its own, as when the bank sorted it by date, a parting
  doesn't count if a row from before it is listed after it.
- Nothing is replaced where the two already join, with no gap between the older one's last row and a row
  of the newer one. They may be stitched by themselves, or with downloads whose rows lead from the one to
  the other, whatever those go on to show. If the newer one then comes wholly before the older, that only
  counts if the whole folder is stitched that way too.
- Of several partings, the one counts that replaces the fewest rows and lets the two line up, which means
  that they don't disagree when they're stitched by themselves. If none does, nothing is replaced.
- Of several newer downloads, the one counts that replaces most, then the newest, then the first by name.
  Each is taken whole, so a row that replaces another may be replaced too, even one that `now` names.
- `now` names the newer download's first row, from where they part, that has the same amount, is dated
  within 7 days either way and wasn't named for an earlier row of that tail. If the older row parts from
  several rows, it's looked for from the one with the most shared rows just before it, then the nearest in
  date, then the first.

### What's written
- With a period, the report's notes and `replaced:` lines are still about the whole folder.
- A period's first row has the `gap_before` that it has in the whole history. Each later row's is
  measured from the row that's written before it.
- A gap that's made by leaving out rows dated outside the period is reported after the whole history's
  gaps. Its amount is all that the balance jumps by, including any gap beside or among those rows,
  which is reported too if it reaches the period.
- `--out` can't lead into the folder. It's replaced whole or not at all, and starts with a byte-order
  mark if it isn't all ASCII, for Excel.
- A description that a spreadsheet could run as a formula gets a `'` before it.
