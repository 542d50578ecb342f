# Notes

## Open questions about the spec
- **What if two downloads can't both be right,** as when a pending payment settled for another
  amount? The spec only speaks of gaps. Keeping both versions would count rows twice, and choosing
  one would lose rows, so the command names the two rows and writes no history.
- **What if the bank changed, reordered or redated the rows of the one day where two downloads
  meet?** That can look just like a missing refund. Both versions are then kept, with a gap between
  them, and the report says to check for rows listed twice.
- **What if an overlap lines up in more than one way?** That takes a balance that comes back to the
  same value within a day, as with a purchase, its refund and the same purchase again. The command
  takes the longest overlap, and notes the day unless one download runs through all of it.

## Rules that must always hold
1. No row of a download is lost. Two identical purchases within one download both survive.
2. A row that several downloads share appears once, however each of them words it.
3. Each balance equals the previous one plus the row's amount, to the cent, or a gap is reported
   there. No gap is reported anywhere else.
4. No row is invented or altered, least of all to close a gap.
5. A row that can't be read stops the command. It's never guessed at or silently left out.
6. The downloads are never changed.

## Other rules
- A shared row keeps the wording of the download that starts earliest, or of the first by name.
- A break within a download is a gap too, unless another download has the missing rows.
- A download may list its days one way and each day's rows the other way.
- A download that adds up in just one direction is read that way, within README.md's limit on
  backdating. If its amounts are all equal, its dates count for more, since wrong signs look the same.
- A backdated row stays where its balance puts it, so the history's dates can step back.
- If neither dates nor balances give the order of two stretches of a day, or the direction of a
  download, the order is a guess. Any gap that results is reported.
- Every row needs a date, an amount and a balance. Pending rows and totals need a `skip` setting.
- Lines above the header and blank rows are ignored. A row with more cells than the header is
  refused, unless those are blank.
- In each file's debit column, the sign that most debits have means money out, and the other sign is
  a reversal. On a tie, positive is money out. A negative credit is a reversal.
- Amounts are whole cents, with up to 16 digits before the decimal mark. Three decimal places are
  refused, since 1.000 may mean a thousand.
- A time of day after a date is ignored. `YY` means 1969 to 2068.
- Headings and patterns ignore case. In a pattern, `*` is any text and `?` is one character. A line
  of a profile that starts with `#` is a comment. Sections don't inherit settings.
- Hidden files are ignored, and subfolders aren't searched. Files that no profile is for, files with
  no rows and skipped lines are mentioned in the report. A link that leaves the folder is refused.
- Text that isn't UTF-8, or UTF-16 with a byte-order mark, is read as Windows-1252.
- `--out` can't be in the folder. It's replaced whole or not at all, and starts with a byte-order
  mark if it isn't all ASCII, for Excel.
- A description that a spreadsheet could run as a formula gets a `'` before it.
