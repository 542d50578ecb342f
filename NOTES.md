# Notes

## Open questions about the spec
- **What if two downloads can't both be right,** as when a pending payment settled for another
  amount? The spec only speaks of gaps. Keeping both versions would count rows twice, and choosing
  one would lose rows, so the command names the two rows and writes no history.
- **What if an overlap lines up in more than one way?** That takes a balance that comes back to the
  same value within a day, as with a purchase, its refund and the same purchase again. The command
  takes the longest overlap.

## Rules that must always hold
1. No row of a download is lost. Two identical purchases within one download both survive.
2. A row that several downloads share appears once, however each of them words it.
3. Each balance equals the previous one plus the row's amount, to the cent, or a gap is reported
   there. No gap is reported anywhere else.
4. No row is invented or altered, least of all to close a gap.
5. A row that can't be read stops the command. It's never guessed at or silently left out.
6. The downloads are never changed.
