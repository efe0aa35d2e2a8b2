# Notes

## Rules that must always hold
With periods, rules 4 to 7 hold of each period's exchanges, and a majority is more than half of all the monitors that the server has anywhere in the file.

1. Shifting all four timestamps equally never changes the calculated offset, or whether the exchange is set aside, even across rollover. It can move the exchange to another period, and change whether it's noted as having a zero or straddling.
2. An exchange's range holds the server's true offset, however the delay was split between the two directions, and a printed range holds all of the exact one.
3. An exchange with impossible timing is set aside, and no other is.
4. Each monitor has one vote. A row says `wrong` only when a majority place the server wholly outside the allowed range, and `right` only when a majority each made an exchange that's wholly inside it, in every period that the row spans. The old verdict is called wrong only when a majority show the opposite.
5. While most monitors are sound about a steady clock, the agreed range holds its true offset, it's never said to have moved, and no sound monitor is named as a dissenter. A monitor is only sound in a period in which it has a possible exchange.
6. However a clock moves, a monitor never votes against one of its own exchanges that's wholly inside or wholly outside the limit. If all of them are inside, or all outside, it votes that way.
7. Every dissenter is named, once for each server. That includes every monitor with an exchange that wholly contradicts the verdict.
8. With periods, each exchange is judged in exactly one, and each judged period is in exactly one of its server's rows.
9. No exchange is left out of a report without a word. One that's set aside always has its own note. A hidden server is counted after the totals, and keeps its notes on dissenters, and on exchanges that are set aside or have a zero, unchanged. A comment that ends in four timestamps is counted in the last line.
10. `--hide-confirmed` changes no verdict, no figure in a row and no total. A server with any finding other than `confirmed` is always shown, with all of its rows and notes.

Rules 2 and 5 don't reach an offset within a network delay of 68 years, which is one of README.md's limits.

## Other rules
- White space means spaces, tabs, form feeds and CRs. A lone CR, a form feed, U+0085 or U+2028 doesn't end a line, so an exchange after one of the last three in a comment is skipped and counted.
- A comment's first field includes its `#`, so a `#` with no space before just four timestamps isn't counted as ending in four.
- The invisible characters that a name can't have include a no-break space, a zero-width joiner, U+2800, U+FFF9 to U+FFFB, and a byte-order mark that isn't at the start of the file.
- The ends of the allowed range are allowed. Ranges that touch share an offset.
- One exchange that nothing contradicts can make a vote. One of 200 to 450 ms, among many of -125 to 125 ms, counts as Out.
- The monitors that call a server wrong needn't agree on whether it's fast or slow, and nor need the periods in one row.
- A move is noted whatever the verdict, even if it's by one tick and well inside the limit. It's the server's first note, and its wording is the same for `1 of 1`. Reports with periods have no such note.
- The old average includes the exchanges that are set aside, and those belong to a period like any others.
- Servers are listed by name.
- An exchange has at most one note: that it's set aside, or else that it has a zero, or else that it straddles the rollover.
- A note on dissent at times counts the contrary exchanges, out of all that the monitor has with that server that aren't set aside. With periods, a dissenter's note counts the periods in which it dissents in either way, out of those in which it has any exchange with that server.
- A period in which a server has no exchange costs no time or memory. A row runs up to just before its To, and has no agreed offset if one of its periods has none.
- With periods, the totals count servers by the verdicts that they had, and then judged periods, not rows, by their findings.
- Hidden servers are counted even if there are none. Columns fit the rows that are shown, and if none is, there's no table.
- A file with no exchanges gets only a line that says so, and any count of comments.
