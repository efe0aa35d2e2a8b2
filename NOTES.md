# Notes

## Open questions
- **Should a name be refused for other characters that some fonts draw as nothing?** U+FFFC, U+13441, U+16FE4 and U+1D159 are examples. The ticket names only U+2800 and U+FFF9 to U+FFFB, and has names that only look alike each vote. So today they're accepted, and a monitor whose name is also written with one votes twice.

## Rules that must always hold
1. Shifting all four timestamps equally never changes the calculated offset, or whether the exchange is set aside, even across rollover. It can move the exchange to another period, and change whether it's noted as having a zero or straddling.
2. An exchange's range holds the server's true offset, however the delay was split between the two directions.
3. An exchange with impossible timing is set aside, and no other is.
4. A server is called wrong only when a majority of monitors place it wholly outside the allowed range. Each monitor has one vote.
5. While most monitors are sound about a steady clock, the agreed range holds its true offset, it's never said to have moved, and no sound monitor is named as either kind of dissenter. A monitor is only sound in a period in which it has a possible exchange.
6. The old verdict is called wrong only when a majority of monitors show the opposite.
7. However a clock moves, a monitor never votes against one of its own exchanges that's wholly inside or wholly outside the limit. If all of them are inside, or all outside, it votes that way.
8. A server is called right only when a majority of monitors each made an exchange that's wholly inside the limit.
9. Every dissenter is named, and a printed range holds all of the exact one.
10. Every monitor with an exchange that wholly contradicts a server's verdict is named, once.
11. No exchange is left out of a report without a word. One that's set aside always has its own note, even if its server is hidden. For a hidden server's other exchanges, that word is the line that counts the servers left out. A comment's text isn't an exchange, but a comment that ends in four timestamps is counted in the last line.
12. With periods, each exchange is judged in exactly one, and each judged period is in exactly one of its server's rows.
13. A row says `wrong` or `right` only if, in every period from its From to its To, more than half of all that server's monitors show it.
14. A monitor with an exchange that wholly contradicts its period's verdict is named, once for that server.
15. `--hide-confirmed` changes no verdict, no figure in a row and no total.
16. A server with any finding other than `confirmed` is always shown, with all of its rows and notes.
17. A hidden server keeps its notes on dissenters, and on exchanges that are set aside or have a zero, unchanged.

With periods, rules 4 to 10 hold of each period's exchanges, and a majority is of all the monitors that the server has anywhere in the file.

## Other rules
- The limit is 100 ms either way unless the user says otherwise, and its ends are allowed.
- A server that no majority places inside or outside is undecided, and its old verdict is called unproven, not wrong.
- `right` doesn't suppose a steady clock. So a steady server with only -200 to 60 ms and 50 to 300 ms is undecided.
- A monitor whose exchanges were all set aside still counts in Of.
- One exchange that nothing contradicts can make a vote. One of 200 to 450 ms, among many of -125 to 125 ms, counts as Out.
- A name with a control or invisible character is refused, such as a no-break space, a zero-width joiner, U+2800, U+FFF9 to U+FFFB, or a byte-order mark that isn't at the start of the file.
- A line ends with LF or CR LF. A lone CR doesn't end one. White space, in a blank line, between fields or after a comment's CR, means spaces, tabs, form feeds and CRs.
- A comment's first field includes its `#`, so a `#` with no space before just four timestamps isn't counted as ending in four. A form feed, U+0085 or U+2028 doesn't end a comment, so an exchange after one is skipped and counted.
- One malformed line stops the run, with no report, since leaving it out could change a majority.
- Offsets are only known modulo 136 years, so a range is placed with its middle within 68 years of zero. The limit can be at most 10^12 ms, which is 31 years.
- An offset within a network delay of 2^31 s (68 years) gets no more care. Rules 2 and 5 stop there, and README.md gives that limit.
- The monitors that call a server wrong needn't agree on whether it's fast or slow, and nor need one monitor's exchanges.
- Without `--period-minutes`, a file is taken as one period. If a monitor saw a server both inside the limit and outside it in one period, it counts as neither.
- A move is noted whatever the verdict, even if it's by one tick and well inside the limit. Only a monitor's own exchanges are compared with each other, so a step between two monitors' exchanges isn't one. The wording is the same for `1 of 1`.
- The old average covers all of a server's exchanges in the period, including those that are set aside.
- Servers are listed by name. Printed ranges are rounded outward to a microsecond, but verdicts use the exact ones.
- An exchange has at most one note: that it's set aside, or else that it has a zero, or else that it straddles the rollover.
- Periods last from 1 to 44640 minutes, and are counted from 1900 without leap seconds. An exchange, even one that's set aside, is in the period of its first timestamp, read as a time from 1968 to 2104.
- A server's consecutive periods with the same Old and New make one row, even if it was fast in one and slow in the next. A period in which it has no exchange ends the row, and costs no time or memory.
- A period's agreed offset makes no allowance for monitors that are absent from it. It spans what a majority of all the server's monitors allow. So while sound ones are absent, faulty ones and a sound one with a wide range can move it off the true offset, and have another sound one named. They can't bring about a false verdict.
- With periods, a dissenter has one note for each server, which counts periods. It doesn't dissent in one from which it's absent.
- With periods, the totals count servers by the verdicts that they had, and judged periods, not rows, by their findings.
- `--hide-confirmed` hides a server, right or wrong, exactly when all of its rows are confirmed. A line after the totals counts the hidden servers, even if there are none, unless the file has no exchanges.
- Columns fit the rows that are shown. If there are none, the table's headings and the blank line after it go too.
