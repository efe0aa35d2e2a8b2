# Notes

## Open questions
- **Should a comment be refused if it ends in four timestamps?** Today it isn't, so that an exchange can be commented out. But if `cat a b` joins a last comment that has no line end to b's first exchange, that's skipped too. So is one that follows a comment after a rarer separator, such as a form feed, U+0085 or U+2028. Rule 11 takes all of those as the comment's text.

## Rules that must always hold
1. Shifting all four timestamps equally never changes the calculated offset, even across rollover.
2. An exchange's range holds the server's true offset, however the delay was split between the two directions.
3. An exchange with impossible timing is set aside, and no other is.
4. A server is called wrong only when a majority of monitors place it wholly outside the allowed range. Each monitor has one vote.
5. While most monitors are sound about a steady clock, the agreed range holds its true offset, and no sound monitor is named as either kind of dissenter.
6. The old verdict is called wrong only when a majority of monitors show the opposite.
7. However a clock moves, a monitor never votes against one of its own exchanges that's wholly inside or wholly outside the limit. If all of them are inside, or all outside, it votes that way.
8. A server is called right only when a majority of monitors each made an exchange that's wholly inside the limit.
9. Every dissenter is named, and a printed range holds all of the exact one.
10. Every monitor with an exchange that wholly contradicts a server's verdict is named, once.
11. No exchange is left out of a report without a word.

## Other rules
- The limit is 100 ms either way unless the user says otherwise, and its ends are allowed.
- A server that no majority places inside or outside is undecided, and its old verdict is called unproven, not wrong.
- `right` doesn't suppose a steady clock. So a steady server with only -200 to 60 ms and 50 to 300 ms is undecided.
- A monitor whose exchanges were all set aside still counts in Of.
- One exchange that nothing contradicts can make a vote. One of 200 to 450 ms, among many of -125 to 125 ms, counts as Out.
- Names are compared byte for byte. So `Alder` and `alder` are two servers, and so are two ways of encoding an accent.
- A name with a control or invisible character is refused, such as a no-break space, a zero-width joiner, or a byte-order mark that isn't at the start of the file.
- A line ends with LF or CR LF. A lone CR doesn't end one. White space, in a blank line, between fields or after a comment's CR, means spaces, tabs, form feeds and CRs.
- One malformed line stops the run, with no report, since leaving it out could change a majority.
- A timestamp of zero is the moment of rollover, and not NTP's "unknown". Otherwise rule 1 wouldn't hold.
- Offsets are only known modulo 136 years, so a range is placed with its middle within 68 years of zero. The limit can be at most 10^12 ms, which is 31 years.
- An offset within a network delay of 2^31 s (68 years) gets no more care. Rules 2 and 5 stop there, and README.md gives that limit.
- The monitors that call a server wrong needn't agree on whether it's fast or slow, and nor need one monitor's exchanges.
- A file is taken as one period. If a monitor saw a server inside the limit at one time and outside at another, it counts as neither.
- The old average covers all of a server's exchanges, including those that are set aside.
- Servers are listed by name. Printed ranges are rounded outward to a microsecond, but verdicts use the exact ones.
- An exchange that's set aside isn't also listed as straddling the rollover.
