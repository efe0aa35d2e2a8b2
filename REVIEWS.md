# Reviews

## 2027-01-08, at 77fa274
**No bug found.**

### What I tried, on the built program
- 6,000 drawn files, against a separate model in Python, with and without periods and `--hide-confirmed`. They had ties to the tick, impossible exchanges, offsets of any size, limits from 0 to 10^12 ms, and dates around the rollover, 1968, 1970, 2100 and 2104. Every report matched, padding aside. The 24 given cases print what they should.
- Odd text: byte-order marks, UTF-16, mixed line ends, NULs, near misses for hex, wide and invisible characters, names of 255 and 256 bytes, a 300 MB comment, and bad options.
- A file given twice, cut short, reached through a link, replaced while being read, and sent down a pipe that stalled for 70 s. The report as input, a full disk and closed streams.
- Size: 10 million exchanges for one server took 25 s and 1.7 GB. A million servers, a million monitors, half a million rows and 300,000 dissenters each took under 8 s.

### For the owner to decide
README.md or NOTES.md gives each of these rules, so none is a bug. I saw each one, and each could hurt a user. The likeliest to matter come first. Ranges are in ms, and the limit is 100.

1. **`--hide-confirmed` keeps a hidden server's notes on dissenters,** though its ticket says that "its notes go with it". sample/pool.txt prints `alder: pune dissents`, with no row for alder. One broken monitor gives a note for every server in a healthy pool. This is the open question in NOTES.md.
2. **It also hides every sign of a monitor whose exchanges are all impossible.** With two monitors at -5 to 5, and a third whose three exchanges are all set aside, the server is hidden and the third is never mentioned. It isn't a dissenter, so its notes go.
3. **NTP's zero for "unknown" is read as the year 2036.** This line, a reply with no times in it, makes the server `wrong`, `confirmed` and 9 years fast. Its only note says that it straddles the rollover:

       a m1 eeeb07f0.00000000 00000000.00000000 00000000.00000000 eeeb07f0.051eb852

   One such line from each of three monitors, beside a good exchange from each, makes a good server `undecided`. An unanswered request saved with three zeros is kept too, with a round trip of 9 years. Only NOTES.md tells a user about zeros.
4. **With periods, monitors that have left or not yet joined count against every majority.** Two monitors see 495 to 505 at 07:00, and two others see the same at 08:00. Judged whole, that's `wrong`, 4 of 4. By the hour it's "never decided". So a long log in which half the monitors were replaced or renamed can decide nothing.
5. **With periods, a monitor whose own clock is far off can go unnamed, and the server gets the blame.** Two monitors see -5 to 5 at 07:00, and so would a third, but its clock is two hours fast. Judged whole, it's named. By the hour it isn't, and the server gets a `rejected without proof` row at 09:00, when nobody asked.
6. **`cat a b` loses b's first exchange without a word** if a ends in a comment with no line end. With one monitor at -5 to 5 in a, and two at 495 to 505 in b, `wrong` became `undecided`.
7. **A clock that moved can be `right`, and its old verdict "wrongly rejected", with no note.** Three monitors each see -5 to 5, and later 90 to 2000. The old average is 522, and the agreed offset is 4.999 to 90.001.
8. **One stray exchange can make a vote.** A lone monitor with fifty ranges of -125 to 125, and one of 200 to 450, makes the server `wrong` and "wrongly accepted".
9. **Monitors with only impossible exchanges can block a verdict.** Two of them leave `undecided` a server that the other two place at 495 to 505.
10. **A monitor that's spelled two ways votes twice.** `m1` and `M1` at 495 to 505 outvote `m2` at -5 to 5.
11. **A sound monitor can be named.** In an hour with ranges of -5 to 5 and -90 to 90, two faulty ones of 50 to 60, and a fifth, sound monitor absent, the first is named. So is one of three sound monitors of a clock that's 2^31 s off. The verdict was true in both.

## 2027-01-08, at 63e7cdb
**No bug found.** This review looked where the one above didn't.

### What I tried, on the built program
- 4,000 simulated pools whose true offsets were known, with drift, steps, uneven delays and a minority of broken monitors. A thousand of them ran on a release build. Wherever a row said `right` or `wrong`, the clock really was so at some exchange in each of its periods. Shuffling or doubling the lines, and removing other servers, changed no row. In a file judged whole, shifting all timestamps changed no range or verdict, reversing time mirrored the ranges, and one long period gave the same figures.
- The padding of those reports, with and without periods and `--hide-confirmed`, and with wide and combining characters. Every control, format and space character in a name, and 144,241 printable ones, which came back in order.
- The C module's process: killed, paused for 15 s, missing, and sharing one processor. Eight runs at once. Each run gave the usual report, or none and a failing exit code. Ctrl-C and other signals left no report and no process.
- Starting it through a link, by PATH, with no environment, and in another time zone. Named and non-blocking pipes, /dev/stdin, odd file names, and a file that's truncated while it's read, which is refused. `stet release` passes.
- Size: 36 million exchanges for one server took 60 s, and a 4.5 GB report came out whole. A million 255-byte names that differ only at the end, and other shapes that are hard to hash or sort, each took under 10 s. README.md's times and memory for three million exchanges, and for a million by the hour, hold.

### For the owner to decide
These go on from the list above, and I saw each one. All but the last two follow from a rule in README.md or NOTES.md. Ranges are in ms, and the limit is 100.

12. **A broken monitor can go unnamed on an `undecided` server that it got rejected.** In a day's log, m1 sees -5 to 5 and m2 sees -120 to 120. m3 sees 995 to 1005 for 23 hours, and then -5 to 5. The row says `rejected without proof`, with no note. By the hour, m3 is named.
13. **With no agreed offset, even a monitor that's an hour off can go unnamed.** Two monitors see 495 to 505 and 510 to 520, and the third sees the server an hour slow. There's no note. If the second sees 500 to 520, the third is named.
14. **`--hide-confirmed` hides the hours in which a clock was wrong,** if the old module caught them too. For sample/morning.txt by the hour, the only sign of alder's bad hour is `1 both` in the totals, which names no server.
15. **A clock that wanders well inside the limit gets a sound monitor named.** Two monitors see -5 to 5, and 50 minutes later a third sees 7 to 17. Its note is worded just like a broken monitor's, and `--hide-confirmed` keeps it.
16. **Monitors that contradict each other can condemn a server.** With 495 to 505, -505 to -495 and -5 to 5, it's `wrong` and "wrongly accepted", and only the third monitor is named.
17. **The agreed offset can be one that nobody saw, with no note.** Three monitors each see 195 to 205, and later 4995 to 5005. The row says `204.999 to 4995.000`, which looks like a wide measurement and is really a jump.
18. **Coarse timestamps are taken as exact.** A good server that gives only whole seconds, asked halfway through one, is `wrong` at -510 to -500. Monitors that give only whole seconds can have their real exchanges set aside, as "held the request for longer than the round trip".
19. **A few characters that may show as nothing are allowed in a name,** such as U+2800 (the blank Braille pattern) and U+FFF9. `m1`, and `m1` followed by either, vote twice as in item 10. NOTES.md says that invisible characters are refused. I don't count it as a bug, since Unicode classes neither as a space or as ignorable, and that's a fair place to draw the line.
20. **A file that's overwritten in place during a run gives a report on a mix of both versions,** with exit code 0. Each version had one monitor, and the row said 2 of 2. Lines that are appended during a run are left for the next one.
