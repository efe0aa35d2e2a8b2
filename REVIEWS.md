# Reviews

## 2027-01-08, at 77fa274
**No bug found.**

### What I tried, on the built program
- 6,000 drawn files, against a separate model in Python, with and without periods and `--hide-confirmed`. They had ties to the tick, impossible exchanges, offsets of any size, limits from 0 to 10^12 ms, and dates around the rollover, 1968, 1970, 2100 and 2104. Every report matched, padding aside. The 24 given cases print what they should.
- Odd text: byte-order marks, UTF-16, mixed line ends, NULs, near misses for hex, wide and invisible characters, names of 255 and 256 bytes, a 300 MB comment, and bad options.
- A file given twice, cut short, reached through a link, replaced while being read, and sent down a pipe that stalled for 70 s. The report as input, a full disk and closed streams.
- Size: 10 million exchanges for one server took 25 s and 1.7 GB. A million servers, a million monitors, half a million rows and 300,000 dissenters each took under 8 s.

### For the owner to decide
README.md or NOTES.md gives each of these rules, so none is a bug. I saw each one, and each could hurt a user. The likeliest to matter come first. Ranges are in ms, and the limit is 100.

1. **`--hide-confirmed` keeps a hidden server's notes on dissenters,** though its ticket says that "its notes go with it". sample/pool.txt prints `alder: pune dissents`, with no row for alder. One broken monitor gives a note for every server in a healthy pool. This is the open question in NOTES.md.
2. **It also hides every sign of a monitor whose exchanges are all impossible.** With two monitors at -5 to 5, and a third whose three exchanges are all set aside, the server is hidden and the third is never mentioned. It isn't a dissenter, so its notes go.
3. **NTP's zero for "unknown" is read as the year 2036.** This line, a reply with no times in it, makes the server `wrong`, `confirmed` and 9 years fast. Its only note says that it straddles the rollover:

       a m1 eeeb07f0.00000000 00000000.00000000 00000000.00000000 eeeb07f0.051eb852

   One such line from each of three monitors, beside a good exchange from each, makes a good server `undecided`. An unanswered request saved with three zeros is kept too, with a round trip of 9 years. Only NOTES.md tells a user about zeros.
4. **With periods, monitors that have left or not yet joined count against every majority.** Two monitors see 495 to 505 at 07:00, and two others see the same at 08:00. Judged whole, that's `wrong`, 4 of 4. By the hour it's "never decided". So a long log in which half the monitors were replaced or renamed can decide nothing.
5. **With periods, a monitor whose own clock is far off can go unnamed, and the server gets the blame.** Two monitors see -5 to 5 at 07:00, and so would a third, but its clock is two hours fast. Judged whole, it's named. By the hour it isn't, and the server gets a `rejected without proof` row at 09:00, when nobody asked.
6. **`cat a b` loses b's first exchange without a word** if a ends in a comment with no line end. With one monitor at -5 to 5 in a, and two at 495 to 505 in b, `wrong` became `undecided`.
7. **A clock that moved can be `right`, and its old verdict "wrongly rejected", with no note.** Three monitors each see -5 to 5, and later 90 to 2000. The old average is 522, and the agreed offset is 4.999 to 90.001.
8. **One stray exchange can make a vote.** A lone monitor with fifty ranges of -125 to 125, and one of 200 to 450, makes the server `wrong` and "wrongly accepted".
9. **Monitors with only impossible exchanges can block a verdict.** Two of them leave `undecided` a server that the other two place at 495 to 505.
10. **A monitor that's spelled two ways votes twice.** `m1` and `M1` at 495 to 505 outvote `m2` at -5 to 5.
11. **A sound monitor can be named.** In an hour with ranges of -5 to 5 and -90 to 90, two faulty ones of 50 to 60, and a fifth, sound monitor absent, the first is named. So is one of three sound monitors of a clock that's 2^31 s off. The verdict was true in both.
