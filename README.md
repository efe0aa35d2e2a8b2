# Time Server Offset Check

Shows which servers in a time pool were wrongly accepted or rejected by its old C module, which averages clock offsets with truncation and rollover mistakes. This command keeps that module's unpacking of timestamps, and replaces its arithmetic with exact ranges.

    stet build                                  # needs a C compiler
    tmp/main sample/pool.txt
    tmp/main --limit-ms 300 < sample/pool.txt   # the default is 100
    tmp/main --period-minutes 60 sample/morning.txt
    tmp/main --hide-confirmed sample/pool.txt

Keep the folder `main.foreign` beside the program. It holds the C module, which runs in a sandbox.

## Input
Each line has a server, a monitor, and four NTP timestamps in hex: when the monitor sent its request, the server received it, the server replied, and the monitor received that. A server's or monitor's name can have at most 255 bytes. Blank lines, and lines that begin with `#`, are skipped. Lines have to end with LF or CR LF, so a comment is malformed if a CR after its `#` is followed by anything but white space.

    birch oslo ffffffff.feb851eb 00000000.020c49ba 00000000.020f9096 00000000.049eecbf

A name with a control or invisible character is refused. Otherwise names are compared byte for byte. **Names that only look alike, or differ in case, are different names, and each votes.** That includes two ways of encoding an accent, and characters such as U+FFFC that only some fonts draw as nothing.

**Joining two logs can lose an exchange.** If the first ends in a comment with no line end, the second's first exchange becomes part of that comment. That can't be told from an exchange that was commented out, so it's skipped. But each comment whose last four fields would each pass as a timestamp is counted. If there are any, this is the report's very last line, whatever the options, and even if there are no exchanges:

    Comments that end in four timestamps are skipped: 2, first at line 2.

Look at those comments, and put back any line end that's missing. One with more text after its timestamps isn't counted.

The exit code is 0 whatever the verdicts, 1 for a malformed line, 2 for a bad option or an unreadable file, and 3 if the report can't be written.

## The report
    Server    Old average  Old             Agreed offset  In  Out  Of  New        Finding
    alder              67  accepted     -7.000 to 10.000   2    1   3  right      confirmed
    birch   -715827882665  rejected    -35.000 to 36.000   3    0   3  right      wrongly rejected
    cedar             100  accepted   100.649 to 100.900   0    3   3  wrong      wrongly accepted
    elm               143  rejected    -23.001 to 22.000   2    0   3  right      wrongly rejected
    hazel            -130  rejected  -205.001 to -60.000   0    1   3  undecided  rejected without proof

    alder: pune dissents, and places it at 221.999 to 282.000
    alder: line 7, from oslo, is set aside: the server held the request for longer than the round trip
    birch: line 10, from oslo, straddles the rollover

- **An exchange** gives a range of offsets that's as wide as its network delay. It's set aside if either clock ran backward, or the server held the request for longer than the round trip.
- **A monitor's range** is the part that its exchanges share. If they share none, a clock moved, and the range is the least stretch that it must have crossed.
- **In** counts the monitors that have an exchange wholly inside the allowed range, and none wholly outside it. **Out** counts those whose range is wholly outside, or that have an exchange wholly outside on each side and none wholly inside. **Of** counts them all. More than half make a server `right` or `wrong`. Otherwise it's `undecided`, and the old verdict is "without proof".
- **The agreed offset** spans every offset that more than half of the monitors allow. It's positive if the server is ahead.
- **A monitor dissents** if its range misses the agreed one, or it counts as In for a `wrong` server, or as Out for a `right` one.
- **Any other monitor dissents at times** if it has an exchange wholly outside the allowed range for a `right` server, or wholly inside for a `wrong` one. It needn't be broken: it may just have caught a fault that the others missed. Its note counts those exchanges, out of all that it has with that server that aren't set aside:

      alder: cork dissents at times, and places it outside the limit in 1 of 2 exchanges, first at line 4

The old module is in legacy/, with its mistakes marked.

## Period by period
`--period-minutes N`, from 1 to 44640, shows when a clock went wrong. Periods are counted from 1900-01-01 00:00 UTC without leap seconds, so 60 gives clock hours. An exchange belongs to the period of its first timestamp, and lines may come in any order. For sample/morning.txt:

    Offsets are in ms, and up to 100 either way is allowed.
    Each period lasts 60 min, and times are UTC.

    Server  From              To                Old average  Old             Agreed offset  In  Out  Of  New    Finding
    alder   2027-01-08 07:00  2027-01-08 09:00           83  accepted    -15.625 to 15.625   2    0   3  right  confirmed
    alder   2027-01-08 09:00  2027-01-08 10:00          999  rejected  984.375 to 1015.625   0    3   3  wrong  confirmed
    alder   2027-01-08 10:00  2027-01-08 11:00            0  accepted    -15.625 to 15.625   3    0   3  right  confirmed

    alder: cork dissents in 1 of 4 periods, first at 2027-01-08 08:00

    1 server: 0 right when decided, 0 wrong when decided, 1 both, 0 never decided.
    4 periods: 0 wrongly accepted, 0 wrongly rejected, 0 accepted without proof, 0 rejected without proof, 4 confirmed.

- **Each period** is judged as above, on its own exchanges. But **Of** counts all the monitors that the server has anywhere in the file, and every majority is of those.
- **A row** joins consecutive periods with the same Old and New, from From up to just before To. It has their old average that's farthest from zero, and their least In and Out. Its agreed offset spans theirs, or is `none` if one of them has none. A period with no exchange gets no row.
- **A dissenter's note** counts the periods in which it dissents in either way, out of those in which it has any exchange with that server.
- **The totals** count the servers that have right periods, wrong ones, both or neither, and then every server's judged periods.

**Choose periods long enough for most monitors to ask in each.** One in which no more than half ask is `undecided`. And while sound monitors are absent, faulty ones can move the agreed offset, and have a sound one named.

There are two limits:
- **The years run from 1968 to 2104.** Seconds from 80000000 up mean 1968 to 2036, and lower ones 2036 to 2104.
- **A monitor whose own clock is far off lands in the wrong period,** since the first timestamp is from its clock. If too few others asked in that period, it has nothing to dissent from, so it may go unnamed.

## Hiding confirmed servers
`--hide-confirmed` leaves in the table only the servers that the old averaging got wrong, or judged without proof. It changes no verdict, figure or total.

- **A `confirmed` server is left out,** whether it's right or wrong. So are its notes on moving and on straddling the rollover.
- **Its other notes stay:** those on dissenters, and on exchanges that are set aside or have a zero. So a note can be about a server that has no row. Otherwise a broken monitor in a healthy pool would go unseen.
- **With periods,** a server is left out only if all of its rows are confirmed. Any other keeps all of its rows and notes.
- **Columns** fit the rows that remain. If none does, there's no table.
- **The totals** still count everything. One more line follows them, even when its number is 0:

      3 confirmed servers are left out of the table.

## A clock that moves
Without `--period-minutes`, a file is taken as one period, so the agreed offset can be one that the clock never had. A monitor shows that a server moved if two of its exchanges with it, not set aside, have ranges that share no offset. Ranges that touch share one. If more than half of the monitors in **Of** show that, the server's first note is:

    alder: its offset moved, as 2 of 3 monitors show, so try --period-minutes

Reports with periods have no such note.

However a clock moved in a period, a monitor whose exchanges each hold the offset of their moment:
- never counts as Out if the clock was allowed at each exchange, or if any one range is wholly inside
- never counts as In if the clock was outside at each exchange, or if any one range is wholly outside
- always counts as In if all of its ranges are wholly inside, and as Out if all are wholly outside, on either side.

So ranges of -200 to 60 ms and 50 to 300 ms don't count as In, though the part that they share is inside: the clock may have stepped from -150 to 250. **`right` doesn't promise that a moving clock was allowed at every exchange,** only at one for each monitor that counts as In.

Nor does `wrong` promise that the clock was outside all the time. The agreed range may miss offsets that it had, or be just the gap that it jumped, and a sound monitor that asked at another time may be named as a dissenter. Use `--period-minutes` for clocks that step.

## A timestamp of zero
NTP writes zero for "unknown", but `00000000.00000000` is read here as the moment of rollover in 2036, since shifting an exchange mustn't change its offset. So a reply with no times in it still counts, and can make a good server `wrong` and years fast. An exchange that has any zero, and isn't set aside, gets this note in place of one about straddling:

    alder: line 1, from oslo, has a timestamp of zero, which is read as the rollover but may mean unknown

**Remove the lines whose zeros mean unknown,** and run it again.

## A clock that's 68 years off
Timestamps only give an offset modulo 136 years, so the most that can be measured is 2^31 s (68 years) either way. A clock that's within a network delay of that is still called `wrong`, but its ranges can fall at both ends. Then the agreed offset may mean nothing, a steady clock may be said to have moved, and an honest monitor may be named as a dissenter.

## What's proved
The proofs stop before anything is put into words, so the printed report is only tested. A "true offset" is the server's from the monitor's clock, and a "verdict" is the new one unless it's called old.

**Reading a file**
- Each line that isn't blank or a comment is either refused, or added once under its own server and monitor.
- A comment is refused exactly when more than white space follows a CR after its `#`.
- A comment that's skipped is recorded once, with its line, exactly when its last four fields would pass as timestamps. No other line is. What passes as a timestamp is only tested.
- No name of over 255 bytes is accepted.
- The report isn't written after a line is refused or a read fails.
- No input makes the Stet code overflow or index out of range, short of a file with 2^63 lines.

**One exchange**
- Shifting all four timestamps equally never changes its range, or whether it's set aside, even across rollover.
- If it's kept, it could have happened with any offset in its range.
- The kind of note that's made for it is "set aside" exactly when it is, and "zero" exactly when it's kept and has a zero.
- Its range is compared with the limit exactly. Rounding to microseconds gives the least range that holds the exact one.

The next two suppose that its timestamps are exact, and that neither clock stepped or drifted during it. Otherwise even a real exchange can be set aside, or miss the true offset.
- It's kept, and its range holds the true offset and is just as wide as the delay. That's for a range whose middle is within 68 years of zero, and a round trip of under 68 years.
- It's found to straddle the rollover exactly when its timestamps lie on both sides. That's for an offset and a round trip of under 34 years each.

**One server, in a file that's judged whole**
- Each monitor that has an exchange has one vote, and nobody else has. Its range and its vote come from all of its own exchanges that aren't set aside, and from no others. So all that an impossible exchange does to the verdict is to count its monitor in **Of**.
- A monitor's range never loses a steady clock's offset, and its vote keeps the three promises under "A clock that moves".
- A server is `wrong` exactly when more than half of its monitors count as Out, and `right` exactly when more than half count as In. Either way, more than half made an exchange that's wholly on that side.
- The agreed range runs from the lowest offset that a majority allow to the highest.
- A server is found to have moved exactly when more than half of its monitors each have two kept exchanges whose ranges share no offset, and their number is correct.
- Every dissenter is named, as the right kind, and nobody else. A monitor with an exchange that wholly contradicts the verdict is named exactly once. If it dissents at times, its two counts and its first line are correct.
- The old verdict is the C module's answer for all of the server's exchanges, with the same limit. The finding says "wrongly" exactly when that's the opposite of the new one, and "without proof" exactly when the new one is `undecided`.
- While most monitors are sound, the rest can't bring about a false verdict, move the agreed range off the true offset, have the clock found to have moved, or have a sound one named. They can still widen that range, or leave the server `undecided`. A monitor is *sound* if the clock is steady, some of the monitor's exchanges are kept, and each of those holds the true offset.

**One server, period by period**

Less is proved here. A period's old verdict, its finding, its In and Out, and the exact ends of its agreed range are only tested. So is naming a monitor just because its range misses the agreed one.
- Each exchange is judged in exactly one period, the one that holds its first timestamp.
- Each judged period is in exactly one row, which has the same Old and New. No row spans a period with no exchange.
- A row is `wrong` or `right` only if, in every period that it spans, more than half of all the server's monitors vote that way, and more than half made an exchange there that's wholly on that side. It's `undecided` only if none of its periods has such a majority of votes.
- A row's In and Out are no more than any of its periods'. If it has an agreed range, that holds each of theirs.
- A monitor with an exchange that wholly contradicts its period's verdict is named exactly once for that server.
- If the clock is steady for the whole file, and most monitors are sound, no period has a false verdict, whichever of them are absent from it.
- If most of the server's monitors are present and sound in a period, its agreed range holds the true offset, and none of those dissents there.

**Hiding confirmed servers**

Only the step that adds one server to the report is proved. That it's given the option, and that server's own findings, rows and notes, is only tested.
- Without the option, or with any finding other than `confirmed`, all of the server's rows and notes are added unchanged. Otherwise it's counted once as left out, and all of its notes are added unchanged but those on moving and straddling.
- Either way, all of its findings are kept for the totals.

## What's only tested
- The C module, turning hex into timestamps, and that a line is refused only if it's malformed. Each Unicode character but those for private use is tried in a name.
- The options, the exit codes, and that each of a file's lines is passed on with its number. Drawn files that mix LF, CR LF and CR have to be refused, or have each exchange reported. Drawn logs that are joined at a comment have to have the lost exchange counted.
- The report's text. Its rows, notes and totals are compared with a plain model's (src/model.tests), on drawn files that mix three servers and five monitors, with impossible exchanges, rollovers, zeros, moves and ties to the tick. Printed ranges of any size are read back, and have to hold the exact ones. The table's padding is checked only on fixed files.
- With periods: each period's old average, old verdict and finding, that a row goes on for as long as it can, its exact figures, just who dissents, the numbers and time in each note, and the totals. Those are compared with the model's too, on files that span eight minutes around the rollover. Other dates are checked on fixed files, and test/periods.sh checks that empty periods and absent monitors don't slow it down.
- With `--hide-confirmed`: the whole report, with and without periods. It has to be the model's full report, with the hidden lines struck out and their servers counted. Under any options, each exchange that's set aside has to have its note.
- The last line, on comments that end in four timestamps. Drawn comments have to add it, under any options, and change nothing else.

Three million exchanges, for 5,000 servers with 100 monitors each, took 6 s and 320 MB. One server with 40,000 monitors took 0.13 s.

Periods add a call to the C module for each one that's judged. A million exchanges, for 1,000 servers with 20 monitors each, took 5 to 9 s and 90 MB by the hour. With a one-minute period and a row for each, spread over 136 years, they took 11 to 13 s and 910 MB.
