# Time Server Offset Check

A pool of volunteer time servers has to know whose clocks are wrong. So machines called *monitors* ask each server for the time, and save each *exchange* as four timestamps, two from each end. Those show the server's *offset*, which is how far its clock is ahead of the monitor's. A timestamp is a counter that goes back to zero every 136 years. That's the *rollover*, and the next one is in February 2036.

The pool's old C module, in legacy/, accepts or rejects a server by its average offset. It drops fractions of a millisecond, ignores network delay, and goes wrong at the rollover. This command works out the exact range of offsets that each exchange allows, lets the monitors vote, and shows which servers the old module got wrong.

## Running it
Build it with `stet build`, which needs a C compiler, and give it a file of exchanges, or send them to its standard input.

    $ tmp/main sample/pool.txt
    Offsets are in ms, and up to 100 either way is allowed.

    Server    Old average  Old             Agreed offset  In  Out  Of  New        Finding
    alder              67  accepted     -7.000 to 10.000   2    1   3  right      confirmed
    birch   -715827882665  rejected    -35.000 to 36.000   3    0   3  right      wrongly rejected
    cedar             100  accepted   100.649 to 100.900   0    3   3  wrong      wrongly accepted
    elm               143  rejected    -23.001 to 22.000   2    0   3  right      wrongly rejected
    hazel            -130  rejected  -205.001 to -60.000   0    1   3  undecided  rejected without proof

    alder: pune dissents, and places it at 221.999 to 282.000
    alder: line 7, from oslo, is set aside: the server held the request for longer than the round trip
    birch: line 10, from oslo, straddles the rollover

    5 servers: 1 wrongly accepted, 2 wrongly rejected, 0 accepted without proof, 1 rejected without proof, 1 confirmed.

Here the old module rejected birch, a good clock, because one exchange crossed the rollover. It accepted cedar, which is just over 100 ms fast.

Each line of the file has a server, a monitor, and four NTP timestamps in hex. They say when the monitor sent its request, the server received it, the server replied, and the monitor received that. Blank lines are skipped, and so are comments, which begin with `#`.

    birch oslo ffffffff.feb851eb 00000000.020c49ba 00000000.020f9096 00000000.049eecbf

There are three options.
- `--limit-ms N` allows a clock to be off by N ms either way. The default is 100.
- `--period-minutes N` judges each period of N minutes by itself, to show when a clock went wrong. Try 60 on sample/morning.txt.
- `--hide-confirmed` leaves a server out of the table if all of its rows say `confirmed`. It still counts in the totals, and keeps all of its notes but those on moving and straddling.

The exit code is 0 whatever the verdicts, 1 for a malformed line, 2 for a bad option or an unreadable file, and 3 if the report can't be written. One malformed line stops the run, since leaving it out could change a majority.

## Reading the report
An exchange gives a range of offsets that's as wide as its network delay. It's *set aside* if either clock ran backward, or the server held the request for longer than the round trip. A monitor's range is the part that its remaining exchanges share. If they share none, a clock moved, and the range is the least stretch that it must have crossed.

- **Old average** and **Old** are the old module's answer.
- **Agreed offset** spans every offset that more than half of the monitors allow, and is `none` if there's no such offset.
- **In** counts the monitors that have an exchange wholly inside the limit, and none wholly outside it.
- **Out** counts those whose range is wholly outside, or that have an exchange wholly outside on each side and none wholly inside.
- **Of** counts all of the server's monitors.
- **New** is `right` if more than half are In, `wrong` if more than half are Out, and otherwise `undecided`.
- **Finding** compares Old with New. If New is `undecided`, the old verdict is "without proof".

The notes say that a monitor *dissents* if its range misses the agreed one, or it votes the opposite of the verdict. Any other monitor *dissents at times* if one of its exchanges wholly contradicts the verdict. It needn't be broken, since it may have caught a fault that the others missed. A server's offset *moved* if most monitors each have two exchanges whose ranges share no offset. An exchange *straddles* the rollover if its timestamps lie on both sides of it.

With periods, an exchange belongs to the period of its first timestamp, and lines may come in any order. Periods are counted from 1900 in UTC, so 60 minutes gives clock hours. A row joins consecutive periods with the same Old and New. It has their old average that's farthest from zero and their least In and Out, and it spans their agreed offsets.

## Limits
**The input**
- Lines have to end with LF or CR LF. A comment is malformed if a CR after its `#` is followed by anything but white space.
- A name can have at most 255 bytes, and no control or invisible characters.
- Names that only look alike are different names, and each votes. That includes a difference in case, two ways of encoding an accent, and characters such as U+FFFC that only some fonts draw as nothing.
- Joining two logs can lose an exchange. If the first ends in a comment with no line end, that swallows the second's first exchange. So the report's last line counts any comments that end in four timestamps. Look at those, and put back any line end that's missing. One with more text after its timestamps isn't counted.
- NTP writes zero for "unknown", but here it's read as the rollover in 2036. So a reply with no times in it can make a good server `wrong` and years fast. Such an exchange gets a note. Remove the lines whose zeros mean unknown, and run it again.

**Clocks and monitors**
- Timestamps are taken as exact. If they aren't, or a clock stepped or drifted during an exchange, even a real exchange can be set aside or miss the true offset.
- Without periods, the whole file is judged at once, so use them for a clock that moves. Its agreed range may miss offsets that it had, or be just the gap that it jumped, and a sound monitor that asked at another time may be named as a dissenter.
- `right` doesn't promise that a moving clock was allowed at every exchange, only at one for each monitor that counts as In. Nor does `wrong` promise that it was outside all the time.
- A minority of faulty monitors can widen the agreed range, or leave a server `undecided`.
- The largest offset that can be measured is 68 years either way, and `--limit-ms` can be at most 10^12, or 31 years. A clock within a network delay of 68 years off is still called `wrong`. But its agreed offset may mean nothing, it may be said to have moved, and an honest monitor may be named.

**Periods**
- A period lasts from 1 to 44640 minutes, and leap seconds aren't counted. Timestamps are read as times from 1968 to 2104.
- Every majority is of all the monitors that the server has anywhere in the file, so choose periods long enough for most of them to ask in each. Otherwise the period is `undecided`. While sound monitors are absent, faulty ones can move the agreed offset, and have a sound one named.
- A monitor whose own clock is far off lands in the wrong period. If too few others asked then, it may go unnamed.

**The program**
- It needs the folder `main.foreign` beside it. That holds the C module, which runs in a sandbox.
- It holds every exchange in memory. Three million, for 5,000 servers with 100 monitors each, took 6 s and 320 MB. One server with 40,000 monitors took 0.13 s.
- A million exchanges, for 1,000 servers with 20 monitors each, took 5 to 9 s and 90 MB by the hour. With a one-minute period and a row for each, they took 11 to 13 s and 910 MB.

## What's proved
`stet prove` checks these for every input. The proofs stop before anything is put into words, so the printed report is only tested.

**Reading a file**
- Each line that isn't blank or a comment is either refused, or added once under its own server and monitor. No name of over 255 bytes is accepted.
- A comment is refused exactly when more than white space follows a CR after its `#`. Any other is recorded, once, exactly when its last four fields would pass as timestamps.
- No report is written after a line is refused or a read fails.
- No input makes the Stet code overflow or index out of range, short of a file with 2^63 lines.

**One exchange**
- Shifting all four timestamps equally never changes its range, or whether it's set aside, even across rollover.
- A real exchange with exact timestamps from steady clocks is kept, and its range holds the true offset and is just as wide as the delay, if the round trip and the range's middle are under 68 years. If the round trip and the offset are under 34, it's found to straddle the rollover exactly when it does.
- An exchange that's kept could have happened with any offset in its range.
- A note of the right kind is made exactly when it's set aside, or is kept and has a zero.
- Its range is compared with the limit exactly, and is rounded outward for printing by less than a microsecond.

**One server, in a file that's judged whole**
- Each monitor has one vote, which comes from all of its own exchanges that aren't set aside, and from no others.
- However a clock moved, a monitor never votes against an exchange of its own that's wholly on one side of the limit. If all of them are on one side, it votes that way. It's never In unless one is wholly inside, or Out unless one is wholly outside.
- The verdict, the agreed range, whether the offset moved and who dissents are just as described above. Each dissenter is named once, and the counts for those notes are correct.
- The old verdict is the C module's answer for all of the server's exchanges, with the same limit. The finding says "wrongly" exactly when that's the opposite of the new one.
- While most monitors are sound, the rest can't bring about a false verdict, move the agreed range off the true offset, have the clock found to have moved, or have a sound one named. A monitor is *sound* if the clock is steady, some of the monitor's exchanges are kept, and each of those holds the true offset.

**One server, period by period**
- Each exchange is judged in exactly one period, and each judged period is in exactly one row, which has the same Old and New. No row spans a period with no exchange.
- A row is `wrong` or `right` only if most of the server's monitors vote that way in every period that it spans, and `undecided` only if none of its periods has such a majority.
- A row's In and Out are no more than any of its periods', and its agreed range, if it has one, holds each of theirs.
- A monitor with an exchange that wholly contradicts its period's verdict is named exactly once for that server.
- If most monitors are sound for the whole file, no period has a false verdict, whichever of them are absent. If most are present and sound in a period, its agreed range holds the true offset, and none of those dissents there.

**Hiding confirmed servers**
- The step that adds a server to the report hides it exactly when it's asked to and every finding is `confirmed`. It then drops only the rows and the notes on moving and straddling, and counts the server once. Either way, it keeps all that the totals count.

## What's only tested
`stet test --scripts` checks the rest, on fixed files and on generated ones.
- The C module, what passes as a timestamp or a name, and that only malformed lines are refused are only tested. So are the options, the exit codes, and that each line is passed on with its number.
- The report's rows, notes and totals are compared with those of a plain model, src/model.tests, with and without periods and hiding. That's the only check that hiding is given the option and each server's own rows and notes. The table's padding is checked only on fixed files.
- With periods, the tests alone cover each period's old verdict, finding, In, Out and exact agreed range, that a row goes on for as long as it can, who dissents just by missing the agreed range, and the numbers in the notes. The model's dates are near the rollover, and others are checked on fixed files.
- The scripts in test/ run the built program on 200,000 exchanges, in several shapes that could make it slow.
