#!/bin/sh
set -eu
# Runs the built program, $PROGRAM, on 200,000 exchanges that all pile up in one place. Each run
# takes a few seconds, and would take minutes if its time grew with the square of its input.

# Runs it on lines whose server and monitor are the awk expressions $1 and $2 of the line's index,
# i. Most exchanges are near zero and all different, and every third is a second fast.
run() {
  awk "BEGIN {
    for (i = 0; i < 200000; i++) {
      at_server = sprintf(\"%08x.%08x\", i % 3 ? 1 : 2, 1000000 + i * 7919 % 200000)
      print $1, $2, \"00000001.00000000\", at_server, at_server, \"00000001.01000000\"
    }
  }" > input
  (ulimit -t 60 && "$PROGRAM" input > report)
}

# One server, with a monitor for each exchange.
run '"tick"' '"m" i'
grep -q ' -3.639 to 0.245  133333  66667  200000  right ' report
test "$(grep -c ' dissents, ' report)" = 66667

# One server and one monitor.
run '"tick"' '"oslo"'
grep -q '  0  *0  *1  undecided ' report
grep -q '^tick: its offset moved, as 1 of 1 monitors show' report

# The same, with ranges that all overlap.
run '"tick"' '(i % 3 ? "oslo" : "lima")'
test "$(grep -c 'its offset moved' report)" = 0

# One server, and a fifth of its monitors have both a good exchange and a fast one. Each monitor
# with a fast one is named, and those whose range touches the agreed one dissent at times.
run '"tick"' '"m" (i % 6 == 3 ? i - 1 : i)'
grep -q '  100000  33334  166667  right ' report
test "$(grep -c ' dissents' report)" = 66667
test "$(grep -c ' dissents at times, .* outside the limit in 1 of 2 exchanges' report)" = 8322

# A server for each exchange.
run '"s" i' '"oslo"'
tail -n 1 report | grep -q '^200000 servers: .* 200000 confirmed'
