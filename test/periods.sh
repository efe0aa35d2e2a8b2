#!/bin/sh
set -eu
# Runs the built program, $PROGRAM, on 200,000 exchanges with one-minute periods. Each run takes a
# few seconds, and would take hours if empty periods or absent monitors cost anything.

# Runs it on lines whose server, monitor, second and offset in seconds are the awk expressions $1 to
# $4 of the line's index, i.
run() {
  awk "function stamp(second) {
    return sprintf(\"%04x%04x.00000000\", int(second / 65536), second % 65536)
  }
  BEGIN {
    for (i = 0; i < 200000; i++) {
      at_monitor = stamp($3)
      at_server = stamp(($3) + ($4))
      print $1, $2, at_monitor, at_server, at_server, at_monitor
    }
  }" > input
  (ulimit -t 60 && "$PROGRAM" --period-minutes 1 input > report)
}

# Each server is asked once in 2104, and once in 1968.
run '"s" int(i / 2)' '"oslo"' '2147483647 + i % 2' 0
test "$(grep -c ' 1968-01-20 03:14  1968-01-20 03:15 .* right ' report)" = 100000
test "$(grep -c ' 2104-02-26 09:42  2104-02-26 09:43 .* right ' report)" = 100000
grep -q '^100000 servers: 100000 right when decided' report
grep -q '^200000 periods: .* 200000 confirmed' report

# One server, with a different monitor in each minute, in no order.
run '"tick"' '"m" i' 'i * 7919 % 200000 * 60' 0
test "$(grep -c '^tick ' report)" = 1
test "$(grep -c '^tick:' report)" = 1
grep -q '^tick: line 1, from m0, has a timestamp of zero, ' report
grep -q ' 2036-02-07 06:28  2036-06-25 03:48 .* none   1    0  200000  undecided ' report

# One server, with 100,000 monitors in each of two minutes. A quarter of them dissent in both.
run '"tick"' '"m" int(i / 2)' 'i % 2 * 60' 'i % 8 < 2'
test "$(grep -c ' dissents in 2 of 2 periods, first at 2036-02-07 06:28$' report)" = 25000
