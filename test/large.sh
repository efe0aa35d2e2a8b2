#!/bin/sh
set -eu
# Runs the built program, $PROGRAM, on 200,000 exchanges: 1,000 servers, 20 monitors, 10 rounds.
# Even-numbered servers are exact, and the others are 500 ms fast. Each exchange takes 62.5 ms.

# Prints the pool's exchanges, all starting in the last 1/256 s of the second $1, which $2 follows.
pool() {
  awk -v first="$1" -v second="$2" 'BEGIN {
    for (round = 0; round < 10; round++)
      for (server = 0; server < 1000; server++)
        for (monitor = 0; monitor < 20; monitor++) {
          at_server = second (server % 2 ? ".87000000" : ".07000000")
          print "s" server, "m" monitor, first ".ff000000", at_server, at_server, second ".0f000000"
        }
  }'
}

pool eeeb0000 eeeb0001 > ordinary
"$PROGRAM" ordinary > ordinary.out
tail -n 1 ordinary.out | grep -q ' 1000 confirmed'

pool ffffffff 00000000 | "$PROGRAM" > rollover.out
tail -n 1 rollover.out | grep -q ' 0 wrongly accepted, 500 wrongly rejected, .* 500 confirmed'
test "$(grep -c 'straddles the rollover' rollover.out)" = 200000

# The rollover changes none of the new ranges, votes or verdicts.
new_columns() { awk '$5 == "to" { print $1, $4, $6, $7, $8, $9, $10 }' "$1"; }
new_columns ordinary.out > before
new_columns rollover.out > after
cmp before after
test "$(grep -c ' -31.250 31.250 20 0 20 right$' after)" = 500
test "$(grep -c ' 468.750 531.250 0 20 20 wrong$' after)" = 500

# Hiding the fast servers, which are confirmed, changes only the padding of the other lines.
pool ffffffff 00000000 | "$PROGRAM" --hide-confirmed > hidden.out
grep -v '^s[0-9]*[13579][ :]' rollover.out | tr -s ' ' > expected
echo '500 confirmed servers are left out of the table.' >> expected
tr -s ' ' < hidden.out | cmp - expected

# One monitor's exchanges are all impossible. Each is noted, though every server is hidden.
awk '$2 == "m7" { $6 = "eeeb0000.00000000" } { print }' ordinary > broken
"$PROGRAM" --hide-confirmed broken > broken.out
tail -n 1 broken.out | grep -q '^1000 confirmed servers are left out'
test "$(grep -c ', from m7, is set aside: ' broken.out)" = 10000

# Every exchange is commented out.
sed 's/^/#/' ordinary | "$PROGRAM" > comments.out
tail -n 1 comments.out | grep -q ' four timestamps are skipped: 200000, first at line 1.$'

# A report that can't be written isn't a success.
if [ -w /dev/full ]; then
  code=0
  "$PROGRAM" ordinary > /dev/full 2> err || code=$?
  test "$code" = 3
fi
