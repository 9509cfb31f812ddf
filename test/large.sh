#!/bin/sh
# Runs the built program, $PROGRAM, on a year of a long round, and on very long messages.
set -eu

# Sixty clear days at the end give everything the time to arrive, and every receipt to return.
"$PROGRAM" invent --farms 50 --days 365 --messages 10 > year
for day in $(seq 366 425); do
  printf 'day %s\nround rosa\n' "$day"
  seq -f 'pass farm%g 120s' 1 50
done >> year

"$PROGRAM" run year > out
grep -qx 'Delivered: 3650' out
test "$(grep -c 'the receipt returned' out)" = 3650

# Three carriers take turns with ten megabytes, and every connection at the farm drops.
{
  printf 'farms alp village\ncarriers c0 c1 c2\n'
  printf 'day 1\nsend film from alp to village routine size 10000000\n'
  for day in $(seq 2 1100); do
    printf 'day %s\nround c%s\npass alp 120s drop 100s\npass village 120s\n' "$day" $((day % 3))
  done
} > film

# A day moves 98 pieces of 100 bytes, so the 100,000 pieces take 1,021 days from day 2.
"$PROGRAM" run film > out
grep -qx '    arrived on day 1022; the receipt returned on day 1025' out

# The most bytes that a scenario may have. Two minutes move 118 pieces of them.
{
  printf 'farms alp village\ncarriers rosa\n'
  printf 'day 1\nsend film from alp to village routine size 1000000000\n'
  printf 'round rosa\npass alp 120s\npass village 120s\n'
} > largest

"$PROGRAM" run largest > out
grep -qx '    missing 999,988,200 bytes: 11800-999999999' out

# A year of four rounds of five farms, which share a depot and pass it twice a day. It takes under a
# second. Five days without new mail then settle everything.
awk 'BEGIN {
  print "carriers c0 c1 c2 c3\ndepots office"
  for (c = 0; c < 4; c++) {
    farms = ""
    for (f = 5 * c; f < 5 * c + 5; f++) farms = farms " f" f
    print "farms" farms "\nserves c" c farms
  }

  for (day = 1; day <= 370; day++) {
    print "day " day
    for (m = 0; m < 10 && day <= 365; m++) {
      n = 10 * day + m
      route = "from f" (7 * n % 20) " to f" ((7 * n + 1 + n % 19) % 20)
      print "send m" n " " route (n % 4 ? " routine" : " urgent") " size " (1 + 613 * n % 5000)
    }

    for (c = 0; c < 4; c++) {
      print "round c" c "\npass office 120s"
      for (f = 5 * c; f < 5 * c + 5; f++) print "pass f" f " 120s"
      print "pass office 120s"
    }
  }
}' > depot

timeout 20 "$PROGRAM" run depot > out
grep -qx 'Delivered: 3650' out
test "$(grep -c 'the receipt returned' out)" = 3650

# The most farms, days and messages that invent allows.
test "$("$PROGRAM" invent --farms 5000000 --days 0 --messages 0 | wc -w)" -eq 5000005
test "$("$PROGRAM" invent --farms 2 --days 2499999 --messages 0 | grep -c '^day')" = 2499999
test "$("$PROGRAM" invent --farms 2 --days 1 --messages 2499998 | grep -c '^  send')" = 2499998
