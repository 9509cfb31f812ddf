#!/bin/sh
# Runs the built program, $PROGRAM, on a year of a long round, and on very long messages.
set -eu

# Sixty clear days at the end give everything the time to arrive, and every receipt to return.
"$PROGRAM" invent --farms 50 --days 365 --messages 10 > year
for day in $(seq 366 425); do
  printf 'day %s\nround rosa\n' "$day"
  seq -f 'pass farm%g 120s' 1 50
done >> year

"$PROGRAM" run year > out
grep -qx 'Delivered: 3650' out
test "$(grep -c 'the receipt returned' out)" = 3650

# Three carriers take turns with ten megabytes, and every connection at the farm drops.
{
  printf 'farms alp village\ncarriers c0 c1 c2\n'
  printf 'day 1\nsend film from alp to village routine size 10000000\n'
  for day in $(seq 2 1100); do
    printf 'day %s\nround c%s\npass alp 120s drop 100s\npass village 120s\n' "$day" $((day % 3))
  done
} > film

# A day moves 98 pieces of 100 bytes, so the 100,000 pieces take 1,021 days from day 2.
"$PROGRAM" run film > out
grep -qx '    arrived on day 1022; the receipt returned on day 1025' out

# The most bytes that a scenario may have. Two minutes move 118 pieces of them.
{
  printf 'farms alp village\ncarriers rosa\n'
  printf 'day 1\nsend film from alp to village routine size 1000000000\n'
  printf 'round rosa\npass alp 120s\npass village 120s\n'
} > largest

"$PROGRAM" run largest > out
grep -qx '    missing 999,988,200 bytes: 11800-999999999' out
