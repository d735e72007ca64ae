#!/bin/sh
# Retimes a million frames with --holds-first. Drawings on twos alternate with 100,000 holds of five
# frames, and a hold of 300,000 comes last.
set -eu

awk 'BEGIN {
  print "frame Ada speech"
  for (i = 1; i <= 700000; i++) print i, (i % 7 == 1 || i % 7 == 3 ? "a" i : "|"), "."
  for (; i <= 1000000; i++) print i, (i == 700001 ? "stand" : "|"), "."
}' > film

# Prints each length that a drawing lasts, and how many last that long, as in "2:100000 5:3".
exposures() {
  awk 'NR > 2 && $2 != "|" { count[run]++; run = 0 } NR > 1 { run++ }
    END { count[run]++; for (run in count) print run ":" count[run] }' "$1" |
    sort -n | paste -s -d ' ' -
}

expect_exposures() {
  expected=$1
  shift
  timeout 60 "$PROGRAM" retime film --holds-first "$@" > revised
  found=$(exposures revised)
  [ "$found" = "$expected" ] || { echo "$*: expected $expected, but got $found"; exit 1; }
}

# The longest hold gives alone, then they all give in turn, and only then does the action.
expect_exposures '2:100000 5:100000 100000:1' --length 800000
expect_exposures '2:100000 3:50000 4:50001' --length 550004
expect_exposures '1:100000 2:100001' --length 300002

# The last of the equal holds takes every extra frame.
expect_exposures '2:100000 5:99999 300000:1 300005:1' --to 700000 --length 1000000

# The long hold is a rest here, and takes what the passage's holds give.
expect_exposures '2:200000 600000:1' --to 700000 --length 400000 --keep-sync
