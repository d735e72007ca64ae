#!/bin/sh
# Keeps a sheet of over a million frames in sync. It has 125,000 rests of four frames on each side
# of a passage of 1,001 frames, whose middle one is spoken.
set -eu

awk 'BEGIN {
  print "frame Ada speech"
  for (i = 1; i <= 500000; i++) print i, (i % 4 == 1 ? "a" i : "|"), "."
  for (; i <= 501001; i++) print i, (i % 2 ? "b" i : "|"), (i == 500501 ? "ba" : ".")
  for (; i <= 1001001; i++) print i, (i % 4 == 2 ? "c" i : "|"), "."
  print i, "talk", "wo"
}' > film

# Prints the drawings in their order, and the spoken frames with their numbers.
summary() { awk '$2 != "|" { print $2 } $3 != "." { print $1, $3 }' "$1" | cksum; }

# Retimes the passage, with the other options that are given, and saves the report in err.
retime() {
  timeout 60 "$PROGRAM" retime film --from 500001 --keep-sync "$@" > revised 2> err
}

# Every rest gives all that it can.
retime --to 501001 --length 501001
[ "$(summary film)" = "$(summary revised)" ]
[ "$(grep -c 'now last 2$' err)" -eq 250000 ]
[ "$(head -n 1 err)" = 'frames 1 to 4 now last 2' ]
[ "$(tail -n 1 err)" = 'frames 1000998 to 1001001 now last 2' ]

# The nearest rest on each side takes it all.
retime --to 501001 --length 601
[ "$(summary film)" = "$(summary revised)" ]
printf 'frames 499997 to 500000 now last 204\nframes 501002 to 501005 now last 204\n' | diff - err

code=0
retime --to 501001 --length 501002 || code=$?
[ "$code" -eq 1 ]
grep -q 'between 501 and 501001 frames' err
