#!/bin/sh
# Runs a sheet of 240,000 frames, which is over two hours of film, through each command.
set -eu

awk 'BEGIN {
  split("[w1 | w2 |]", walk, " ")
  print "frame BG Ada Obi speech"
  for (i = 0; i < 240000; i++) {
    print i + 1, (i ? "|" : "road"), (i < 4 ? walk[i + 1] : ":"), (i % 6 ? "|" : "o" i), (i % 10 ? "." : "s" i)
  }
}' > film
"$PROGRAM" expand film > before

# Prints a column's order, and the spoken frames without their numbers.
order() { awk -v column="$2" '{ print $column }' "$1" | uniq; }
spoken() { awk '$5 != "." { print $2, $3, $4, $5 }' "$1"; }

for length in 150001 500001; do
  "$PROGRAM" retime film --length "$length" -o revised
  "$PROGRAM" expand revised > after
  [ "$(wc -l < after)" -eq $((length + 1)) ]
  [ "$(spoken before | cksum)" = "$(spoken after | cksum)" ]
  for column in 2 3 4 5; do
    [ "$(order before $column | cksum)" = "$(order after $column | cksum)" ]
  done
done
