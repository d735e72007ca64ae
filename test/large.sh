#!/bin/sh
# Runs a sheet of 240,000 frames, which is over two hours of film, through each command, and then
# the longest length.
set -eu

awk 'BEGIN {
  split("[w1 | w2 |]", walk, " ")
  print "frame BG Ada Obi speech"
  for (i = 0; i < 240000; i++) {
    print i + 1, (i ? "|" : "road"), (i < 4 ? walk[i + 1] : ":"), (i % 6 ? "|" : "o" i), (i % 10 ? "." : "s" i)
  }
}' > film
"$PROGRAM" expand film > before

# Prints a column's order, and the spoken frames without their numbers.
order() { awk -v column="$2" '{ print $column }' "$1" | uniq; }
spoken() { awk '$5 != "." { print $2, $3, $4, $5 }' "$1"; }

for length in 150001 500001; do
  "$PROGRAM" retime film --length "$length" -o revised
  "$PROGRAM" expand revised > after
  [ "$(wc -l < after)" -eq $((length + 1)) ]
  [ "$(spoken before | cksum)" = "$(spoken after | cksum)" ]
  for column in 2 3 4 5; do
    [ "$(order before $column | cksum)" = "$(order after $column | cksum)" ]
  done
done

# The longest length is allowed.
printf 'frame Ada speech\n1 stand .\n2 | .\n3 wave .\n' | "$PROGRAM" retime - --length 1000000 -o long
"$PROGRAM" expand long > after
[ "$(wc -l < after)" -eq 1000001 ]
[ "$(order after 2 | paste -s -d ' ' -)" = 'Ada stand wave' ]

# The limit isn't on a sheet that's written or read, or on its frame numbers.
"$PROGRAM" retime long --from 1000000 --length 2 -o longer
"$PROGRAM" retime longer --from 1000001 --to 1000001 --length 2 > longest
[ "$(wc -l < longest)" -eq 1000003 ]
