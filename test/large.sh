#!/bin/sh
# Runs many cards, and then one very long card, through the built program and back.
set -eu

awk 'BEGIN {
  print "tolerance: 0.002\nmax step: 9"
  for (code = 0; code < 10; code++) print "code " code ": 0." 335 - 15 * code
}' > blank

awk 'BEGIN {
  for (n = 0; n < 100000; n++)
    printf "card: %d\ndirection: handle to tip\ncodes: %d %d %d 4 0\n\n", n, n % 10, n % 7, n % 3
  printf "card: Long\ndirection: tip to handle\ncodes:"
  for (n = 0; n < 500000; n++) printf " %d", n % 10
  print ""
}' > cards

"$PROGRAM" blank cards > measured
test "$(grep -c '^measurements: ' measured)" = 100001
"$PROGRAM" blank measured > back
cmp cards back
