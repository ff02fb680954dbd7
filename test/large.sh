#!/bin/sh
# Runs the largest inputs through the built program: many cards and one very long one, as cards, as
# sheets and stamped, then tables of 200,000 codes, and last a file in which every card is mistyped.
set -eu
. "$(dirname "$0")/helpers.sh"

awk 'BEGIN {
  print "tolerance: 0.002\nmax step: 9"
  for (code = 0; code < 10; code++) print "code " code ": 0." 335 - 15 * code
}' > table

# There are 100,000 cards of five cuts, and then one of 500,000. They all convert, and convert back.
awk 'BEGIN {
  for (n = 0; n < 100000; n++)
    printf "card: %d\ndirection: handle to tip\ncodes: %d %d %d 4 0\n\n", n, n % 10, n % 7, n % 3
  printf "card: Long\ndirection: tip to handle\ncodes:"
  for (n = 0; n < 500000; n++) printf " %d", n % 10
  print ""
}' > cards

"$PROGRAM" table cards > measured
test "$(grep -c '^measurements: ' measured)" = 100001
expect_exit 0 "$PROGRAM" table measured
cmp cards out

# Of all those cards, only the long one has this many cuts.
{ cat table; echo 'cuts: 500000'; } > many_cuts
expect_exit 1 "$PROGRAM" many_cuts cards
test "$(grep '^card: ' out)" = 'card: Long'
test "$(grep -c ': the card has 5 cuts, but the table says 500000$' err)" = 100000
mv err too_few_cuts

# The long card was gauged from the tip, so its sheet starts with its last cut.
awk 'BEGIN {
  printf "spacing from handle:"
  for (n = 1; n <= 500000; n++) printf " %d.5", n
  print ""
}' | cat table - > many_distances
expect_exit 1 "$PROGRAM" --sheet many_distances cards
cmp too_few_cuts err
awk 'BEGIN {
  print "sheet: Long\ngauged: tip to handle\nrows: handle to tip, the reverse of the card"
  print "from handle  depth  code  card cut"
  for (n = 1; n <= 500000; n++) {
    code = (500000 - n) % 10
    printf "%-11s  0.%d  %-4d  %d\n", n ".5", 335 - 15 * code, code, 500001 - n
  }
}' | cmp - out

# With five distances, all of the other cards get a sheet.
{ cat table; echo 'spacing from tip: 1 2 3 4 5'; } > five_distances
expect_exit 1 "$PROGRAM" --sheet five_distances cards
test "$(grep -c '^1         0.335  0     5$' out)" = 100000
mv out sheets
mv err too_many_cuts

# The same cards with their codes run together, which makes the long one a word of 500,000 digits.
sed '/^codes:/s/ //g' cards > stamped
"$PROGRAM" table stamped | "$PROGRAM" table | cmp cards -
expect_exit 1 "$PROGRAM" --sheet five_distances < stamped
cmp sheets out
sed 's/^cards:/<stdin>:/' too_many_cuts | cmp - err

# A long table whose lines are shuffled, and then the same with a slip at its highest code.
awk 'BEGIN {
  print "tolerance: 0\nmax step: 9"
  for (n = 0; n < 200000; n++) print "code " n * 7919 % 200000 ": " n * 7919 % 200000
}' > shuffled
expect_exit 0 "$PROGRAM" shuffled cards
sed 's/^codes:/measurements:/' cards | cmp - out

{ cat shuffled; echo 'code 200000: 199999.0'; } > slipped
expect_exit 2 "$PROGRAM" slipped cards
test ! -s out
expect_text err \
  'slipped:200003: code 200000 (199999.0) follows code 199998 (199998) and code 199999'

# A long stamped card has none of a long table's codes above 9 in it, and no line ending.
awk 'BEGIN {
  print "tolerance: 0\nmax step: 9\ncode 0: 0\ncode 1: 1"
  for (n = 2; n < 200000; n++) print "code 7" n ": " n
}' > high_codes
awk 'BEGIN {
  printf "card: Long\ndirection: tip to handle\ncodes: "
  for (n = 0; n < 250000; n++) printf "10"
}' > unended
expect_exit 0 "$PROGRAM" high_codes unended
test "$(wc -w < out)" -eq 500007
echo "unended:3: warning: the last line has no line ending, so check that it isn't cut short" |
  cmp - err

# The same card with one such code at its very end.
{ cat unended; echo 7199999; } > ambiguous
expect_exit 1 "$PROGRAM" high_codes ambiguous
test ! -s out
grep -q '7199999" may have a code above 9 in it: write the codes with spaces$' err

# Every card's first line is mistyped, and each gets a complaint.
awk 'BEGIN {
  for (n = 0; n < 100000; n++) printf "crad: %d\ndirection: handle to tip\ncodes: 1\n", n
}' > mistyped
expect_exit 1 "$PROGRAM" table mistyped
test "$(grep -c ': expected "card: NAME"' err)" = 100000
