#!/bin/sh
# Runs many cards, and then one very long card, through the built program and back.
set -eu

awk 'BEGIN {
  print "tolerance: 0.002\nmax step: 9"
  for (code = 0; code < 10; code++) print "code " code ": 0." 335 - 15 * code
}' > blank

awk 'BEGIN {
  for (n = 0; n < 100000; n++)
    printf "card: %d\ndirection: handle to tip\ncodes: %d %d %d 4 0\n\n", n, n % 10, n % 7, n % 3
  printf "card: Long\ndirection: tip to handle\ncodes:"
  for (n = 0; n < 500000; n++) printf " %d", n % 10
  print ""
}' > cards

"$PROGRAM" blank cards > measured
test "$(grep -c '^measurements: ' measured)" = 100001
"$PROGRAM" blank measured > back
cmp cards back

# Of all those cards, only the long one has this many cuts.
{ cat blank; echo 'cuts: 500000'; } > counted
code=0
"$PROGRAM" counted cards > measured 2> complaints || code=$?
test "$code" = 1
test "$(grep '^card: ' measured)" = 'card: Long'
test "$(grep -c ': the card has 5 cuts, but the table says 500000$' complaints)" = 100000

# The long card was gauged from the tip, so its sheet starts with its last cut.
awk 'BEGIN {
  printf "spacing from handle:"
  for (n = 1; n <= 500000; n++) printf " %d.5", n
  print ""
}' | cat blank - > spaced
code=0
"$PROGRAM" --sheet spaced cards > sheets 2> sheet_complaints || code=$?
test "$code" = 1
cmp complaints sheet_complaints
awk 'BEGIN {
  print "sheet: Long\ngauged: tip to handle\nrows: handle to tip, the reverse of the card"
  print "from handle  depth  code  card cut"
  for (n = 1; n <= 500000; n++) {
    code = (500000 - n) % 10
    printf "%-11s  0.%d  %-4d  %d\n", n ".5", 335 - 15 * code, code, 500001 - n
  }
}' | cmp - sheets

# With five distances, all of the other cards get a sheet.
{ cat blank; echo 'spacing from tip: 1 2 3 4 5'; } > spaced
code=0
"$PROGRAM" --sheet spaced cards > sheets 2> complaints || code=$?
test "$code" = 1
test "$(grep -c '^1         0.335  0     5$' sheets)" = 100000

# The same cards with their codes run together, which makes the long one a word of 500,000 digits.
sed '/^codes:/s/ //g' cards > stamped
"$PROGRAM" blank stamped | "$PROGRAM" blank | cmp cards -
code=0
"$PROGRAM" --sheet spaced < stamped > stamped_sheets 2> stamped_complaints || code=$?
test "$code" = 1
cmp sheets stamped_sheets
sed 's/^cards:/<stdin>:/' complaints | cmp - stamped_complaints

# A long table whose lines are shuffled, and then the same with a slip at its highest code.
awk 'BEGIN {
  print "tolerance: 0\nmax step: 9"
  for (n = 0; n < 200000; n++) print "code " n * 7919 % 200000 ": " n * 7919 % 200000
}' > long
"$PROGRAM" long cards > measured
sed 's/^codes:/measurements:/' cards | cmp - measured

echo 'code 200000: 199999.0' >> long
code=0
"$PROGRAM" long cards > measured 2> complaints || code=$?
test "$code" = 2
test ! -s measured
grep -qF 'long:200003: code 200000 (199999.0) follows code 199998 (199998) and code 199999' complaints

# A long stamped card by a long table, whose only code above 9 in it is at the very end.
awk 'BEGIN {
  print "tolerance: 0\nmax step: 9\ncode 0: 0\ncode 1: 1"
  for (n = 2; n < 200000; n++) print "code 7" n ": " n
}' > long
awk 'BEGIN {
  printf "card: Long\ndirection: tip to handle\ncodes: "
  for (n = 0; n < 250000; n++) printf "10"
}' > cards
"$PROGRAM" long cards > measured 2> complaints
test "$(wc -w < measured)" -eq 500007
echo "cards:3: warning: the last line has no line ending, so check that it isn't cut short" |
  cmp - complaints

echo 7199999 >> cards
code=0
"$PROGRAM" long cards > measured 2> complaints || code=$?
test "$code" = 1
test ! -s measured
grep -q '7199999" may have a code above 9 in it: write the codes with spaces$' complaints

# Every card's first line is mistyped, and each gets a complaint.
awk 'BEGIN {
  for (n = 0; n < 100000; n++) printf "crad: %d\ndirection: handle to tip\ncodes: 1\n", n
}' > cards
code=0
"$PROGRAM" blank cards > measured 2> complaints || code=$?
test "$code" = 1
test "$(grep -c ': expected "card: NAME"' complaints)" = 100000
