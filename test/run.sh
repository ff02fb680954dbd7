#!/bin/sh
# Tests the output and exit codes of the built program, $PROGRAM. It runs in an empty folder.
set -eu
. "$(dirname "$0")/helpers.sh"

printf 'tolerance: 0.002\nmax step: 1\ncode 1: 0.320\ncode 2: 0.305\ncode 3: 0.290\n' > table
printf 'card: A\ndirection: tip to handle\ncodes: 1 2 3\n' > cards
printf 'card: A\ndirection: tip to handle\nmeasurements: 0.320 0.305 0.290\n' > expected
expect_exit 0 "$PROGRAM" table cards
diff expected out

# The output is a card too, and converts back.
"$PROGRAM" table cards | "$PROGRAM" table | diff cards -

printf 'card: A\ndirection: tip to handle\ncodes: 2 1 3\n' > steep
expect_exit 1 "$PROGRAM" table steep
expect_text err 'steep:3: cuts 2 and 3 from the tip'
diff /dev/null out

# A complaint is still made if the other cards can't be written.
cat cards steep > mixed
expect_exit 3 sh -c '"$PROGRAM" table mixed 1< /dev/null'
expect_text err 'mixed:6: cuts 2 and 3 from the tip'
expect_text err 'the output is incomplete'

expect_exit 2 "$PROGRAM" table missing
expect_text err 'no such file or folder'

expect_exit 0 "$PROGRAM" --help
expect_text out usage

# The help is output too.
expect_exit 3 sh -c '"$PROGRAM" --help 1< /dev/null'
expect_text err 'the output is incomplete'
if [ -w /dev/full ]; then
  expect_exit 3 sh -c '"$PROGRAM" --help > /dev/full'
  expect_text err 'the output is incomplete'
fi
