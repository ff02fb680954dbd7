# bitting

A key's *bitting* is how deeply it's cut at each position along its blade. A locksmith records it on
a card, either as depth codes, such as `3 5 2 6 4`, or as the measurements that a gauge gives.

This command converts such cards from codes to measurements, or from measurements to codes. It
refuses a card that doesn't say which end it was gauged from, that has neighboring cuts too far
apart in depth, or that has a measurement whose code is in doubt. It can also print a cutting sheet
for each card, which says where each cut goes.

## A first run
Build the command in this folder:

    stet release -o out/bitting

It reads two text files. The first is the table for your key blank, which gives the measurement for
each code. This is examples/table.txt:

    # A made-up blank, in inches. Take your own figures from its maker.
    tolerance: 0.002
    max step: 4
    cuts: 5
    spacing from handle: 0.231 0.387 0.543 0.699 0.855

    code 0: 0.335
    code 1: 0.320
    code 2: 0.305
    code 3: 0.290
    code 4: 0.275
    code 5: 0.260
    code 6: 0.245

The second file has the cards. This is examples/cards.txt:

    card: Front door
    direction: handle to tip
    codes: 3 5 2 6 4

    card: Workshop
    direction: tip to handle
    measurements: 0.321 0.289 .260 0.277 0.335

The first card's codes become measurements, and the second card's measurements become codes:

    $ out/bitting examples/table.txt examples/cards.txt
    card: Front door
    direction: handle to tip
    measurements: 0.290 0.260 0.305 0.245 0.275

    card: Workshop
    direction: tip to handle
    codes: 1 3 5 4 0

If you leave out the second file, or write `-` for it, the cards come from standard input. The
output is made of cards too, so it can be converted back:

    $ out/bitting examples/table.txt examples/cards.txt | out/bitting examples/table.txt
    card: Front door
    direction: handle to tip
    codes: 3 5 2 6 4

    card: Workshop
    direction: tip to handle
    measurements: 0.320 0.290 0.260 0.275 0.335

## The table
A table must give these, once each and in any order:

- `tolerance:` says how far a measurement may be from a code's own. A measurement becomes a code
  only if it's within tolerance of exactly one entry. If it fits none, or several, it's *doubtful*.
- `max step:` is the largest difference in code that's allowed between neighboring cuts.
- An entry such as `code 3: 0.290` gives each code's measurement, which is printed as it's spelled
  there.

The `cuts:` line says how many cuts a key has, as a whole number from 1. A card with more or fewer
is refused. The line may be left out, but unless the table has a spacing, any number of cuts is then
allowed, so a card with a cut missing converts as a shorter key.

A table may have one spacing line, anywhere among its lines:

    spacing from handle: 0.231 0.387 0.543 0.699 0.855

For a key that stops at its tip, write `spacing from tip:`. A plain `spacing:` is refused, since a
guess could produce a backward key. The values are the cuts' distances from that end, nearest first,
written like any measurement. There's at least one, and each is greater than the one before.

The spacing says how many cuts a key has, just as `cuts:` does, with or without `--sheet`. A table
may have both lines, but if they disagree it's refused at the spacing line.

Taken in order of code, the measurements must all rise or all fall, and the two lowest codes settle
which. Equal measurements break the order. A table that's out of order is refused at the lowest code
that breaks it. The complaint gives the one or two codes before it too, since any could be the slip.
A slip that keeps the order, such as 0.292 for 0.290, isn't caught.

Use any unit, as long as the table and the cards agree. A measurement exactly at the tolerance is
within it, and a step exactly at the maximum is allowed.

## Cards
A card has three lines, in this order: a name, a direction, and `codes:` or `measurements:` with
spaces between the cuts. A file can have any number of cards, of either kind. The direction is
`handle to tip` or `tip to handle`, and a converted card keeps it, with its cuts in the same order.

In both files, blank lines and lines that begin with `#` are skipped, and capitals don't matter.
A no-break space counts as a space.

### Stamped bittings
Codes may be run together, as they're stamped on a key:

    card: Front door
    direction: handle to tip
    codes: 35264

If a `codes:` line has just one word, and it's all digits, each digit is one cut, in the order
written. This is the same card as one with `codes: 3 5 2 6 4`, and gets the same output, complaints
and exit code, with or without `--sheet`. One file may have cards written both ways.

- A 0 is a cut like any other, so `03523` and `00003` each have five cuts.
- A line of several words has a code for each word, so `35 264` is two codes, and `03 5` is refused.
  So is a word with anything but digits in it, such as `3526A`.
- Measurements are never run together, and codes in the output always have spaces between them.

If your table has codes above 9, write any card that uses them with spaces. Such a table has two
exceptions, unless `cuts:` or the spacing says 2 or more:

- `codes: 10` stays one cut if the table has a code 10, since that's how such a key is printed.
  Write `1 0` for the two cuts. The same goes for any other code of several digits.
- If the table doesn't say how many cuts a key has, any other lone word with one of its codes above
  9 in it is refused, as a syntax mistake. With a code 10, `31042` could be `3 10 4 2`, but `35264`
  still converts.

## Sheets
With `--sheet`, each converted card is printed as a cutting sheet, with a blank line between sheets.

    $ out/bitting --sheet examples/table.txt examples/cards.txt
    sheet: Front door
    gauged: handle to tip
    rows: handle to tip, as on the card
    from handle  depth  code  card cut
    0.231        0.290  3     1
    0.387        0.260  5     2
    0.543        0.305  2     3
    0.699        0.245  6     4
    0.855        0.275  4     5

    sheet: Workshop
    gauged: tip to handle
    rows: handle to tip, the reverse of the card
    from handle  depth  code  card cut  measured
    0.231        0.335  0     5         0.335
    0.387        0.275  4     4         0.277
    0.543        0.260  5     3         .260
    0.699        0.290  3     2         0.289
    0.855        0.320  1     1         0.321

- `gauged:` is the card's direction.
- There's a row for each cut, in the spacing's order, which is how the machine travels. `rows:`
  gives that direction, and then `as on the card` or `the reverse of the card`. This is the only
  output whose order may differ from the card's.
- The first column is the distance, `from handle` or `from tip`, as the table spells it.
- `depth` is always the table's measurement for the code, so a copy of a worn key is cut as new.
- `card cut` numbers the cut as complaints do, from 1 at the end where the card starts.
- `measured` is the card's own figure, as it's spelled there. A card of codes has no such column.

A card that's refused gets no sheet, and complaints and exit codes are the same as without the
option. A sheet isn't a card, and can't be read back as one. If the table has no spacing, `--sheet`
says so and exits with 2, before the cards are read.

## Mistakes
A card with a mistake is held back whole, so that nobody cuts a key from part of one, but the other
cards are printed. Messages go to standard error, and count cuts from 1 at the end where the card
starts. A wrong number of cuts is a card's first complaint, and its other faults follow.

    $ out/bitting examples/table.txt examples/mistakes.txt
    examples/mistakes.txt:2: expected "direction: handle to tip" or "direction: tip to handle", since a guess could produce a backward key
    examples/mistakes.txt:6: cut 1 from the handle is doubtful: 0.298 isn't within 0.002 of any table entry
    examples/mistakes.txt:6: cuts 2 and 3 from the handle have codes 1 and 6, a step of 5, but the maximum is 4

A name is refused if it isn't UTF-8, or has a control character, such as an invisible direction
mark. The complaint says which character is the first, and where it is:

    cards.txt:1: the name has a control character, U+200E, at character 6, after "Front"

Only a card's first syntax mistake is reported. But a line that comes straight after a `codes:` or
`measurements:` line, and isn't a `card:` line, always gets one complaint, since it may begin a card
whose `card:` is mistyped. Blank lines and comments between the two don't count.

A table that's refused gets one complaint, about the first of these that applies:

1. A line is wrong, or gives a value again. The complaint points to the first such line.
2. Something is left out. The complaint gives no line.
3. The spacing disagrees with `cuts:`. The complaint points to the spacing.
4. The measurements are out of order. The complaint points to the lowest code that breaks the order.

A line isn't a comment if it has a vertical tab, a form feed or U+0085 anywhere after its `#`. Those
don't end a line here, but they do in some programs, so the line could hide a card. It's a wrong
line like any other: it refuses the table, or holds back the card that it's in or follows. Before
the first card, it holds back none. A complaint at that line names the first such character, as in
`U+000B`.

A file that's cut short can give another key, as when 0.215 becomes 0.2. So if either file's last
line has no line ending, and isn't blank or a comment, this comes before that file's complaints:

    cards.txt:3: warning: the last line has no line ending, so check that it isn't cut short

The warning changes neither the output nor the exit code. A file that's cut between lines gets no
warning, and nor does one that's cut in a comment or a blank line.

| Exit code | Meaning |
|-|-|
| 0 | Every card was converted. |
| 1 | A card was rejected, or there were no cards. |
| 2 | The command line or the table is wrong, `--sheet` has no spacing, or a file can't be read. Nothing was converted. |
| 3 | The output couldn't be written in full. Any mistakes are still reported. |

## What's proved
Stet's prover has shown that these hold for any text in the two files.

- **A key never comes out backward.** A card with no direction is refused. A printed card has the
  name and the direction that you wrote, and one cut for each of yours, in the same order.
- **The depths are your table's.** A code becomes exactly its measurement in the table. A
  measurement becomes a code only if it's within tolerance of that entry and of no other.
- **The key can be cut.** No card or sheet has a step above the maximum, or a number of cuts other
  than the one that the table gives.
- **A faulty table converts nothing.** A table is accepted exactly when it has none of the four
  mistakes that are listed above. It then has just the values that you wrote.
- **No card goes missing.** Every good card is printed once, in the file's order, and every other
  gets a complaint at the line that's at fault. If a card's syntax is right, each unknown code,
  doubtful measurement and step that's too large is reported with its position. A step is judged
  only where both of its codes are known. A card whose `card:` is mistyped counts as part of the one
  before, but gets its own complaint if it comes straight after a line of cuts.
- **A sheet puts each cut at its true place,** whichever end the key was gauged from. With a
  spacing, a card gets a sheet exactly when it would be converted, with the same codes and depths.
- **Converting codes and converting them back never gives another key,** though a cut may come back
  as doubtful.
- **A stamped bitting is the same card as one with spaces,** apart from the two exceptions for codes
  above 9. Running a good key's codes together never gives another key, unless the whole word is a
  code and the table gives no number of cuts.
- **No line is overlooked,** if the lines end with LF or CR LF. Each one that isn't blank or a
  comment is read, with its right number, and gets a warning if it's the last and has no ending.
- **A failure shows in the exit code.** It's 1 for a refused card, 2 for a faulty table or a file
  that can't be read, and 3 for lost output. Reading a table's text and converting the cards can't
  crash, short of running out of memory.

The proofs trust Stet's library to read and write the bytes, and to read a decimal number. Nothing
checks that the table's figures are the maker's.

## What's only tested
- Only tests check that TABLE comes before CARDS on the command line, that a complaint names the
  right file, and what `--help` says.
- If a file has a lone CR, or Unicode's line or paragraph separator, the way that it's divided into
  lines and numbered is only tested. That includes where a comment ends, and whether the last line
  gets a warning.
- A `#` line with a vertical tab, a form feed or U+0085 is proved not to be skipped. It's only
  tested that it's then a wrong line, and that its complaint names the character.
- Most of each message's wording is only tested. That includes the entries that a doubtful
  measurement is near, those that come before one that's out of order, the character and place in a
  complaint about a name, the warning, and the notice that the output is incomplete.
- Only tests check that a sheet's columns line up, that none of its lines ends with a space, and
  that it can't be read as a card.
- Only tests check that the printed text can be read as cards again. Converting back is proved of
  the cards and of a line of codes, and not of the whole text.

The tests compare the whole command with an independent model, on tables that skip codes and list
them in any order, with codes spaced and stamped, and with and without `--sheet`. They also run
100,000 cards through it and back, and print their sheets.

## Working on it
A change has to pass `stet prove --thorough` and `stet test --thorough --scripts`. NOTES.md has the
rules that must always hold, and `stet prove --list-claims` lists the exact claims.

Start at src/main.stet. It reads the table with `table_file`, and gives the cards to `report`. For
each card, `verdict` reads it with `card_file`, converts it with `conversion`, and prints it with
`card` or `sheet`. The longer proofs are in src/proofs/. The tests of the whole command are in
src/command/, with a file for each subject, and the scripts in test/ run the built program.
