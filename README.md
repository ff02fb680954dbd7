# bitting

Converts locksmiths' key cards from depth codes to measurements, or from measurements to codes. It
can also print a cutting sheet for each card, which says where each cut goes.

    stet release -o out/bitting
    out/bitting examples/table.txt examples/cards.txt

The first file is the blank's table. The second has the cards, which come from standard input if
it's left out. The output is made of cards too, so it can be converted back:

    out/bitting examples/table.txt examples/cards.txt | out/bitting examples/table.txt

## The table
It gives the tolerance, the maximum step and each code's measurement, once each and in any order.

    tolerance: 0.002
    max step: 4
    cuts: 5
    code 0: 0.335
    code 1: 0.320

The `cuts:` line says how many cuts a key has, as a whole number from 1. A card with more or fewer
is refused. The line may be left out, but unless the table has a spacing, any number of cuts is then
allowed, so a card with a cut missing converts as a shorter key.

A table may have one spacing line, anywhere among its lines:

    spacing from handle: 0.231 0.387 0.543 0.699 0.855

For a key that stops at its tip, write `spacing from tip:`. A plain `spacing:` is refused, since a
guess could produce a backward key. The values are the cuts' distances from that end, nearest first,
written like any measurement. There's at least one, and each is greater than the one before.

The spacing says how many cuts a key has, just as `cuts:` does, with or without `--sheet`. A table
may have both lines, but if they disagree it's refused at the spacing line.

Taken in order of code, the measurements must all rise or all fall, and the two lowest codes settle
which. Equal measurements break the order. A table that's out of order is refused at the lowest code
that breaks it. The complaint gives the one or two codes before it too, since any could be the slip.
A slip that keeps the order, such as 0.292 for 0.290, isn't caught.

Use any unit, as long as the table and the cards agree. A measurement exactly at the tolerance is
within it, and a step exactly at the maximum is allowed.

## Cards
A card has three lines, in this order: a name, a direction, and `codes:` or `measurements:` with
spaces between the cuts. A file can have any number of cards, of either kind.

    card: Front door
    direction: handle to tip
    codes: 3 5 2 6 4

    card: Workshop
    direction: tip to handle
    measurements: 0.321 0.289 .260 0.277 0.335

With examples/table.txt, those become:

    card: Front door
    direction: handle to tip
    measurements: 0.290 0.260 0.305 0.245 0.275

    card: Workshop
    direction: tip to handle
    codes: 1 3 5 4 0

In both files, blank lines and lines that begin with `#` are skipped, and capitals don't matter.
A no-break space counts as a space.

A line isn't a comment if it has a vertical tab, a form feed or U+0085 anywhere after its `#`. Those
don't end a line here, but they do in some programs, so the line could hide a card. It's a wrong
line like any other: it refuses the table, or holds back the card that it's in or follows. Before
the first card, it holds back none. A complaint at that line names the first such character, as in
`U+000B`.

### Stamped bittings
Codes may be run together, as they're stamped on a key:

    card: Front door
    direction: handle to tip
    codes: 35264

If a `codes:` line has just one word, and it's all digits, each digit is one cut, in the order
written. This is the same card as one with `codes: 3 5 2 6 4`, and gets the same output, complaints
and exit code, with or without `--sheet`. One file may have cards written both ways.

- A 0 is a cut like any other, so `03523` and `00003` each have five cuts.
- A line of several words has a code for each word, so `35 264` is two codes, and `03 5` is refused.
  So is a word with anything but digits in it, such as `3526A`.
- Measurements are never run together, and codes in the output always have spaces between them.

If your table has codes above 9, write any card that uses them with spaces. Such a table has two
exceptions, unless `cuts:` or the spacing says 2 or more:

- `codes: 10` stays one cut if the table has a code 10, since that's how such a key is printed.
  Write `1 0` for the two cuts. The same goes for any other code of several digits.
- If the table doesn't say how many cuts a key has, any other lone word with one of its codes above
  9 in it is refused, as a syntax mistake. With a code 10, `31042` could be `3 10 4 2`, but `35264`
  still converts.

## Sheets
    out/bitting --sheet examples/table.txt examples/cards.txt

With `--sheet`, each converted card is printed as a cutting sheet, with a blank line between sheets.
This is the Workshop card's:

    sheet: Workshop
    gauged: tip to handle
    rows: handle to tip, the reverse of the card
    from handle  depth  code  card cut  measured
    0.231        0.335  0     5         0.335
    0.387        0.275  4     4         0.277
    0.543        0.260  5     3         .260
    0.699        0.290  3     2         0.289
    0.855        0.320  1     1         0.321

- `gauged:` is the card's direction.
- There's a row for each cut, in the spacing's order, which is how the machine travels. `rows:`
  gives that direction, and then `as on the card` or `the reverse of the card`. This is the only
  output whose order may differ from the card's.
- The first column is the distance, `from handle` or `from tip`, as the table spells it.
- `depth` is always the table's measurement for the code, so a copy of a worn key is cut as new.
- `card cut` numbers the cut as complaints do, from 1 at the end where the card starts.
- `measured` is the card's own figure, as it's spelled there. A card of codes has no such column.

A card that's refused gets no sheet, and complaints and exit codes are the same as without the
option. A sheet isn't a card, and can't be read back as one. If the table has no spacing, `--sheet`
says so and exits with 2, before the cards are read.

## Mistakes
A card with a mistake isn't printed, but the others are. Messages go to standard error, and count
cuts from 1 at the end where the card starts.

    $ out/bitting examples/table.txt examples/mistakes.txt
    examples/mistakes.txt:2: expected "direction: handle to tip" or "direction: tip to handle", since a guess could produce a backward key
    examples/mistakes.txt:6: cut 1 from the handle is doubtful: 0.298 isn't within 0.002 of any table entry
    examples/mistakes.txt:6: cuts 2 and 3 from the handle have codes 1 and 6, a step of 5, but the maximum is 4

A name is refused if it isn't UTF-8, or has a control character, such as an invisible direction
mark. The complaint says which character is the first, and where it is:

    cards.txt:1: the name has a control character, U+200E, at character 6, after "Front"

Only a card's first syntax mistake is reported. But a line that comes straight after a `codes:` or
`measurements:` line, and isn't a `card:` line, always gets one complaint, since it may begin a card
whose `card:` is mistyped. Blank lines and comments between the two don't count.

A file that's cut short can give another key, as when 0.215 becomes 0.2. So if either file's last
line has no line ending, and isn't blank or a comment, this comes before that file's complaints:

    cards.txt:3: warning: the last line has no line ending, so check that it isn't cut short

The warning changes neither the output nor the exit code. A file that's cut between lines gets no
warning, and nor does one that's cut in a comment or a blank line.

| Exit code | Meaning |
|-|-|
| 0 | Every card was converted. |
| 1 | A card was rejected, or there were no cards. |
| 2 | The command line or the table is wrong, `--sheet` has no spacing, or a file can't be read. Nothing was converted. |
| 3 | The output couldn't be written in full. Any mistakes are still reported. |

## What's proved
These hold for any text in the two files.

**Reading**
- The file given as TABLE is read in full as the table, and CARDS, or else standard input, as the
  cards. A mistake in the table is shown.
- If a file's lines end with LF or CR LF, in any mix, each line that isn't blank or a comment is
  read once, with its number in the file and its words in order. No comment hides the next line,
  and a line with a vertical tab, form feed or U+0085 after its `#` is never skipped as a comment.
  Other line endings are only tested.
- With those endings, a line that's read gets a warning exactly when it's the last and has no
  ending. The warning is given once, before the file is used.
- A no-break space is read as a space.
- Each `card:` line begins a card, which has all the lines up to the next. So a card whose `card:`
  is mistyped counts as part of the one before. But any of a card's lines that comes straight after
  a `codes:` or `measurements:` line gets exactly one complaint, whatever else is wrong.
- A table is accepted exactly when its lines are all right, none gives a value twice, it has a
  tolerance, a maximum step and an entry, its spacing and `cuts:` don't disagree, and its
  measurements all rise or all fall with the code. It then has just the values that its lines give.
- A spacing line is right only if it names an end and has one or more measurements, each greater
  than the one before. The spacing has those distances, from that end.
- A card is read exactly when it has a name, a direction and a line of cuts, and nothing more. It
  gets the direction that it states, and its cuts are that line's words, or a stamped bitting's
  digits, all of them and in order.
- A lone word of digits on a `codes:` line is a stamped bitting, unless it's a code in the table and
  the table allows a key of one cut. A stamped bitting is a wrong line exactly when it has one of
  the table's codes above 9 in it, and the table doesn't say how many cuts a key has.
- If a card can't be read, its first complaint points to its first wrong line, or to its last line
  if it ends early. Any others are about the lines after a line of cuts, in the file's order.
- If a table is refused, the complaint is about the first of these that applies:
  1. A line is wrong. It points to the first such line.
  2. Something is left out. It gives no line.
  3. The spacing disagrees with `cuts:`. It points to the spacing.
  4. The measurements are out of order. It points to the lowest code that breaks the order.

**Converting**
- Nothing is converted by a table that's out of order.
- If the table says how many cuts a key has, by `cuts:` or by its spacing, no card or sheet is
  printed with any other number.
- A code becomes exactly its measurement in the table, as the table spells it.
- A measurement becomes a code only if it's within tolerance of that entry and of no other.
- No converted card has neighboring codes that differ by more than the maximum step.
- A card that has been read is refused only for a wrong number of cuts, an unknown code, a doubtful
  measurement or a step that's too large. Each of those gets one complaint at the line of cuts. A
  wrong number comes first, and its complaint gives both numbers. The others name the cut, or both
  cuts of the step, and the end that they're counted from.
- Codes that are converted and then converted back may be doubtful, but are never a different key.
- A printed line of codes is never read by the same table as other cuts, even if it's `codes: 10`.
- A card with a stamped bitting gets exactly the card, sheet or complaints that it would get with
  spaces between its digits. That leaves out `codes: 10` where it's read as one cut, and a word
  that's refused because it may have a code above 9 in it.
- If a key has the table's codes and number of cuts, running its codes together never converts
  another key. That leaves out a word that's itself a code, in a table with no number of cuts.

**Sheets**
- If the table has a spacing, a card gets a sheet exactly when it would be converted without
  `--sheet`, and with the same codes and depths. Otherwise it gets the same complaints.
- On the printed sheet, each cut is at its true place on the blade. Two cards of one key get the
  same distance, depth and code on each row, whichever ends they were gauged from.
- A sheet has the card's name and direction, the rows' direction and whether that reverses the card,
  the headings, and one row for each distance in the spacing's order. A row's words are the
  distance, the table's depth, the code, the cut's number on the card and any measured figure.
- Sheets are printed in place of cards exactly when `--sheet` is given. If the table then has no
  spacing, the command complains and exits with 2, and the cards are neither read nor printed.

**Printing**
- A printed card has three lines: the name that was written, the direction that was written, and one
  converted cut for each written cut, in the same order.
- A rejected card adds nothing to the output, and gets at least one complaint. The first is at one
  of the card's first three lines, or else names the card. Every other card is printed once, in the
  file's order.
- Once both files are read and the table is accepted, the command prints those cards and nothing
  else on standard output, unless the write fails, and makes each complaint once, as `FILE:LINE`.
  It exits with 3 if the write failed, or else with 1 if there was a complaint, or else with 0. If
  a file can't be read or the table is wrong, it exits with 2.
- If the help can't be written, it exits with 3 too.
- Reading a table's text and converting the cards' text can't crash, short of running out of memory.

## What's only tested
- That TABLE comes before CARDS on the command line, the file name in a complaint, and the text
  of `--help`.
- How a file is divided into lines and numbered, if it has a lone CR, or Unicode's line or paragraph
  separator. That includes where a comment ends in such a file, and whether its last line gets a
  warning.
- That a `#` line that isn't skipped is always a wrong line, and that its complaint names the
  character.
- The rest of each message's wording, such as the entries that a doubtful measurement is near, those
  that come before one that's out of order, the character and place in a complaint about a name,
  the warning, and the notice that the output is incomplete.
- How a sheet's columns line up, that no line ends with a space, and that a sheet can't be read as
  a card.
- That the printed text can be read as cards again. The round trip above is proved of the cards and
  of a line of codes, and not of the whole text.

Nothing checks that the table's figures are the maker's.

The proofs trust Stet's library to read and write the bytes, and to read a decimal number. The tests
compare the whole command with an independent model, on tables that skip codes and list them in any
order, with codes spaced and stamped, and with and without `--sheet`. They also run 100,000 cards
through it and back, and print their sheets.
