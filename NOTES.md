# Notes

## Open questions
None.

## Rules that must always hold
1. A card that doesn't say which way it was gauged is never converted.
2. A key never comes out backward, or with a cut lost or added. The output states the card's
   direction. A card keeps the order of its cuts. A sheet takes the spacing's order and says so, and
   gives a key the same depth at each distance, whichever end it was gauged from.
3. A code becomes exactly the measurement that my table gives for it.
4. A measurement becomes a code only if it's within tolerance of exactly one table entry. Otherwise
   I'm told that it's doubtful.
5. I never get a card whose neighboring cuts differ by more than the maximum step, and I'm told both
   positions of every such pair.
6. A card with nothing wrong is always converted. Each complaint about a line gives the number of
   the line at fault, with LF or CR LF endings.
7. If my table says how many cuts a key has, by `cuts:` or by its spacing, I never get a card or a
   sheet with any other number.
8. Nothing is converted by a table whose measurements don't all rise, or all fall, with the code.
9. If my table has a spacing, a card gets a sheet exactly when it would be converted without
   `--sheet`, and with the same codes and depths.
10. Running a good key's codes together never gives another key, unless the whole word is a code.
    `codes: 35264` gets exactly the output, complaints and exit code that `codes: 3 5 2 6 4` gets,
    with or without `--sheet`, apart from README.md's two exceptions for codes above 9.
11. An unended last line is never used without a warning.
12. No comment hides a card or a table's line while the command exits with 0.
13. Skipping blank lines and comments, every line that comes straight after a card file's `codes:`
    or `measurements:` line, and isn't a `card:` line, gets exactly one complaint.

## Other rules
These are the ones that neither SPEC.md nor README.md gives.

### Numbers
- A code is a whole number from 0, with no leading zero. A step is the difference in code, even if
  the table skips some codes.
- A stamped bitting may be of any length. Its digits are ASCII's 0 to 9.
- A measurement has no sign, exponent or unit. One that needs more than 9 decimal places, or is
  above about 9.2 billion, is refused and never rounded.

### Tables
- A table needs at least one entry, and a table of one entry is in order. Entries' tolerances may
  overlap.
- Distances are compared by value, so `0.387` can't be followed by `.3870`. The first may be 0.
- `--sheet` asks for a spacing only of a table with no mistake.
- If the table is refused, the cards aren't read, so they get no warning about their last line.

### Cards
- A card needs at least one cut. If it has a syntax mistake, such as no cuts or one that can't be
  read, its cuts aren't counted or judged.
- A step next to a doubtful or unknown cut isn't judged, but the card's other steps are.
- A stray line after a card's cuts rejects that card, since it may be more of its cuts. The
  complaint is at the stray line, and names the card that's held back, unless that card has a syntax
  mistake of its own.
- A name can't be blank, and two cards may share one. Runs of spaces in it, including no-break
  spaces, become one plain space, and count as one when a complaint gives a place in it.
- U+FFFD in a name is refused like a byte that isn't UTF-8. A name that also has a control character
  gets one complaint, about both.

### Lines
- A line ends with LF, CR LF, CR, or Unicode's line or paragraph separator, and a file may mix them.
  No other control character ends a line or a comment.
- `#` begins a comment only at the start of a line. Comments aren't copied to the output.
- Form feeds may come before a comment's `#`. A line of nothing but vertical tabs, form feeds and
  U+0085 is blank. After the `#`, any other control character, or a byte that isn't UTF-8, is part
  of the comment.
- A byte-order mark is dropped wherever it is, so files can be joined.
- Unicode's spaces don't separate words, apart from the no-break space (U+00A0).
