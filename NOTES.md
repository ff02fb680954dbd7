# Notes

## Open questions
None.

## Rules that must always hold
1. A card that doesn't say which way it was gauged is never converted.
2. A key never comes out backward: the output states the card's direction, and has the same cuts,
   with none lost or added. A card keeps their order. A sheet takes the spacing's, and says so.
3. A code becomes exactly the measurement that my table gives for it.
4. A measurement becomes a code only if it's within tolerance of exactly one table entry. Otherwise
   I'm told that it's doubtful.
5. I never get a card whose neighboring cuts differ by more than the maximum step, and I'm told both
   positions of every such pair.
6. A card with nothing wrong is always converted, and each complaint points to the line at fault.
7. If my table says how many cuts a key has, by `cuts:` or by its spacing, I never get a card or a
   sheet with any other number.
8. Nothing is converted by a table whose measurements don't all rise, or all fall, with the code.
9. Each complaint about a line gives that line's number, with LF or CR LF endings.
10. On a sheet, each cut is at its true place on the blade: a key gets the same depth at each
    distance, whichever end it was gauged from.
11. If my table has a spacing, a card gets a sheet exactly when it would be converted without
    `--sheet`, and with the same codes and depths.
12. `codes: 35264` gets exactly the output, complaints and exit code that `codes: 3 5 2 6 4` gets,
    with or without `--sheet`. There are two exceptions. A word that's a code in the table is one
    cut, if the table allows a key of one cut. Any other word with one of the table's codes above 9
    in it is refused, if the table doesn't say how many cuts a key has.
13. Running a good key's codes together never gives another key, unless the whole word is a code.
14. An unended last line is never used without a warning.
15. No comment hides a card or a table's line while the command exits with 0.
16. Skipping blank lines and comments, every line that comes straight after a card file's `codes:`
    or `measurements:` line, and isn't a `card:` line, gets exactly one complaint.

## Other rules
- A code is a whole number from 0, with no leading zero. A step is the difference in code, even if
  the table skips some codes.
- A stamped bitting may be of any length. Its digits are ASCII's 0 to 9.
- A measurement has no sign, exponent or unit. One that needs more than 9 decimal places, or is
  above about 9.2 billion, is refused and never rounded.
- A measurement is printed as the table spells it.
- A card needs at least one cut.
- A wrong number of cuts is a card's first complaint, and its other faults follow. A card with a
  syntax mistake, such as no cuts or one that can't be read, gets only the complaint about that.
- A card with a doubtful cut is held back whole, so that nobody cuts a key from part of one.
- A step next to a doubtful or unknown cut isn't judged, but the card's other steps are.
- Only the first syntax mistake is reported for a table, and for each card, apart from rule 16. What
  a table leaves out is reported only once its lines are all right. A spacing that disagrees with
  `cuts:` comes next, and then the table's order. `--sheet` asks for a spacing only of a table with
  no mistake.
- Distances are compared by value, so `0.387` can't be followed by `.3870`. The first may be 0.
- A table of one entry is in order. Entries whose tolerances overlap are accepted, and a measurement
  that fits several is doubtful.
- Any stray line after a card's cuts rejects that card, since it may be more of its cuts. The
  complaint is at the stray line, and names the card that's held back, unless that card has a syntax
  mistake of its own.
- A name can't be blank, hold control characters, or be anything but UTF-8. Runs of spaces in it
  become one, and count as one when a complaint gives a place in it. U+FFFD is refused like a byte
  that isn't UTF-8. A name with both faults gets one complaint, about both. Two cards may share a
  name.
- `#` begins a comment only at the start of a line. Comments aren't copied to the output.
- A line ends with LF, CR LF, CR, or Unicode's line or paragraph separator, and a file may mix them.
  No other control character ends a line or a comment.
- A vertical tab, form feed or U+0085 spoils a comment only after its `#`. Form feeds may come
  before the `#`, and a line of nothing but those three is blank. Any other control character, or a
  byte that isn't UTF-8, is part of the comment.
- If the table is refused, the cards aren't read, so they get no warning about their last line.
- A byte-order mark is dropped wherever it is, so files can be joined.
- A no-break space (U+00A0) counts as a space everywhere in both files, and is printed as one in a
  name. Unicode's other spaces don't separate words.
