# Reviews

## 2027-01-06, at 751ef32
**No bug found.**

### What I tried
- The 24 given cases, and 45,000 random cards on 1,500 random tables against a model of my own. They
  had stamped and spaced codes, measurements at and just past the tolerance, overlapping entries,
  sheets from either end, and every kind of line ending. All agreed.
- Stamped words with leading zeros, signs, letters, wide digits and invisible characters. The
  largest numbers, and too many decimal places. Names in other scripts, or that look like a line of
  a card. Tables that are out of order, or that repeat, omit or contradict a value.
- Files that are swapped, doubled, joined, cut short, linked, replaced during a run or in UTF-16.
  Cards and sheets piped back in. Closed input, and closed or full output.
- A million stamped cards, converted and then made into sheets, in 5 seconds. One stamped card with
  999,999 steps too large, in 1 second.

### For the owner to decide
README.md or NOTES.md allows each of these, but each could hurt. I saw them all. The first five exit
with 0 and give no warning.

1. **A table that's cut short, or has a slip that keeps its order, gives a wrong key.** Take the
   last three bytes off examples/blank.txt, so that it ends `code 6: 0.2`. The Front door card then
   gets 0.2 in place of 0.245. Likewise, 0.378 typed for 0.387 in the spacing goes onto the sheet.
   Should uneven depths or distances, or a last line with no ending, get a warning?
2. **A card that has lost a digit can still be converted.** If the table has neither `cuts:` nor a
   spacing, `codes: 352` for `35264` is a key of three cuts. Even with `cuts: 5`, a file that's cut
   short in the last code of `3 5 2 6 10` gets the depth of code 1. Should a table have to give the
   number of cuts?
3. **A stamped bitting is split even if the table has codes above 9.** With codes 0 to 12 and no
   number of cuts, `codes: 31042` is five cuts, though it could be the key `3 10 4 2`. The ticket
   asks for this. Should a word that can be read both ways be refused?
4. **The one exception to stamped bittings goes against the ticket.** With that same table,
   `codes: 12` is one cut, but `codes: 13` is two. The ticket says that both are two. This is the
   open question in NOTES.md.
5. **A comment hides any cards whose lines end with U+0085**, a rare line ending from mainframes.
   Join examples/cards.txt to such a file that begins with a comment, and only the first file's
   cards come out. Should a control character in a comment be refused?
6. **A card with a mistyped `card:` can go unmentioned.** If a card with `codes: 3526A` is followed
   by one that begins `crad: B`, neither is printed, and the only complaint is about `3526A`. The
   exit code is 1. Should the stray lines get a complaint too?
7. **A name with an invisible direction mark is refused.** Hebrew, Arabic or pasted text can have
   U+200E or U+200F. The complaint is "the name has a control character, or isn't UTF-8", though
   the line looks right. Should it say which character, and where?

## 2027-01-06, second review, at f8d6957
**No bug found.** I looked where the review above didn't.

### What I tried
- 60,000 runs on tables and cards with bytes changed, and lines dropped, doubled or moved, half of
  them by the release build. I compared the output, the exit code and each complaint's line with a
  model of my own, and the full wording for cuts and for a table's order. All agreed.
- The command line: `--sheet` in each place, twice or misspelled, `-` and `--`, too few or too many
  files, folders, and file names that are empty, aren't UTF-8 or hold terminal escapes.
- Cards typed at a terminal, sent a byte at a time, or read from a named pipe. Slow, non-blocking
  output, a closed or full standard error, a limit on file size, signals while reading and writing,
  and output sent to the cards' own file.
- Numbers such as `.`, `1.`, `1,0` and ones that would wrap around. Bittings with dashes or commas.
  Files joined in the middle of a comment, and a table pasted above the cards.
- Measured cards against tables of 10 to 100,000 entries, 600,000 cuts that each fit every entry, a
  million broken cards, and lines of 20 MB. None took over 2 seconds in the release build.

### For the owner to decide
These are in addition to the seven above. README.md or NOTES.md allows each, and I saw them all. The
first four exit with 0 and give no warning.

8. **A card that's cut short in its last measurement can become another key.** Add codes 7 to 9 to
   examples/blank.txt, as 0.230, 0.215 and 0.200. A file that ends
   `measurements: 0.290 0.260 0.275 0.245 0.215` gives `3 5 4 6 8`. Without its last three bytes it
   ends `0.2`, and gives `3 5 4 6 9`. The number of cuts is still right. Should a last line
   with no ending, or a figure with fewer places than the tolerance, get a warning?
9. **Two different keys can share a name.** Give two Front door cards `codes: 35264`, one from the
   handle and one from the tip, as when a card is corrected and the old one is left in. Both get a
   sheet, and one is the other key backward. Should a repeated name with other cuts get a warning?
10. **A slip in the maximum step turns that check off.** With `max step: 44` for 4 in
    examples/blank.txt, `codes: 06060` is converted, though its steps are all 6. Should a maximum
    that's more than the table's whole range of codes get a warning?
11. **A comment also hides a card whose lines end with a vertical tab**, which some word processors
    use for a line break. This is item 5 with another character, and one answer would settle both.
12. **A figure that a script has calculated can be refused.** `0.27499999999999997` has too many
    places, though it's plainly code 4. The complaint is clear, and the exit code is 1. Should such
    a figure be judged by the tolerance like any other?
