# Reviews

## 2027-01-06, at 751ef32
**No bug found.**

### What I tried
- The 24 given cases, and 45,000 random cards on 1,500 random tables against a model of my own. They
  had stamped and spaced codes, measurements at and just past the tolerance, overlapping entries,
  sheets from either end, and every kind of line ending. All agreed.
- Stamped words with leading zeros, signs, letters, wide digits and invisible characters. The
  largest numbers, and too many decimal places. Names in other scripts, or that look like a line of
  a card. Tables that are out of order, or that repeat, omit or contradict a value.
- Files that are swapped, doubled, joined, cut short, linked, replaced during a run or in UTF-16.
  Cards and sheets piped back in. Closed input, and closed or full output.
- A million stamped cards, converted and then made into sheets, in 5 seconds. One stamped card with
  999,999 steps too large, in 1 second.

### For the owner to decide
README.md or NOTES.md allows each of these, but each could hurt. I saw them all. The first five exit
with 0 and give no warning.

1. **A table that's cut short, or has a slip that keeps its order, gives a wrong key.** Take the
   last three bytes off examples/blank.txt, so that it ends `code 6: 0.2`. The Front door card then
   gets 0.2 in place of 0.245. Likewise, 0.378 typed for 0.387 in the spacing goes onto the sheet.
   Should uneven depths or distances, or a last line with no ending, get a warning?
2. **A card that has lost a digit can still be converted.** If the table has neither `cuts:` nor a
   spacing, `codes: 352` for `35264` is a key of three cuts. Even with `cuts: 5`, a file that's cut
   short in the last code of `3 5 2 6 10` gets the depth of code 1. Should a table have to give the
   number of cuts?
3. **A stamped bitting is split even if the table has codes above 9.** With codes 0 to 12 and no
   number of cuts, `codes: 31042` is five cuts, though it could be the key `3 10 4 2`. The ticket
   asks for this. Should a word that can be read both ways be refused?
4. **The one exception to stamped bittings goes against the ticket.** With that same table,
   `codes: 12` is one cut, but `codes: 13` is two. The ticket says that both are two. This is the
   open question in NOTES.md.
5. **A comment hides any cards whose lines end with U+0085**, a rare line ending from mainframes.
   Join examples/cards.txt to such a file that begins with a comment, and only the first file's
   cards come out. Should a control character in a comment be refused?
6. **A card with a mistyped `card:` can go unmentioned.** If a card with `codes: 3526A` is followed
   by one that begins `crad: B`, neither is printed, and the only complaint is about `3526A`. The
   exit code is 1. Should the stray lines get a complaint too?
7. **A name with an invisible direction mark is refused.** Hebrew, Arabic or pasted text can have
   U+200E or U+200F. The complaint is "the name has a control character, or isn't UTF-8", though
   the line looks right. Should it say which character, and where?
