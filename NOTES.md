# Notes

## Open questions
- **Should a card with one doubtful cut still show its other codes?** The spec only says that the
  measurement is reported. The whole card is held back, so that nobody cuts a key from part of one.
- **Is a table wrong if two of its entries overlap, or are even equal?** It's accepted, since the
  spec expects a measurement to fit several entries. Such a measurement is doubtful.

## Rules that must always hold
1. A card that doesn't say which way it was gauged is never converted.
2. A key never comes out backward: the output states the card's direction, and has the same cuts in
   the same order, with none lost or added.
3. A code becomes exactly the measurement that my table gives for it.
4. A measurement becomes a code only if it's within tolerance of exactly one table entry. Otherwise
   I'm told that it's doubtful.
5. I never get a card whose neighboring cuts differ by more than the maximum step, and I'm told both
   positions of every such pair.
6. A card with nothing wrong is always converted, and each complaint points to the line at fault.
