# bitting

Converts locksmiths' key cards from depth codes to measurements, or from measurements to codes.

    stet release -o out/bitting
    out/bitting examples/blank.txt examples/cards.txt

The first file is the blank's table. The second has the cards, which come from standard input if
it's left out. The output is made of cards too, so it can be converted back:

    out/bitting examples/blank.txt examples/cards.txt | out/bitting examples/blank.txt

## The table
It gives the tolerance, the maximum step and each code's measurement, once each and in any order.

    tolerance: 0.002
    max step: 4
    code 0: 0.335
    code 1: 0.320

Use any unit, as long as the table and the cards agree. A measurement exactly at the tolerance is
within it, and a step exactly at the maximum is allowed.

## Cards
A card has three lines, in this order: a name, a direction, and `codes:` or `measurements:` with
spaces between the cuts. A file can have any number of cards, of either kind.

    card: Front door
    direction: handle to tip
    codes: 3 5 2 6 4

    card: Workshop
    direction: tip to handle
    measurements: 0.321 0.289 .260 0.277 0.335

With examples/blank.txt, those become:

    card: Front door
    direction: handle to tip
    measurements: 0.290 0.260 0.305 0.245 0.275

    card: Workshop
    direction: tip to handle
    codes: 1 3 5 4 0

In both files, blank lines and lines that begin with `#` are skipped, and capitals don't matter.

## Mistakes
A card with a mistake isn't printed, but the others are. Messages go to standard error, and count
cuts from 1 at the end where the card starts.

    $ out/bitting examples/blank.txt examples/mistakes.txt
    examples/mistakes.txt:2: expected "direction: handle to tip" or "direction: tip to handle", since a guess could produce a backward key
    examples/mistakes.txt:6: cut 1 from the handle is doubtful: 0.298 isn't within 0.002 of any table entry
    examples/mistakes.txt:6: cuts 2 and 3 from the handle have codes 1 and 6, a step of 5, but the maximum is 4

| Exit code | Meaning |
|-|-|
| 0 | Every card was converted. |
| 1 | A card was rejected, or there were no cards. |
| 2 | The command line or the table is wrong, or a file can't be read. Nothing was converted. |
| 3 | The output couldn't be written in full. |

## What's proved
A card is accepted only if its second line states a direction, and that's the direction it gets.
Then, for every table and card that has been read:
- Converting keeps the card's name, its direction, and the number and order of its cuts.
- A code becomes exactly its measurement in the table.
- A measurement becomes a code only if it's within tolerance of that entry and of no other.
- No converted card has neighboring codes that differ by more than the maximum step.
- The conversion refuses a card only for an unknown code, a doubtful measurement or a step that's
  too large, and lists every one of those with its position. It can't crash.
- Codes that are converted and then converted back may be doubtful, but are never a different key.

The rest is only tested: splitting a file into lines and cards, reading the table and the cuts,
printing the cards (their direction included), the messages with their line and cut numbers, and
the exit codes. The tests compare the whole command with an independent model, and run 100,000
cards through it and back.
