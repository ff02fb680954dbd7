// Reads cards from their text. Each has three lines: its name, its direction and its cuts.
//
// The order is fixed so that a direction written above a card can't be taken for that of the card
// before it.
import ./card { Card, Cuts, Direction }
import ./fields { Field }

// A card's lines, before they've been checked.
pub type CardLines = List<Field> where it.size > 0

// A card, and the line that a complaint about its cuts should point to.
pub data ReadCard { card: Card, cuts_line: Int }

const expected_direction = `expected "direction: handle to tip" or "direction: tip to handle"`
const expected_cuts = `expected "codes:" or "measurements:"`

// Starts a new group at each "card:" line. Any lines before the first make a group of their own.
pub fn split(lines: [Field]) -> List<CardLines> {
  var groups = List<CardLines>(), start = 0
  for end in 1..=lines.size {
    if end == lines.size or lines[end].is_labeled("card") {
      groups.push(copy lines[start..end])
      start = end
    }
  }

  groups
}

fn read_name(field: Field) -> Text {
  if not field.is_labeled("card") { fail field.mistake(`expected "card: NAME" to begin a card`) }
  if field.value.is_empty() { fail field.mistake("the card has no name") }

  // A name is printed as it is, and a control character could hide the direction on a terminal.
  // Bytes that aren't UTF-8 arrive here as U+FFFD.
  if field.value.chars.any(char => char.is_unsafe_to_print() or char == '\u{fffd}') {
    fail field.mistake("the name has a control character, or isn't UTF-8")
  }

  field.value
}

// The field is a direction line, and gives this direction.
spec fn states(field: Field, direction: Direction) -> Bool {
  field.label.equals_no_case_ascii("direction")
    and field.value.equals_no_case_ascii(match direction {
      :handle_to_tip => "handle to tip"
      :tip_to_handle => "tip to handle"
    })
}

fn read_direction(field: Field) -> Direction {
  if field.is_labeled("direction") {
    for direction in Direction.all {
      if field.value.equals_no_case_ascii(direction.words) { return direction }
    }
  }

  fail field.mistake("{expected_direction}, since a guess could produce a backward key")
}

fn read_cuts(field: Field) -> Cuts {
  words = field.value.words().list()
  cuts: Cuts = if field.is_labeled("codes") {
    :codes(words.map(word => field.code(word)))
  } else if field.is_labeled("measurements") {
    :measurements(words.map(word => field.measurement(word)))
  } else {
    fail field.mistake(expected_cuts)
  }

  if words.is_empty() { fail field.mistake("the card has no cuts") }
  cuts
}

// Fails with the card's first mistake.
pub fn read(lines: CardLines) -> ReadCard {
  // A direction is never guessed, and no other line of the card could contradict it.
  claim if succeeds { lines.size == 3 and states(lines[1], result.card.direction) }

  name = read_name(lines[0])
  direction_field = lines.get(1) else fail lines[0].mistake("{expected_direction} after this line")
  direction = read_direction(direction_field)
  cuts_field = lines.get(2) else fail direction_field.mistake("{expected_cuts} after this line")
  cuts = read_cuts(cuts_field)
  if lines.get(3) is some(extra) {
    fail extra.mistake(`expected "card: NAME", since a card ends with its one line of cuts`)
  }

  ReadCard { card: Card { name, direction, cuts }, cuts_line: cuts_field.line }
}
