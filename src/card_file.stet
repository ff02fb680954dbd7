// Reads cards from their text. Each has three lines: its name, its direction and its cuts.
//
// The order is fixed so that a direction written above a card can't be taken for that of the card
// before it.
import ./card { Card, Cuts, Direction, Name }
import ./field_numbers
import ./fields { Field }
import ./mistake { Mistake }
import ./names
import ./numbers { Code }
import ./stamping
import ./strays
import ./table { Table }

part proofs/malformed

// A card's lines, before they've been checked.
pub type CardLines = List<Field> where it.size > 0

// A card, and the line that a complaint about its cuts should point to.
pub data ReadCard { card: Card, cuts_line: Int }

// What's wrong with the syntax of a card, in the file's order.
pub data Malformed { mistakes: List<Mistake> }

const expected_direction = `expected "direction: handle to tip" or "direction: tip to handle"`
const expected_cuts = `expected "codes:" or "measurements:"`

// The field is a direction line, and gives this direction.
spec fn states(field: Field, direction: Direction) -> Bool {
  field.label.equals_no_case_ascii("direction")
    and field.value.equals_no_case_ascii(match direction {
      :handle_to_tip => "handle to tip"
      :tip_to_handle => "tip to handle"
    })
}

// How each of a line's cuts is spelled: as a digit of a stamped bitting, or else as a word.
pub spec fn cut_words(table: Table, field: Field) -> List<List<u8>> {
  words = field.value.word_list()
  if stamping.is_run_of_digits(field) and not stamping.is_whole_key(table, words[0]) {
    words[0].map(digit => [digit])
  } else {
    words
  }
}

// The field is a line of cuts, and gives these cuts: all of them, and in this order.
pub spec fn lists(table: Table, field: Field, cuts: Cuts) -> Bool {
  field.label.equals_no_case_ascii(cuts.label()) and cut_words(table, field) == cuts.words()
}

spec fn begins_card(field: Field) -> Bool { field.label.equals_no_case_ascii("card") }

spec fn is_name_line(field: Field) -> Bool { begins_card(field) and names.is_name(field.value) }

spec fn is_direction_line(field: Field) -> Bool {
  states(field, :handle_to_tip) or states(field, :tip_to_handle)
}

spec fn is_cuts_line(field: Field) -> Bool {
  words = field.value.words().list()
  words.size > 0
    and if field.label.equals_no_case_ascii("codes") {
      stamping.is_run_of_digits(field) or every word in words { numbers.is_code(word) }
    } else {
      field.label.equals_no_case_ascii("measurements")
        and every word in words { numbers.is_measurement(word) }
    }
}

// The first of a card's own three lines that's wrong, or the last line of a card that ends early.
spec fn own_line_at_fault(table: Table, lines: CardLines) -> Int? {
  if not is_name_line(lines[0]) or lines.size == 1 { return lines[0].line }
  if not is_direction_line(lines[1]) or lines.size == 2 { return lines[1].line }
  if not is_cuts_line(lines[2]) or stamping.is_ambiguous(table, lines[2]) { return lines[2].line }
  none
}

// Any fourth line is at fault too. It's none if the card is well formed.
pub spec fn line_at_fault(table: Table, lines: CardLines) -> Int? {
  if own_line_at_fault(table, lines) is some(line) { return line }
  if lines.size > 3 { lines[3].line } else { none }
}

// Starts a new group at each "card:" line. Any lines before the first make a group of their own.
pub fn split(lines: [Field]) -> List<CardLines> {
  // No line is lost, repeated or moved, and a group never runs into the next card.
  claim result.flat_map(group => group) == lines
  claim every group in result {
    every at in 1..group.size { not begins_card(group[at]) }
  }

  claim every at in 1..result.size { begins_card(result[at][0]) }

  var groups = List<CardLines>(), start = 0
  for end in 1..=lines.size {
    invariant start < end and groups.flat_map(group => group) == lines[..start]

    if end == lines.size or lines[end].is_labeled("card") {
      groups.push(copy lines[start..end])
      start = end
    }
  }

  groups
}

fn read_name(field: Field) -> Name {
  if not field.is_labeled("card") {
    fail Mistake.at(field, `expected "card: NAME" to begin a card`)
  }

  names.read(field)
}

fn read_direction(field: Field) -> Direction {
  if field.is_labeled("direction") {
    for direction in Direction.all {
      if field.value.equals_no_case_ascii(direction.words) { return direction }
    }
  }

  fail Mistake.at(field, "{expected_direction}, since a guess could produce a backward key")
}

fn read_codes(table: Table, field: Field, words: [Str]) -> List<Code> {
  match stamping.reading_of(table, words) {
    :by_word => words.map(word => field_numbers.code(field, word))
    :by_digit(codes) => codes
    :ambiguous(word) => fail Mistake.at(
      field,
      "\"{word}\" may have a code above 9 in it: write the codes with spaces",
    )
  }
}

fn read_cuts(table: Table, field: Field) -> Cuts {
  claim succeeds == (is_cuts_line(field) and not stamping.is_ambiguous(table, field))
  claim if fails mistake { mistake.line == field.line }

  words = field.value.words().list()
  cuts: Cuts = if field.is_labeled("codes") {
    :codes(read_codes(table, field, words))
  } else if field.is_labeled("measurements") {
    :measurements(words.map(word => field_numbers.measurement(field, word)))
  } else {
    fail Mistake.at(field, expected_cuts)
  }

  if words.is_empty() { fail Mistake.at(field, "the card has no cuts") }
  cuts
}

// Reads a card's own three lines, whatever follows them. Fails with their first mistake.
fn read_own_lines(table: Table, lines: CardLines) -> ReadCard {
  claim never panics
  claim if succeeds {
    lines.size >= 3
      and result.card.name == lines[0].value
      and states(lines[1], result.card.direction)
      and lists(table, lines[2], result.card.cuts)
      and result.cuts_line == lines[2].line
  }

  claim succeeds == (own_line_at_fault(table, lines) is none)
  claim if fails mistake { mistake.line == own_line_at_fault(table, lines) }

  name = read_name(lines[0])
  direction_field =
    lines.get(1) else fail Mistake.at(lines[0], "{expected_direction} after this line")
  direction = read_direction(direction_field)
  cuts_field = lines.get(2) else fail Mistake.at(direction_field, "{expected_cuts} after this line")
  cuts = read_cuts(table, cuts_field)
  ReadCard { card: Card { name, direction, cuts }, cuts_line: cuts_field.line }
}

// The first complaint about a card's name and direction, which the other lines can't change.
spec fn mistake_before_cuts(name_field: Field, direction_field: Field) -> Mistake? {
  if read_name(name_field) fails mistake { return mistake }
  if read_direction(direction_field) fails mistake { mistake } else { none }
}

// Fails with all of the complaints about the card's syntax.
pub fn read(table: Table, lines: CardLines) -> ReadCard {
  // A direction is never guessed, and no other line of the card could contradict it.
  claim if succeeds { lines.size == 3 and states(lines[1], result.card.direction) }

  // The name and the cuts are those that were written.
  claim if succeeds {
    result.card.name == lines[0].value and lists(table, lines[2], result.card.cuts)
  }

  claim if succeeds { result.cuts_line == lines[2].line }

  // A well-formed card is always read, and the first complaint about any other points to the right
  // line.
  claim never panics
  claim succeeds == (line_at_fault(table, lines) is none)
  claim if fails malformed {
    malformed.mistakes.size > 0 and malformed.mistakes[0].line == line_at_fault(table, lines)
  }

  // The complaints are about the first mistake in its own lines, if any, and then its strays.
  claim if fails malformed {
    mistakes = malformed.mistakes
    mistakes.size > 0
      and if own_line_at_fault(table, lines) is none {
        strays.are_complaints(mistakes, lines, lines[0].value, lines.size)
          and strays.holds_back(mistakes[0].message, lines[0].value)
      } else {
        strays.are_complaints(mistakes[1..], lines, none, lines.size)
      }
  }

  // How the cuts are spelled makes no difference to a complaint about the name or the direction.
  claim if fails malformed
      and lines.size > 1
      and not (is_name_line(lines[0]) and is_direction_line(lines[1])) {
    malformed.mistakes.first() == mistake_before_cuts(lines[0], lines[1])
  }

  // Each stray gets exactly one complaint. It can't be the card's first mistake as well, since the
  // line of cuts before it would then be out of place.
  claim if strays.are_numbered_in_order(lines) {
    every at, field in lines {
      if strays.is_stray(lines, at) {
        fails malformed and malformed.mistakes.count(mistake => mistake.line == field.line) == 1
      }
    }
  }

  own = read_own_lines(table, lines) catch first {
    fail Malformed { mistakes: [first] + strays.mistakes_in(lines, none) }
  }

  // The first stray, if there is one, is the fourth line.
  prove strays.is_first(lines, 3) == (lines.size > 3)
  prove not strays.is_stray(lines, 1) and not strays.is_stray(lines, 2)
  mistakes = strays.mistakes_in(lines, own.card.name)
  if not mistakes.is_empty() { fail Malformed { mistakes } }
  own
}
