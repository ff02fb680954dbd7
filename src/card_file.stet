// Reads cards from their text. Each has three lines: its name, its direction and its cuts.
//
// The order is fixed so that a direction written above a card can't be taken for that of the card
// before it.
import ./card { Card, Cuts, Direction, Name }
import ./fields { Field, Mistake }
import ./names
import ./numbers { Code }
import ./stamping
import ./table { Table }

part proofs/strays

// A card's lines, before they've been checked.
pub type CardLines = List<Field> where it.size > 0

// A card, and the line that a complaint about its cuts should point to.
pub data ReadCard { card: Card, cuts_line: Int }

const expected_direction = `expected "direction: handle to tip" or "direction: tip to handle"`
const expected_cuts = `expected "codes:" or "measurements:"`
const expected_next_card = `expected "card: NAME", since a card ends with its one line of cuts`

// The field is a direction line, and gives this direction.
spec fn states(field: Field, direction: Direction) -> Bool {
  field.label.equals_no_case_ascii("direction")
    and field.value.equals_no_case_ascii(match direction {
      :handle_to_tip => "handle to tip"
      :tip_to_handle => "tip to handle"
    })
}

// How each of a line's cuts is spelled: as a digit of a stamped bitting, or else as a word.
pub spec fn cut_words(table: Table, field: Field) -> List<List<u8>> {
  words = field.value.word_list()
  if stamping.is_run_of_digits(field) and not stamping.is_whole_key(table, words[0]) {
    words[0].map(digit => [digit])
  } else {
    words
  }
}

// The field is a line of cuts, and gives these cuts: all of them, and in this order.
pub spec fn lists(table: Table, field: Field, cuts: Cuts) -> Bool {
  field.label.equals_no_case_ascii(cuts.label()) and cut_words(table, field) == cuts.words()
}

spec fn begins_card(field: Field) -> Bool { field.label.equals_no_case_ascii("card") }

spec fn is_name_line(field: Field) -> Bool { begins_card(field) and names.is_name(field.value) }

spec fn is_direction_line(field: Field) -> Bool {
  states(field, :handle_to_tip) or states(field, :tip_to_handle)
}

spec fn is_cuts_line(field: Field) -> Bool {
  words = field.value.words().list()
  words.size > 0
    and if field.label.equals_no_case_ascii("codes") {
      stamping.is_run_of_digits(field) or every word in words { numbers.is_code(word) }
    } else {
      field.label.equals_no_case_ascii("measurements")
        and every word in words { numbers.is_measurement(word) }
    }
}

// The first line that's wrong, or the last line of a card that ends early. It's none if the card is
// well formed.
pub spec fn line_at_fault(table: Table, lines: CardLines) -> Int? {
  if not is_name_line(lines[0]) or lines.size == 1 { return lines[0].line }
  if not is_direction_line(lines[1]) or lines.size == 2 { return lines[1].line }
  if not is_cuts_line(lines[2]) or stamping.is_ambiguous(table, lines[2]) { return lines[2].line }
  if lines.size > 3 { lines[3].line } else { none }
}

// The message is about a line after a card's cuts, and names the card that's held back for it.
pub spec fn holds_back(message: [u8], name: [u8]) -> Bool {
  message.starts_with(expected_next_card + ", so \"" + name + "\" is held back")
}

// Starts a new group at each "card:" line. Any lines before the first make a group of their own.
pub fn split(lines: [Field]) -> List<CardLines> {
  // No line is lost, repeated or moved, and a group never runs into the next card.
  claim result.flat_map(group => group) == lines
  claim every group in result {
    every at in 1..group.size { not begins_card(group[at]) }
  }

  claim every at in 1..result.size { begins_card(result[at][0]) }

  var groups = List<CardLines>(), start = 0
  for end in 1..=lines.size {
    invariant start < end and groups.flat_map(group => group) == lines[..start]

    if end == lines.size or lines[end].is_labeled("card") {
      groups.push(copy lines[start..end])
      start = end
    }
  }

  groups
}

fn read_name(field: Field) -> Name {
  if not field.is_labeled("card") { fail field.mistake(`expected "card: NAME" to begin a card`) }
  names.read(field)
}

fn read_direction(field: Field) -> Direction {
  if field.is_labeled("direction") {
    for direction in Direction.all {
      if field.value.equals_no_case_ascii(direction.words) { return direction }
    }
  }

  fail field.mistake("{expected_direction}, since a guess could produce a backward key")
}

fn read_codes(table: Table, field: Field, words: [Str]) -> List<Code> {
  match stamping.reading_of(table, words) {
    :by_word => words.map(word => field.code(word))
    :by_digit(codes) => codes
    :ambiguous(word) =>
      fail field.mistake("\"{word}\" may have a code above 9 in it: write the codes with spaces")
  }
}

fn read_cuts(table: Table, field: Field) -> Cuts {
  claim succeeds == (is_cuts_line(field) and not stamping.is_ambiguous(table, field))
  claim if fails mistake { mistake.line == field.line }

  words = field.value.words().list()
  cuts: Cuts = if field.is_labeled("codes") {
    :codes(read_codes(table, field, words))
  } else if field.is_labeled("measurements") {
    :measurements(words.map(word => field.measurement(word)))
  } else {
    fail field.mistake(expected_cuts)
  }

  if words.is_empty() { fail field.mistake("the card has no cuts") }
  cuts
}

// Fails with the card's first mistake.
pub fn read(table: Table, lines: CardLines) -> ReadCard {
  // A direction is never guessed, and no other line of the card could contradict it.
  claim if succeeds { lines.size == 3 and states(lines[1], result.card.direction) }

  // The name and the cuts are those that were written.
  claim if succeeds {
    result.card.name == lines[0].value and lists(table, lines[2], result.card.cuts)
  }

  claim if succeeds { result.cuts_line == lines[2].line }

  // A well-formed card is always read, and the complaint about any other points to the right line.
  claim never panics
  claim succeeds == (line_at_fault(table, lines) is none)
  claim if fails mistake { mistake.line == line_at_fault(table, lines) }

  name = read_name(lines[0])
  direction_field = lines.get(1) else fail lines[0].mistake("{expected_direction} after this line")
  direction = read_direction(direction_field)
  cuts_field = lines.get(2) else fail direction_field.mistake("{expected_cuts} after this line")
  cuts = read_cuts(table, cuts_field)
  if lines.get(3) is some(extra) {
    fail extra.mistake("{expected_next_card}, so \"{name}\" is held back")
  }

  ReadCard { card: Card { name, direction, cuts }, cuts_line: cuts_field.line }
}

// The line comes straight after a line of cuts, and isn't the one that has the first complaint.
spec fn is_stray(lines: CardLines, at: Int, first: Mistake) -> Bool {
  1 <= at < lines.size
    and (lines[at - 1].label.equals_no_case_ascii("codes")
      or lines[at - 1].label.equals_no_case_ascii("measurements"))
    and lines[at].line != first.line
}

fn stray_mistake(field: Field) -> Mistake { field.mistake(expected_next_card) }

spec fn strays_before(lines: CardLines, first: Mistake, end: Int) -> List<Mistake> {
  range_list(1, end).filter(at => is_stray(lines, at, first)).map(at => stray_mistake(lines[at]))
}

// Gives a card's first mistake, and then one for each other line that comes after a line of cuts,
// since it may begin a card whose "card:" is mistyped.
pub fn with_strays(lines: CardLines, first: Mistake) -> List<Mistake> {
  claim never panics
  claim terminates
  claim result == [first] + strays_before(lines, first, lines.size)
  claim if are_numbered_in_order(lines) {
    every at, field in lines {
      result.count(mistake => mistake.line == field.line)
        == if field.line == first.line or is_stray(lines, at, first) { 1 } else { 0 }
    }
  }

  var mistakes: List<Mistake> = [first]
  for at in 1..lines.size {
    invariant if are_numbered_in_order(lines) {
      every other, field in lines {
        mistakes.count(mistake => mistake.line == field.line)
          == if field.line == first.line or (other < at and is_stray(lines, other, first)) {
            1
          } else {
            0
          }
      }
    }

    is_after_cuts = lines[at - 1].is_labeled("codes") or lines[at - 1].is_labeled("measurements")
    if is_after_cuts and lines[at].line != first.line { mistakes.push(stray_mistake(lines[at])) }
  }

  mistakes
}
