// A card ends with its line of cuts, so any of its lines that comes straight after one is a stray.
// Each stray gets one complaint, since it may begin a card whose "card:" is mistyped.
import ./fields { Field }
import ./mistake { Mistake }

part proofs/stray_values

const expected_next_card = `expected "card: NAME", since a card ends with its one line of cuts`

pub spec fn is_stray(lines: [Field], at: Int) -> Bool {
  1 <= at < lines.size
    and (lines[at - 1].label.equals_no_case_ascii("codes")
      or lines[at - 1].label.equals_no_case_ascii("measurements"))
}

pub spec fn is_first(lines: [Field], at: Int) -> Bool {
  is_stray(lines, at) and every earlier in 1..at { not is_stray(lines, earlier) }
}

// The message is about a stray line, and names the card that's held back for it.
pub spec fn holds_back(message: [u8], name: [u8]) -> Bool {
  message.starts_with(expected_next_card + ", so \"" + name + "\" is held back")
}

// As in any file, each line's number is greater than those before it.
pub spec fn are_numbered_in_order(lines: [Field]) -> Bool {
  every later in 0..lines.size {
    every earlier in 0..later { lines[earlier].line < lines[later].line }
  }
}

// The positions of the strays before `end`, in order.
pub spec fn positions(lines: [Field], end: Int) -> List<Int> {
  range_list(1, end).filter(at => is_stray(lines, at))
}

// There's a complaint for each stray before `end`, in order, and only the first names a card.
pub spec fn are_complaints(mistakes: [Mistake], lines: [Field], held_back: Str?, end: Int) -> Bool {
  found = positions(lines, end)
  mistakes.size == found.size and every count, at in found {
    mistakes[count] == complaint(lines[at], if count == 0 { held_back } else { none })
  }
}

fn complaint(stray: Field, held_back: Str?) -> Mistake {
  claim result.line == stray.line
  claim if held_back is some(name) { holds_back(result.message, name) }

  name = held_back else return Mistake.at(stray, expected_next_card)
  Mistake.at(stray, "{expected_next_card}, so \"{name}\" is held back")
}

// `held_back` is the card's name, if nothing else is wrong with its syntax. The first complaint
// then says that it's held back.
pub fn mistakes_in(lines: [Field], held_back: Str?) -> List<Mistake> {
  claim never panics
  claim terminates
  claim are_complaints(result, lines, held_back, lines.size)
  claim result.is_empty() == every at in 1..lines.size { not is_stray(lines, at) }
  claim every at, field in lines {
    if is_first(lines, at) { result.size > 0 and result[0].line == field.line }
  }

  claim if held_back is some(name) and result.size > 0 { holds_back(result[0].message, name) }
  claim if are_numbered_in_order(lines) {
    every at, field in lines {
      result.count(mistake => mistake.line == field.line) == if is_stray(lines, at) { 1 } else { 0 }
    }
  }

  var mistakes = List<Mistake>()
  for at in 1..lines.size {
    invariant are_complaints(mistakes, lines, held_back, at)
    invariant mistakes.is_empty() == every done in 1..at { not is_stray(lines, done) }

    invariant if are_numbered_in_order(lines) {
      every other, field in lines {
        mistakes.count(mistake => mistake.line == field.line)
          == if other < at and is_stray(lines, other) { 1 } else { 0 }
      }
    }

    if lines[at - 1].is_labeled("codes") or lines[at - 1].is_labeled("measurements") {
      mistakes.push(complaint(lines[at], if mistakes.is_empty() { held_back } else { none }))
    }
  }

  mistakes
}
