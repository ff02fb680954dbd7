// What a card may be called, and what's said about a name that's refused.
import ./card { Name }
import ./fields { Field }
import ./mistake { Mistake, code_point }
import ./whitespace

pub spec fn is_name(text: Str) -> Bool {
  not text.is_blank()
    and every char in text.chars { not char.is_unsafe_to_print() and char != '\u{fffd}' }
}

// Counts from 1, and quotes what comes before, since the character itself may be invisible.
fn place_in(name: Str, at: Size) -> Text {
  if at == 0 { "at its start" } else { "at character {at + 1}, after \"{name.first_chars(at)}\"" }
}

fn why_unprintable(name: Str) -> Text {
  chars = name.char_list()
  var reasons = List<Text>()
  if chars.find_where(char => char.is_unsafe_to_print()) is some(at) {
    reasons.push("has a control character, {code_point(chars[at])}, {place_in(name, at)}")
  }

  if chars.find('\u{fffd}') is some(at) {
    reasons.push("isn't UTF-8, or has U+FFFD, {place_in(name, at)}")
  }

  "the name " + reasons.join(", and ")
}

// Reads the name on a "card:" line.
pub fn read(field: Field) -> Name {
  if field.value.is_blank() { fail Mistake.at(field, "the card has no name") }

  // A name is printed as it is, and a control character could hide the direction on a terminal.
  // Bytes that aren't UTF-8 arrive here as U+FFFD.
  if field.value.chars.any(char => char.is_unsafe_to_print() or char == '\u{fffd}') {
    fail Mistake.at(field, why_unprintable(field.value))
  }

  // CR and LF are control characters, so the name stays on its line.
  proof whitespace.printable_text_lacks(field.value, '\r')
  proof whitespace.printable_text_lacks(field.value, '\n')
  field.value
}
