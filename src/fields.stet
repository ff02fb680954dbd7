// The syntax that tables and cards share: lines of the form `label: value`.
import ./numbers { Code, Measurement }
import ./whitespace

part proofs/replacing, proofs/line_numbers

// The label is empty if the line has no colon. A line that looks like a comment is a field only if
// it has a hidden break, and then its label is empty or begins with "#", so it's wrong anywhere.
pub data Field { line: Int, label: Text, value: Text, hidden_break: Char? = none }

// Something that's wrong with a file. It has no line only if it's about the file as a whole.
pub data Mistake { line: Int?, message: Text }

spec fn is_comment(line: Str) -> Bool {
  rest = line.cut('#').1 else ""
  line.trim().starts_with("#")
    and every char in rest.chars { char is not '\u{b}' | '\u{c}' | '\u{85}' }
}

spec fn is_skipped(line: Str) -> Bool { line.is_blank() or is_comment(line) }

// The text has the same words as what was written, in the same order, with one space between them.
spec fn is_respaced(text: [u8], written: [u8]) -> Bool {
  text.word_list() == written.word_list() and text == text.word_list().join(" ")
}

// The field's label is what comes before the line's first colon, and its value is the rest.
spec fn is_read_from(field: Field, line: [u8]) -> Bool {
  colon = line.find(':') else return field.label == "" and is_respaced(field.value, line)
  is_respaced(field.label, line[..colon]) and is_respaced(field.value, line[colon + 1..])
}

fn single_spaced(text: Str) -> Text {
  claim is_respaced(result, text)

  // No word is empty or has a space in it, so joining them keeps them apart.
  proof whitespace.joined_words_split(text.words().remaining())

  text.words().list().join(" ")
}

spec fn is_content(char: Int) -> Bool { char is not 0x0a | 0x0d | 0x2028 | 0x2029 | 0xfeff }

spec fn as_shown(char: Int) -> Int {
  if char == 0xa0 { 0x20 } else { char }
}

// Every line ends with LF or CR LF, in any mix, and not in one of the rarer ways.
spec fn has_usual_endings(text: [u8]) -> Bool {
  (every at, byte in text { byte != '\r' or text.get(at + 1) == '\n' })
    and not text.contains("\u{2028}")
    and not text.contains("\u{2029}")
}

// A line past the end is empty.
spec fn line_at(lines: [[u8]], at: Int) -> [u8] { lines.get(at) else "" }

// A line as an editor shows it.
spec fn shown_line(line: [u8]) -> [u8] { line.replace("\u{a0}", " ").replace("\u{feff}", "") }

// Ends every line with LF, whichever editor wrote it. U+2028 and U+2029 are Unicode's line and
// paragraph separators. Drops every byte-order mark, since joined files have one for each file.
// Makes a space of each no-break space, which text from e-mail often has.
fn normalized(text: Str) -> Text {
  // A line never takes in the next one, so a comment can't hide a card, or a cut be added to a key.
  claim every line in result.lines() { whitespace.is_one_line(line) }

  // What's on the lines is all kept, in order, with a space for each no-break space. A file that
  // needs no change gets none.
  claim utf8_chars(result).filter(is_content) == utf8_chars(text).filter(is_content).map(as_shown)
  claim if every odd in ["\r", "\u{2028}", "\u{2029}", "\u{feff}", "\u{a0}"] {
    not text.contains(odd)
  } {
    result == text
  }

  // Each line stays at its own number.
  claim if has_usual_endings(text) {
    every at: Size {
      line_at(result.lines(), at) == shown_line(line_at(text.line_list(), at))
    }
  }

  claim if has_usual_endings(text) { line_feeds(result) == line_feeds(text) }
  claim not result.starts_with("\u{feff}")

  proof usual_endings_replaced(text)
  proof replace_keeps_line_feeds(text, "\r\n", "\n")
  var plain: Text = text
  for done, ending in ["\r\n", "\u{2028}", "\u{2029}"] {
    invariant if every odd in ["\r", "\u{2028}", "\u{2029}"] { not text.contains(odd) } {
      plain == text
    }

    invariant if has_usual_endings(text) {
      plain == if done == 0 { text } else { text.replace("\r\n", "\n") }
    }

    proof utf8_chars_replaced(plain, ending, "\n", is_content)
    plain = plain.replace(ending, "\n")
  }

  // Each CR LF is now one LF, so any CR that's left ends a line of its own.
  proof utf8_chars_replaced(plain, "\r", "\n", is_content)
  plain = plain.replace("\r", "\n")

  proof shown_text_keeps_lines(plain)
  proof no_break_spaces_replaced(plain)
  proof shown_content(utf8_chars(plain))
  proof replace_keeps_line_feeds(plain, "\u{a0}", " ")
  plain = plain.replace("\u{a0}", " ")

  proof utf8_chars_replaced(plain, "\u{feff}", "", is_content)
  proof replace_lacks(plain, "\u{feff}", "", '\r')
  proof replace_keeps_line_feeds(plain, "\u{feff}", "")
  plain.replace("\u{feff}", "")
}

// The first vertical tab, form feed or U+0085 after a line's opening "#". They don't end a line
// here, but some programs take them to, so what follows may be a card or a table's line.
fn hidden_break_in(line: Str) -> Char? {
  claim (result is not none) == (line.trim().starts_with("#") and not is_comment(line))

  if not line.trim().starts_with("#") { return none }
  rest = try line.cut('#').1
  rest.char_list().first_where(char => char is '\u{b}' | '\u{c}' | '\u{85}')
}

fn is_blank_or_comment(line: Str) -> Bool {
  claim result == is_skipped(line)

  line.is_blank() or (line.trim().starts_with("#") and hidden_break_in(line) is none)
}

// Leaves out blank lines and comments. A comment takes a whole line, so a name can be "Flat #4".
pub fn read(text: Str) -> List<Field> {
  // Every other line becomes one field, in order, which has that line's number and its words.
  spec lines = normalized(text).lines()
  claim result.map(field => field.line - 1)
    == range_list(0, lines.size).filter(at => not is_skipped(lines[at]))
  claim every field in result {
    1 <= field.line <= lines.size and is_read_from(field, lines[field.line - 1])
  }

  // With LF or CR LF endings, that's the line's number in the file as it was written.
  claim if has_usual_endings(text) {
    every field in result {
      text.line_list().get(field.line - 1) is some(line) and is_read_from(field, shown_line(line))
    }
  }

  var fields = List<Field>()
  for at, line in normalized(text).lines() {
    if is_blank_or_comment(line) { continue }
    (label, value) = if line.cut(':') is (before, some(after)) {
      (before, after)
    } else {
      ("", line)
    }

    fields.push(Field {
      line: at + 1,
      label: single_spaced(label),
      value: single_spaced(value),
      hidden_break: hidden_break_in(line),
    })
  }

  fields
}

// The number of the last line, if it has no ending and isn't blank or a comment.
pub fn unended_line(text: Str) -> Int? {
  // It's always a line that's read. With LF or CR LF endings, it's exactly the one that has
  // neither.
  claim if result is some(line) { read(text).map(field => field.line - 1).has(line - 1) }
  claim if has_usual_endings(text) {
    every field in read(text) {
      (result == field.line) == (field.line == text.line_list().size and not text.ends_with("\n"))
    }
  }

  if text.ends_with("\n") { return none }  // This spares most files a second reading.
  plain = normalized(text)
  proof lines_are_counted(text)
  proof lines_are_counted(plain)
  if plain.ends_with("\n") { return none }
  lines = plain.lines()
  if is_blank_or_comment(try lines.last()) { none } else { lines.size }
}

pub fn Field.is_labeled(self, label: Str) -> Bool { @label.equals_no_case_ascii(label) }

// Names a character that can't be seen, as in "U+200E".
pub fn code_point(char: Char) -> Text { "U+" + Int(char).hex(4).upper_ascii() }

pub fn Field.mistake(self, message: Str) -> Mistake {
  char = @hidden_break else return Mistake { line: @line, message }
  Mistake {
    line: @line,
    message: "{message} ({code_point(char)} keeps this line from being a comment)",
  }
}

// Reads a word of this field as a code.
pub fn Field.code(self, word: Str) -> Code {
  numbers.read_code(word) else fail @mistake(
    "\"{word}\" isn't a code: write a whole number such as 3, with no leading zero"
  )
}

// Reads a word of this field as a measurement.
pub fn Field.measurement(self, word: Str) -> Measurement {
  numbers.read_measurement(word) else fail @mistake(
    "\"{word}\" isn't a measurement: write a number such as 0.290, "
      + "with up to 9 digits on each side of the point"
  )
}
