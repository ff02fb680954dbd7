// The syntax that tables and cards share: lines of the form `label: value`.
import ./text_lines
import ./whitespace

// The label is empty if the line has no colon. A line that looks like a comment is a field only if
// it has a hidden break, and then its label is empty or begins with "#", so it's wrong anywhere.
pub data Field { line: Int, label: Text, value: Text, hidden_break: Char? = none }

// The text has the same words as what was written, in the same order, with one space between them.
spec fn has_words_of(text: [u8], written: [u8]) -> Bool {
  text.word_list() == written.word_list() and text == text.word_list().join(" ")
}

// The field's label is what comes before the line's first colon, and its value is the rest.
spec fn is_read_from(field: Field, line: [u8]) -> Bool {
  colon = line.find(':') else return field.label == "" and has_words_of(field.value, line)
  has_words_of(field.label, line[..colon]) and has_words_of(field.value, line[colon + 1..])
}

fn collapse_spaces(text: Str) -> Text {
  claim has_words_of(result, text)

  // No word is empty or has a space in it, so joining them keeps them apart.
  proof whitespace.joined_words_split(text.words().remaining())

  text.words().list().join(" ")
}

// Leaves out blank lines and comments.
pub fn read(text: Str) -> List<Field> {
  // Every other line becomes one field, in order, which has that line's number and its words.
  spec lines = text_lines.normalized(text).lines()
  claim result.map(field => field.line - 1)
    == range_list(0, lines.size).filter(at => not text_lines.is_skipped(lines[at]))
  claim every field in result {
    1 <= field.line <= lines.size and is_read_from(field, lines[field.line - 1])
  }

  // With LF or CR LF endings, that's the line's number in the file as it was written.
  claim if text_lines.has_usual_endings(text) {
    every field in result {
      text.line_list().get(field.line - 1) is some(line)
        and is_read_from(field, text_lines.shown_line(line))
    }
  }

  var fields = List<Field>()
  for at, line in text_lines.normalized(text).lines() {
    :kept(hidden_break) = text_lines.kind_of(line) else continue
    (label, value) = if line.cut(':') is (before, some(after)) {
      (before, after)
    } else {
      ("", line)
    }

    fields.push(Field {
      line: at + 1,
      label: collapse_spaces(label),
      value: collapse_spaces(value),
      hidden_break,
    })
  }

  fields
}

// The number of the last line, if it has no ending and isn't blank or a comment.
pub fn unended_line(text: Str) -> Int? {
  // It's always a line that's read. With LF or CR LF endings, it's exactly the one that has
  // neither.
  claim if result is some(line) { read(text).map(field => field.line - 1).has(line - 1) }
  claim if text_lines.has_usual_endings(text) {
    every field in read(text) {
      (result == field.line) == (field.line == text.line_list().size and not text.ends_with("\n"))
    }
  }

  if text.ends_with("\n") { return none }  // This spares most files a second reading.
  plain = text_lines.normalized(text)
  proof text_lines.lines_are_counted(text)
  proof text_lines.lines_are_counted(plain)
  if plain.ends_with("\n") { return none }
  lines = plain.lines()
  if text_lines.kind_of(try lines.last()) is :skipped { none } else { lines.size }
}

pub fn Field.is_labeled(self, label: Str) -> Bool { @label.equals_no_case_ascii(label) }
