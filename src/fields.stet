// The syntax that tables and cards share: lines of the form `label: value`.
import ./numbers { Code, Measurement }

// The label is empty if the line has no colon.
pub data Field { line: Int, label: Text, value: Text }

// Something that's wrong with a file. It has no line only if it's about the file as a whole.
pub data Mistake { line: Int?, message: Text }

fn single_spaced(text: Str) -> Text { text.words().list().join(" ") }

// Leaves out blank lines and comments. A comment takes a whole line, so a name can be "Flat #4".
pub fn read(text: Str) -> List<Field> {
  var fields = List<Field>()
  for at, line in text.lines() {
    if line.is_blank() or line.trim().starts_with("#") { continue }
    (label, value) = if line.cut(':') is (before, some(after)) {
      (before, after)
    } else {
      ("", line)
    }

    fields.push(Field { line: at + 1, label: single_spaced(label), value: single_spaced(value) })
  }

  fields
}

pub fn Field.is_labeled(self, label: Str) -> Bool { @label.equals_no_case_ascii(label) }

pub fn Field.mistake(self, message: Str) -> Mistake { Mistake { line: @line, message } }

// Reads a word of this field as a code.
pub fn Field.code(self, word: Str) -> Code {
  numbers.read_code(word) else fail @mistake(
    "\"{word}\" isn't a code: write a whole number such as 3, with no leading zero"
  )
}

// Reads a word of this field as a measurement.
pub fn Field.measurement(self, word: Str) -> Measurement {
  numbers.read_measurement(word) else fail @mistake(
    "\"{word}\" isn't a measurement: write a number such as 0.290, "
      + "with up to 9 digits on each side of the point"
  )
}
