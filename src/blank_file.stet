// Reads a blank's table from its text.
import ./blank { Blank }
import ./fields { Field, Mistake }
import ./numbers { Code, Length, Measurement }

// Returns the "3" of "code 3: 0.290", or none if the field isn't an entry.
fn entry_code(field: Field) -> Str? {
  (first_word, rest) = field.label.cut(' ')
  if first_word.equals_no_case_ascii("code") { rest } else { none }
}

fn add_entry(edit depths: Map<Code, Measurement>, field: Field) {
  word = entry_code(field) else fail field.mistake(
    `expected "tolerance:", "max step:" or an entry such as "code 3: 0.290"`
  )

  code = field.code(word)
  if depths.has(code) { fail field.mistake("code {code} is already in the table") }
  depths[code] = field.measurement(field.value)
}

fn read_max_step(field: Field) -> Int {
  field.value.parse_digits(10) else fail field.mistake(
    "\"{field.value}\" isn't a maximum step: write a whole number such as 7"
  )
}

fn refuse_repeat(field: Field, label: Str, earlier: [Field]) {
  if earlier.first_where(other => other.is_labeled(label)) is some(first) {
    fail field.mistake("\"{label}\" was already given on line {first.line}")
  }
}

fn missing(what: Str) -> Mistake { Mistake { line: none, message: "the table has no {what}" } }

// Fails with the file's first mistake.
pub fn read(text: Str) -> Blank {
  claim never panics

  lines = fields.read(text)
  var depths = Map<Code, Measurement>(), tolerance: Length? = none, max_step: Int? = none
  for at, field in lines {
    if field.is_labeled("tolerance") {
      refuse_repeat(field, "tolerance", lines[..at])
      tolerance = field.measurement(field.value).length
    } else if field.is_labeled("max step") {
      refuse_repeat(field, "max step", lines[..at])
      max_step = read_max_step(field)
    } else {
      add_entry(edit depths, field)
    }
  }

  if depths.is_empty() { fail missing(`entries, such as "code 3: 0.290"`) }
  Blank {
    depths,
    tolerance: tolerance else fail missing(`"tolerance:" line`),
    max_step: max_step else fail missing(`"max step:" line`),
  }
}
