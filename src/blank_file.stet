// Reads a blank's table from its text.
import ./blank { Blank }
import ./fields { Field, Mistake }
import ./numbers { Code, Measurement }

// Finds the field that has this label, and fails unless there's exactly one.
fn required(lines: [Field], label: Str) -> Field {
  match lines.filter(field => field.is_labeled(label)) {
    [] => fail Mistake { line: none, message: "the table has no \"{label}:\" line" }
    [only] => only
    [first, second, ..] => fail second.mistake("\"{label}\" was already given on line {first.line}")
  }
}

// Returns the "3" of "code 3: 0.290", or none if the field isn't an entry.
fn entry_code(field: Field) -> Str? {
  (first_word, rest) = field.label.cut(' ')
  if first_word.equals_no_case_ascii("code") { rest } else { none }
}

fn read_depths(lines: [Field]) -> Map<Code, Measurement> {
  var depths = Map<Code, Measurement>()
  for field in lines {
    if field.is_labeled("tolerance") or field.is_labeled("max step") { continue }
    word = entry_code(field) else fail field.mistake(
      `expected "tolerance:", "max step:" or an entry such as "code 3: 0.290"`
    )

    code = field.code(word)
    if depths.has(code) { fail field.mistake("code {code} is already in the table") }
    depths[code] = field.measurement(field.value)
  }

  if depths.is_empty() {
    fail Mistake { line: none, message: `the table has no entries, such as "code 3: 0.290"` }
  }

  depths
}

// Fails with the first mistake that it finds.
pub fn read(text: Str) -> Blank {
  claim never panics

  lines = fields.read(text)
  depths = read_depths(lines)
  tolerance = required(lines, "tolerance")
  step = required(lines, "max step")
  max_step = step.value.parse_digits(10)
    else fail step.mistake("\"{step.value}\" isn't a maximum step: write a whole number such as 7")

  Blank { depths, tolerance: tolerance.measurement(tolerance.value).length, max_step }
}
