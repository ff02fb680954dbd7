// Reads a blank's table from its text.
import ./blank { Blank, CutCount }
import ./fields { Field, Mistake }
import ./numbers { Code, Length, Measurement }

// What a line of the table gives a value for.
type Subject = tolerance | max_step | cut_count | entry(Code)

spec fn subject_of(field: Field) -> Subject? {
  opaque

  claim (result == :tolerance) == field.label.equals_no_case_ascii("tolerance")
  claim (result == :max_step) == field.label.equals_no_case_ascii("max step")
  claim (result == :cut_count) == field.label.equals_no_case_ascii("cuts")

  label = field.label.bytes
  if label.equals_no_case_ascii("tolerance") { return :tolerance }
  if label.equals_no_case_ascii("max step") { return :max_step }
  if label.equals_no_case_ascii("cuts") { return :cut_count }
  if not (label.starts_with_no_case_ascii("code ") and numbers.is_code(label[5..])) { return none }
  :entry(try label[5..].parse_digits(10))
}

// The line gives a value of the right kind, for something that no earlier line gave.
spec fn is_right(lines: [Field], at: Int) -> Bool {
  require 0 <= at < lines.size

  subject = subject_of(lines[at]) else return false
  value = lines[at].value
  (every earlier in 0..at { subject_of(lines[earlier]) != subject }) and match subject {
    :max_step => value.parse_digits(10) is not none
    :cut_count => value.parse_digits(10) is some(count) and count >= 1
    :tolerance | :entry(_) => numbers.is_measurement(value)
  }
}

spec fn is_right_up_to(lines: [Field], end: Int) -> Bool {
  require 0 <= end <= lines.size

  every at in 0..end { is_right(lines, at) }
}

spec fn gives(lines: [Field], subject: Subject) -> Bool {
  any field in lines { subject_of(field) == subject }
}

spec fn is_complete(lines: [Field]) -> Bool {
  gives(lines, :tolerance)
    and gives(lines, :max_step)
    and any field in lines { subject_of(field) is some(:entry(_)) }
}

// The blank has the value that this line gives.
spec fn agrees_with(blank: Blank, field: Field) -> Bool {
  subject = subject_of(field) else return false
  match subject {
    :tolerance => Length.read(field.value) == blank.tolerance
    :max_step => field.value.parse_digits(10) == blank.max_step
    :cut_count => blank.cut_count is some(count) and field.value.parse_digits(10) == count
    :entry(code) => blank.depths.get(code) is some(entry) and entry.written == field.value
  }
}

fn read_subject(field: Field) -> Subject {
  claim if succeeds { subject_of(field) == result } else { subject_of(field) is none }
  claim if fails mistake { mistake.line == field.line }

  if field.is_labeled("tolerance") { return :tolerance }
  if field.is_labeled("max step") { return :max_step }
  if field.is_labeled("cuts") { return :cut_count }
  if field.label.cut(' ') is (first_word, some(word)) and first_word.equals_no_case_ascii("code") {
    return :entry(field.code(word))
  }

  fail field.mistake(
    `expected "tolerance:", "max step:", "cuts:" or an entry such as "code 3: 0.290"`
  )
}

fn read_max_step(field: Field) -> Int {
  field.value.parse_digits(10) else fail field.mistake(
    "\"{field.value}\" isn't a maximum step: write a whole number such as 7"
  )
}

fn read_cut_count(field: Field) -> CutCount {
  if field.value.parse_digits(10) is some(count) and count >= 1 { return count }
  fail field.mistake("\"{field.value}\" isn't a number of cuts: write a whole number from 1")
}

fn refuse_repeat(field: Field, label: Str, earlier: [Field]) {
  if earlier.first_where(other => other.is_labeled(label)) is some(first) {
    fail field.mistake("\"{label}\" was already given on line {first.line}")
  }
}

fn missing(what: Str) -> Mistake { Mistake { line: none, message: "the table has no {what}" } }

// Reads the table as it's written, in order or not. Fails with its first mistake.
fn read_lines(lines: [Field]) -> Blank {
  claim never panics

  // The blank has what each line gives, and no entry or cut count that isn't on a line.
  claim if succeeds {
    every field in lines { agrees_with(result, field) }
  }

  claim if succeeds {
    every code, _ in result.depths { gives(lines, :entry(code)) }
  }

  claim if succeeds { (result.cut_count is not none) == gives(lines, :cut_count) }

  // A table is read exactly when each line is right and nothing is left out.
  claim succeeds == (is_complete(lines) and is_right_up_to(lines, lines.size))

  // A complaint points to the first line that's wrong, or to none if they're all right.
  claim if fails mistake { (mistake.line is none) == is_right_up_to(lines, lines.size) }
  claim if fails mistake {
    every at in 0..lines.size {
      if is_right_up_to(lines, at) and not is_right(lines, at) { mistake.line == lines[at].line }
    }
  }

  var depths = Map<Code, Measurement>(), tolerance: Length? = none, max_step: Int? = none
  var cut_count: CutCount? = none
  for at, field in lines {
    invariant is_right_up_to(lines, at)
    invariant every code: Code { depths.has(code) == gives(lines[..at], :entry(code)) }
    invariant (tolerance is not none) == gives(lines[..at], :tolerance)
    invariant (max_step is not none) == gives(lines[..at], :max_step)
    invariant (cut_count is not none) == gives(lines[..at], :cut_count)
    invariant every done in lines[..at] {
      match subject_of(done) {
        some(:tolerance) => Length.read(done.value) == tolerance
        some(:max_step) => done.value.parse_digits(10) == max_step
        some(:cut_count) => cut_count is some(count) and done.value.parse_digits(10) == count
        some(:entry(code)) => depths.get(code) is some(entry) and entry.written == done.value
        none => false
      }
    }

    match read_subject(field) {
      :tolerance => {
        refuse_repeat(field, "tolerance", lines[..at])
        tolerance = field.measurement(field.value).length
      }
      :max_step => {
        refuse_repeat(field, "max step", lines[..at])
        max_step = read_max_step(field)
      }
      :cut_count => {
        refuse_repeat(field, "cuts", lines[..at])
        cut_count = read_cut_count(field)
      }
      :entry(code) => {
        if depths.has(code) { fail field.mistake("code {code} is already in the table") }
        depths[code] = field.measurement(field.value)
      }
    }
  }

  if depths.is_empty() { fail missing(`entries, such as "code 3: 0.290"`) }
  prove gives(lines, :entry(depths.keys()[0]))
  Blank {
    depths,
    tolerance: tolerance else fail missing(`"tolerance:" line`),
    max_step: max_step else fail missing(`"max step:" line`),
    cut_count,
  }
}

fn entry_line(lines: [Field], code: Code) -> Field {
  proved require gives(lines, :entry(code))
  claim never panics
  claim if succeeds { lines.has(result) and subject_of(result) == :entry(code) }
  claim if fails {
    any field in lines { subject_of(field) is none }
  }

  for field in lines {
    if read_subject(field) == :entry(code) { return field }
  }

  panic("each entry is on a line")
}

// Fails with the file's first mistake. The order is only judged once there's no other.
pub fn read(text: Str) -> Blank {
  claim never panics
  claim if succeeds { result.is_in_order() }

  // A table that's read is accepted exactly when it's in order. Otherwise the complaint points to
  // the line of the lowest code that breaks the order.
  spec given = fields.read(text)
  claim if read_lines(given) fails mistake { fails mistake }
  claim if read_lines(given) returns as_written {
    succeeds == as_written.is_in_order()
      and (if succeeds { identical(result, as_written) })
      and if fails mistake {
        any field in given {
          mistake.line == field.line
            and subject_of(field) is some(:entry(code))
            and as_written.breaks_order_at(code)
        }
      }
  }

  lines = fields.read(text)
  written = read_lines(lines)
  disorder = written.disorder() else return written
  fail entry_line(lines, disorder.code).mistake(
    "{written.entries_text([disorder.code])} follows {written.entries_text(disorder.earlier)}, "
      + "but the measurements must all rise, or all fall, with the code"
  )
}
