// Reads a table from its text.
import ./card { Direction }
import ./field_numbers
import ./fields { Field }
import ./mistake { Mistake }
import ./numbers { Code, Length, Measurement }
import ./table { Table, CutCount, Spacing }

// What a line of the table gives a value for.
type Subject = tolerance | max_step | cut_count | spacing | entry(Code)

// The values that a table's lines have given so far, and each of those lines' subjects, in order.
data Draft {
  subjects: List<Subject> = [],
  depths: Map<Code, Measurement> = Map(),
  tolerance: Length? = none,
  max_step: Int? = none,
  cut_count: CutCount? = none,
  spacing: Spacing? = none,
}

// A table as it's written, in order or not, and the subject of each of its lines.
data Written { table: Table, subjects: List<Subject> }

// The way that a spacing line's distances run. It's none for any other line.
spec fn direction_of(field: Field) -> Direction? {
  if field.label.equals_no_case_ascii("spacing from handle") { return :handle_to_tip }
  if field.label.equals_no_case_ascii("spacing from tip") { :tip_to_handle } else { none }
}

spec fn subject_of(field: Field) -> Subject? {
  opaque

  claim (result == :tolerance) == field.label.equals_no_case_ascii("tolerance")
  claim (result == :max_step) == field.label.equals_no_case_ascii("max step")
  claim (result == :cut_count) == field.label.equals_no_case_ascii("cuts")
  claim (result == :spacing) == (direction_of(field) is not none)

  label = field.label.bytes
  if label.equals_no_case_ascii("tolerance") { return :tolerance }
  if label.equals_no_case_ascii("max step") { return :max_step }
  if label.equals_no_case_ascii("cuts") { return :cut_count }
  if direction_of(field) is not none { return :spacing }
  if not (label.starts_with_no_case_ascii("code ") and numbers.is_code(label[5..])) { return none }
  :entry(try label[5..].parse_digits(10))
}

// There's at least one word, each is a measurement, and each is greater than the one before.
spec fn are_distances(value: Str) -> Bool {
  words = value.words().list()
  words.size > 0
    and (every word in words { numbers.is_measurement(word) })
    and every at in 1..words.size {
      Length.read(words[at - 1]) is some(nearer)
        and Length.read(words[at]) is some(farther)
        and nearer < farther
    }
}

// The spacing starts at the end that the line names, and has the line's words in order.
spec fn is_spacing_on(spacing: Spacing, field: Field) -> Bool {
  words = field.value.words().list()
  direction_of(field) == spacing.direction
    and spacing.distances.size == words.size
    and every at, word in words { spacing.distances[at].written == word }
}

// The line gives a value of the right kind, for something that no earlier line gave.
spec fn is_right(lines: [Field], at: Int) -> Bool {
  require 0 <= at < lines.size

  subject = subject_of(lines[at]) else return false
  value = lines[at].value
  (every earlier in 0..at { subject_of(lines[earlier]) != subject }) and match subject {
    :max_step => value.parse_digits(10) is not none
    :cut_count => value.parse_digits(10) is some(count) and count >= 1
    :spacing => are_distances(value)
    :tolerance | :entry(_) => numbers.is_measurement(value)
  }
}

spec fn is_right_up_to(lines: [Field], end: Int) -> Bool {
  require 0 <= end <= lines.size

  every at in 0..end { is_right(lines, at) }
}

spec fn gives(lines: [Field], subject: Subject) -> Bool {
  any field in lines { subject_of(field) == subject }
}

spec fn is_complete(lines: [Field]) -> Bool {
  gives(lines, :tolerance)
    and gives(lines, :max_step)
    and any field in lines { subject_of(field) is some(:entry(_)) }
}

// The line is a spacing, and a "cuts:" line gives some other number than that of its distances.
spec fn contradicts_cuts(lines: [Field], field: Field) -> Bool {
  subject_of(field) == :spacing and any other in lines {
    subject_of(other) == :cut_count
      and other.value.parse_digits(10) != field.value.words().list().size
  }
}

// The table has the value that this line gives.
spec fn agrees_with(table: Table, field: Field) -> Bool {
  subject = subject_of(field) else return false
  match subject {
    :tolerance => Length.read(field.value) == table.tolerance
    :max_step => field.value.parse_digits(10) == table.max_step
    :cut_count => table.cut_count is some(count) and field.value.parse_digits(10) == count
    :spacing => table.spacing is some(spacing) and is_spacing_on(spacing, field)
    :entry(code) => table.depths.get(code) is some(entry) and entry.written == field.value
  }
}

spec fn are_subjects_of(subjects: [Subject], lines: [Field]) -> Bool {
  subjects.size == lines.size and every at, field in lines { subject_of(field) == subjects[at] }
}

// The draft has the value that this line gives.
spec fn Draft.agrees_with(self, field: Field) -> Bool {
  subject = subject_of(field) else return false
  match subject {
    :tolerance => Length.read(field.value) == @tolerance
    :max_step => field.value.parse_digits(10) == @max_step
    :cut_count => @cut_count is some(count) and field.value.parse_digits(10) == count
    :spacing => @spacing is some(spacing) and is_spacing_on(spacing, field)
    :entry(code) => @depths.get(code) is some(entry) and entry.written == field.value
  }
}

// The draft has what each of these lines gives, and nothing else.
spec fn Draft.is_read_from(self, lines: [Field]) -> Bool {
  are_subjects_of(@subjects, lines)
    and (every code: Code { @depths.has(code) == gives(lines, :entry(code)) })
    and (@tolerance is not none) == gives(lines, :tolerance)
    and (@max_step is not none) == gives(lines, :max_step)
    and (@cut_count is not none) == gives(lines, :cut_count)
    and (@spacing is not none) == gives(lines, :spacing)
    and every field in lines { @agrees_with(field) }
}

fn read_subject(field: Field) -> Subject {
  claim if succeeds { subject_of(field) == result } else { subject_of(field) is none }
  claim if fails mistake { mistake.line == field.line }

  if field.is_labeled("tolerance") { return :tolerance }
  if field.is_labeled("max step") { return :max_step }
  if field.is_labeled("cuts") { return :cut_count }
  if field.is_labeled("spacing from handle") or field.is_labeled("spacing from tip") {
    return :spacing
  }

  if field.is_labeled("spacing") {
    fail Mistake.at(
      field,
      `expected "spacing from handle:" or "spacing from tip:", `
        + "since a guess could produce a backward key",
    )
  }

  if field.label.cut(' ') is (first_word, some(word)) and first_word.equals_no_case_ascii("code") {
    return :entry(field_numbers.code(field, word))
  }

  fail Mistake.at(
    field,
    `expected "tolerance:", "max step:", "cuts:", "spacing from handle:", "spacing from tip:" `
      + `or an entry such as "code 3: 0.290"`,
  )
}

fn read_max_step(field: Field) -> Int {
  field.value.parse_digits(10) else fail Mistake.at(
    field,
    "\"{field.value}\" isn't a maximum step: write a whole number such as 7",
  )
}

fn read_cut_count(field: Field) -> CutCount {
  if field.value.parse_digits(10) is some(count) and count >= 1 { return count }
  fail Mistake.at(field, "\"{field.value}\" isn't a number of cuts: write a whole number from 1")
}

fn read_spacing(field: Field) -> Spacing {
  proved require subject_of(field) == :spacing
  claim succeeds == are_distances(field.value)
  claim if succeeds { is_spacing_on(result, field) and result.distances.size > 0 }
  claim if fails mistake { mistake.line == field.line }

  words = field.value.words().list()
  distances = words.map(word => field_numbers.measurement(field, word))
  prove every at, word in words {
    distances[at].written == word and numbers.is_measurement(word)
  }

  prove every at, word in words { Length.read(word) == distances[at].length }
  if distances.is_empty() { fail Mistake.at(field, "the spacing has no distances") }
  for at in 1..distances.size {
    if distances[at].length <= distances[at - 1].length {
      fail Mistake.at(
        field,
        "{distances[at].written} follows {distances[at - 1].written}, "
          + "but each distance must be greater than the one before",
      )
    }
  }

  is_from_tip = field.is_labeled("spacing from tip")
  Spacing { direction: if is_from_tip { :tip_to_handle } else { :handle_to_tip }, distances }
}

fn Draft.has(self, subject: Subject) -> Bool {
  match subject {
    :tolerance => @tolerance is not none
    :max_step => @max_step is not none
    :cut_count => @cut_count is not none
    :spacing => @spacing is not none
    :entry(code) => @depths.has(code)
  }
}

fn Draft.read_value(edit self, subject: Subject, field: Field) {
  proved require subject_of(field) == subject

  match subject {
    :tolerance => @tolerance = field_numbers.measurement(field, field.value).length
    :max_step => @max_step = read_max_step(field)
    :cut_count => @cut_count = read_cut_count(field)
    :spacing => @spacing = read_spacing(field)
    :entry(code) => @depths[code] = field_numbers.measurement(field, field.value)
  }

  @subjects.push(subject)
}

// This searches from the start, so it's only for the one complaint that a table gets.
fn line_giving(lines: [Field], subjects: [Subject], subject: Subject) -> Field {
  proved require are_subjects_of(subjects, lines), gives(lines, subject)
  claim never panics
  claim lines.has(result) and subject_of(result) == subject

  lines[subjects.find(subject) else panic("a line gives the subject")]
}

// `first` is the number of the line that first gave the subject.
table already_given(subject: Subject, first: Int) -> Text {
  :tolerance   | _ => "\"tolerance\" was already given on line {first}"
  :max_step    | _ => "\"max step\" was already given on line {first}"
  :cut_count   | _ => "\"cuts\" was already given on line {first}"
  :spacing     | _ => "the spacing was already given on line {first}"
  :entry(code) | _ => "code {code} is already in the table"
}

// Fails at the first line that's wrong. A repeat is refused before its value is read.
fn read_draft(lines: [Field]) -> Draft {
  claim never panics
  claim succeeds == is_right_up_to(lines, lines.size)
  claim if succeeds { result.is_read_from(lines) }
  claim if fails mistake {
    mistake.line is not none and every at in 0..lines.size {
      if is_right_up_to(lines, at) and not is_right(lines, at) { mistake.line == lines[at].line }
    }
  }

  var draft = Draft {}
  for at, field in lines {
    invariant is_right_up_to(lines, at)
    invariant draft.is_read_from(lines[..at])

    subject = read_subject(field)
    if draft.has(subject) {
      first = line_giving(lines[..at], draft.subjects, subject)
      fail Mistake.at(field, already_given(subject, first.line))
    }

    draft.read_value(subject, field)
  }

  draft
}

// A spacing says how many cuts a key has, and any "cuts:" line has to agree with it.
fn Draft.agreed_cut_count(self, lines: [Field]) -> CutCount? {
  proved require @is_read_from(lines), is_right_up_to(lines, lines.size)

  size = @spacing?.distances.size else return @cut_count
  if @cut_count is some(count) and count != size {
    fail Mistake.at(
      line_giving(lines, @subjects, :spacing),
      "the spacing has {size} {if size == 1 { "distance" } else { "distances" }}, "
        + "but \"cuts:\" says {count}",
    )
  }

  size
}

fn missing(what: Str) -> Mistake { Mistake { line: none, message: "the table has no {what}" } }

// Fails with the table's first mistake, but doesn't judge its order.
fn read_lines(lines: [Field]) -> Written {
  claim never panics
  claim if succeeds { are_subjects_of(result.subjects, lines) }

  // The table has what each line gives, and no entry, cut count or spacing that isn't on a line.
  claim if succeeds {
    every field in lines { agrees_with(result.table, field) }
  }

  claim if succeeds {
    every code, _ in result.table.depths { gives(lines, :entry(code)) }
  }

  claim if succeeds {
    (result.table.spacing is not none) == gives(lines, :spacing)
      and (result.table.cut_count is not none)
        == (gives(lines, :cut_count) or gives(lines, :spacing))
  }

  // A table is read exactly when each line is right, nothing is left out, and the counts agree.
  spec is_all_right = is_right_up_to(lines, lines.size)
  claim succeeds
    == (is_all_right
      and is_complete(lines)
      and every field in lines { not contradicts_cuts(lines, field) })

  // A complaint points to the first line that's wrong. If they're all right, it points to none for
  // something that's left out, or else to the spacing.
  claim if fails mistake {
    (mistake.line is none) == (is_all_right and not is_complete(lines))
  }

  claim if fails mistake and is_all_right and is_complete(lines) {
    any field in lines {
      mistake.line == field.line and contradicts_cuts(lines, field)
    }
  }

  claim if fails mistake {
    every at in 0..lines.size {
      if is_right_up_to(lines, at) and not is_right(lines, at) { mistake.line == lines[at].line }
    }
  }

  draft = read_draft(lines)
  if draft.depths.is_empty() { fail missing(`entries, such as "code 3: 0.290"`) }
  prove gives(lines, :entry(draft.depths.keys()[0]))
  tolerance = draft.tolerance else fail missing(`"tolerance:" line`)
  max_step = draft.max_step else fail missing(`"max step:" line`)
  cut_count = draft.agreed_cut_count(lines)
  Written {
    table: Table { depths: draft.depths, tolerance, max_step, cut_count, spacing: draft.spacing },
    subjects: draft.subjects,
  }
}

// Fails with the file's first mistake. The order is only judged once there's no other.
pub fn read(text: Str) -> Table {
  claim never panics
  claim if succeeds { result.is_in_order() }

  // A table that's read is accepted exactly when it's in order. Otherwise the complaint points to
  // the line of the lowest code that breaks the order.
  spec given = fields.read(text)
  claim if read_lines(given) fails mistake { fails mistake }
  claim if read_lines(given) returns as_written {
    succeeds == as_written.table.is_in_order()
      and (if succeeds { identical(result, as_written.table) })
      and if fails mistake {
        any field in given {
          mistake.line == field.line
            and subject_of(field) is some(:entry(code))
            and as_written.table.breaks_order_at(code)
        }
      }
  }

  lines = fields.read(text)
  Written { table, subjects } = read_lines(lines)
  disorder = table.disorder() else return table
  fail Mistake.at(
    line_giving(lines, subjects, :entry(disorder.code)),
    "{table.entries_text([disorder.code])} follows {table.entries_text(disorder.earlier)}, "
      + "but the measurements must all rise, or all fall, with the code",
  )
}
