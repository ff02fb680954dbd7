// Converts a whole file of cards, and puts each fault into words.
import ./table { Table, Spacing }
import ./card { Card, Direction }
import ./card_file { CardLines }
import ./conversion { Fault }
import ./fields { Field }
import ./mistake { Mistake }
import ./numbers { Code, Length, Measurement }
import ./sheet
import ./stamping
import ./strays

part proofs/same_key, proofs/same_place, proofs/stamped

// The cards that were converted, and what was wrong with the rest, both in the file's order.
pub data Report { output: Text, mistakes: List<Mistake> }

// How a converted card is printed.
pub type Form = card | sheet

// What becomes of one card.
type Verdict = printed(Text) | rejected(List<Mistake>)

fn length_text(length: Length) -> Text { length.text().without_trailing_zeros() }

fn why_doubtful(table: Table, measured: Measurement) -> Text {
  near = table.codes_near(measured)
  tolerance = length_text(table.tolerance)
  if near.is_empty() {
    return "{measured.written} isn't within {tolerance} of any table entry"
  }

  "{measured.written} is within {tolerance} of {table.entries_text(near)}"
}

// The message begins with the fault's cut, or both cuts of a step, and the end they're counted
// from. For a wrong count, it gives both numbers.
spec fn names(message: [u8], fault: Fault, direction: Direction) -> Bool {
  end = if direction is :handle_to_tip { " from the handle" } else { " from the tip" }
  message.starts_with(match fault {
    :wrong_count(found, wanted) => "the card has "
      + signed_decimal(found)
      + (if found == 1 { " cut" } else { " cuts" })
      + ", but the table says "
      + signed_decimal(wanted)
    :unknown_code(at, _) => "cut " + signed_decimal(at + 1) + end + " has code"
    :doubtful(at, _) => "cut " + signed_decimal(at + 1) + end + " is doubtful"
    :too_steep(at, _, _) =>
      "cuts " + signed_decimal(at + 1) + " and " + signed_decimal(at + 2) + end
  })
}

// Cuts are numbered from 1, starting at the end where the card starts.
fn describe(fault: Fault, table: Table, direction: Direction) -> Text {
  claim names(result, fault, direction)

  counting = "from the {direction.start}"
  match fault {
    :wrong_count(found, wanted) =>
      "the card has {found} {if found == 1 { "cut" } else { "cuts" }}, but the table says {wanted}"
    :unknown_code(at, code) => "cut {at + 1} {counting} has code {code}, which isn't in the table"
    :doubtful(at, measured) =>
      "cut {at + 1} {counting} is doubtful: {why_doubtful(table, measured)}"
    :too_steep(at, from, to) => "cuts {at + 1} and {at + 2} {counting} have codes {from} and {to}, "
      + "a step of {(from - to).abs()}, but the maximum is {table.max_step}"
  }
}

// A sheet can't be made without a spacing.
pub fn can_print(table: Table, form: Form) -> Bool { form is :card or table.spacing is not none }

// Either a card or its conversion is in codes.
fn codes_of(written: Card, converted: Card) -> List<Code> {
  proved require written.cuts is :codes(_) or converted.cuts is :codes(_)

  if written.cuts is :codes(codes) { return codes }
  if converted.cuts is :codes(codes) { codes } else { panic("measurements become codes") }
}

// Gives one card's printed form, or else what's wrong with it.
fn judge(table: Table, lines: CardLines, form: Form) -> Verdict {
  proved require can_print(table, form)
  claim if result is :rejected(mistakes) { mistakes.size > 0 }

  // A card that isn't well formed gets a complaint at the line that's at fault, and then only those
  // about stray lines.
  claim if card_file.line_at_fault(table, lines) is some(line) {
    card_file.read(table, lines) fails malformed
      and result == :rejected(malformed.mistakes)
      and malformed.mistakes.size > 0
      and malformed.mistakes[0].line == line
  }

  // Any other is printed as it was converted, or has each fault reported at its line of cuts.
  claim if card_file.read(table, lines) returns read {
    match conversion.convert(table, read.card) {
      :converted(output) => result is :printed(text) and match form {
        :card => output.is_printed_as(text)
        :sheet => table.spacing is some(spacing)
          and sheet.is_sheet(text, table, spacing, read.card, codes_of(read.card, output))
      }
      :refused(faults) => result is :rejected(mistakes)
        and mistakes.size == faults.size
        and every at, mistake in mistakes {
          mistake.line == lines[2].line and names(mistake.message, faults[at], read.card.direction)
        }
    }
  }

  // No card goes missing unnoticed: its first complaint is at one of its own three lines, or names
  // it.
  claim if result is :rejected([first, ..]) {
    (any own in lines.first_items(3) { first.line == own.line })
      or strays.holds_back(first.message, lines[0].value)
  }

  read = card_file.read(table, lines) catch malformed { return :rejected(malformed.mistakes) }

  match conversion.convert(table, read.card) {
    :converted(output) => :printed(match form {
      :card => output.text()
      :sheet => {
        spacing = table.spacing else panic("a sheet has a spacing")
        sheet.text(table, spacing, read.card, codes_of(read.card, output))
      }
    })
    :refused(faults) => :rejected(faults.map(fault => Mistake {
      line: read.cuts_line,
      message: describe(fault, table, read.card.direction),
    }))
  }
}

// The harm that must never happen: a card that's neither printed nor mentioned. Whatever comes
// after a line of cuts may be another card, so it gets one complaint, whatever else is wrong.
pub proof fn line_after_cuts_is_mentioned(table: Table, lines: CardLines, form: Form, at: Int) {
  require can_print(table, form)
  require strays.are_numbered_in_order(lines)
  require 1 <= at < lines.size
  require lines[at - 1].label.equals_no_case_ascii("codes")
    or lines[at - 1].label.equals_no_case_ascii("measurements")
  claim judge(table, lines, form) is :rejected(mistakes)
    and mistakes.count(mistake => mistake.line == lines[at].line) == 1

  prove strays.is_stray(lines, at)
  prove card_file.line_at_fault(table, lines) is not none
}

spec fn printed_in(verdict: Verdict) -> List<Text> {
  if verdict is :printed(text) { [text] } else { [] }
}

spec fn complaints_in(verdict: Verdict) -> List<Mistake> {
  if verdict is :rejected(mistakes) { mistakes } else { [] }
}

pub fn convert_cards(table: Table, text: Str, form: Form) -> Report {
  proved require can_print(table, form)
  claim never panics
  claim terminates

  // A card that's rejected adds nothing to the output, and every other is printed once, in order.
  spec cards = card_file.split(fields.read(text))
  claim result.output == cards.flat_map(lines => printed_in(judge(table, lines, form))).join("\n")

  // The complaints are those about the rejected cards, in order, or else that there are no cards.
  claim if cards.size > 0 {
    result.mistakes == cards.flat_map(lines => complaints_in(judge(table, lines, form)))
  } else {
    result.mistakes.size == 1
  }

  groups = card_file.split(fields.read(text))
  if groups.is_empty() {
    return Report { output: "", mistakes: [Mistake { line: none, message: "there are no cards" }] }
  }

  var converted = List<Text>(), mistakes = List<Mistake>()
  for at, lines in groups {
    invariant converted == groups[..at].flat_map(done => printed_in(judge(table, done, form)))

    // The cards that are done and weren't printed have had their complaints.
    invariant mistakes == groups[..at].flat_map(done => complaints_in(judge(table, done, form)))

    match judge(table, lines, form) {
      :printed(card_text) => converted.push(card_text)
      :rejected(found) => mistakes.append(found)
    }
  }

  Report { output: converted.join("\n"), mistakes }
}
