// Judges one card: reads it, converts it, and gives its printed form or its complaints.
import ./card { Card }
import ./card_file { CardLines }
import ./conversion
import ./fault_text
import ./fields { Field }
import ./job { Job }
import ./mistake { Mistake }
import ./numbers { Code, Length, Measurement }
import ./sheet
import ./stamping
import ./strays
import ./table { Table, Spacing }

part proofs/mentioned, proofs/same_key, proofs/same_place, proofs/stamped

// What becomes of one card.
pub type Verdict = printed(Text) | rejected(List<Mistake>)

pub spec fn printed_in(verdict: Verdict) -> List<Text> {
  if verdict is :printed(text) { [text] } else { [] }
}

pub spec fn complaints_in(verdict: Verdict) -> List<Mistake> {
  if verdict is :rejected(mistakes) { mistakes } else { [] }
}

// Either a card or its conversion is in codes.
fn codes_of(written: Card, converted: Card) -> List<Code> {
  proved require written.cuts is :codes(_) or converted.cuts is :codes(_)

  if written.cuts is :codes(codes) { return codes }
  if converted.cuts is :codes(codes) { codes } else { panic("measurements become codes") }
}

// Gives one card's printed form, or else what's wrong with it.
pub fn judge(job: Job, lines: CardLines) -> Verdict {
  claim if result is :rejected(mistakes) { mistakes.size > 0 }

  // A card that isn't well formed gets just the complaints about its syntax, starting at the line
  // that's at fault.
  claim if card_file.line_at_fault(job.table, lines) is some(line) {
    card_file.read(job.table, lines) fails malformed
      and result == :rejected(malformed.mistakes)
      and malformed.mistakes.size > 0
      and malformed.mistakes[0].line == line
  }

  // Any other is printed as it was converted, or has each fault reported at its line of cuts.
  claim if card_file.read(job.table, lines) returns read {
    match conversion.convert(job.table, read.card) {
      :converted(output) => result is :printed(text) and match job.form {
        :card => output.is_printed_as(text)
        :sheet(spacing) =>
          sheet.is_sheet(text, job.table, spacing, read.card, codes_of(read.card, output))
      }
      :refused(faults) => result is :rejected(mistakes)
        and mistakes.size == faults.size
        and every at, mistake in mistakes {
          mistake.line == lines[2].line
            and fault_text.points_to(mistake.message, faults[at], read.card.direction)
        }
    }
  }

  // No card goes missing unnoticed: its first complaint is at one of its own three lines, or names
  // it.
  claim if result is :rejected([first, ..]) {
    (any own in lines.first_items(3) { first.line == own.line })
      or strays.holds_back(first.message, lines[0].value)
  }

  read = card_file.read(job.table, lines) catch malformed { return :rejected(malformed.mistakes) }

  match conversion.convert(job.table, read.card) {
    :converted(output) => :printed(match job.form {
      :card => output.text()
      :sheet(spacing) => sheet.text(job.table, spacing, read.card, codes_of(read.card, output))
    })
    :refused(faults) => :rejected(faults.map(fault => Mistake {
      line: read.cuts_line,
      message: fault_text.describe(fault, job.table, read.card.direction),
    }))
  }
}
