// Converts a whole file of cards, and puts each fault into words.
import ./blank { Blank }
import ./card { Direction }
import ./card_file
import ./conversion { Fault }
import ./fields { Mistake }
import ./numbers { Length, Measurement }

// The cards that were converted, and what was wrong with the rest, both in the file's order.
pub data Report { output: Text, mistakes: List<Mistake> }

fn length_text(length: Length) -> Text { length.text().without_trailing_zeros() }

fn why_doubtful(blank: Blank, measured: Measurement) -> Text {
  near = blank.codes_near(measured)
  tolerance = length_text(blank.tolerance)
  if near.is_empty() {
    return "{measured.written} isn't within {tolerance} of any table entry"
  }

  entries = near.map(code => "code {code} ({blank.depths[code].written})")
  "{measured.written} is within {tolerance} of {entries.join(" and ")}"
}

// Cuts are numbered from 1, starting at the end where the card starts.
fn describe(fault: Fault, blank: Blank, direction: Direction) -> Text {
  counting = "from the {direction.start}"
  match fault {
    :unknown_code(at, code) => "cut {at + 1} {counting} has code {code}, which isn't in the table"
    :doubtful(at, measured) =>
      "cut {at + 1} {counting} is doubtful: {why_doubtful(blank, measured)}"
    :too_steep(at, from, to) => "cuts {at + 1} and {at + 2} {counting} have codes {from} and {to}, "
      + "a step of {(from - to).abs()}, but the maximum is {blank.max_step}"
  }
}

// A card that's rejected adds nothing to the output, and doesn't hold up the others.
pub fn convert_cards(blank: Blank, text: Str) -> Report {
  var converted = List<Text>(), mistakes = List<Mistake>()
  groups = card_file.split(fields.read(text))
  if groups.is_empty() {
    mistakes.push(Mistake { line: none, message: "there are no cards" })
  }

  for lines in groups {
    read = card_file.read(lines) catch mistake {
      mistakes.push(mistake)
      continue
    }

    match conversion.convert(blank, read.card) {
      :converted(output) => converted.push(output.text())
      :refused(faults) => for fault in faults {
        mistakes.push(Mistake {
          line: read.cuts_line,
          message: describe(fault, blank, read.card.direction),
        })
      }
    }
  }

  Report { output: converted.join("\n"), mistakes }
}
