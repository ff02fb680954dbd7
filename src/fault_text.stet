// Puts the faults of a card's cuts into words.
import ./card { Direction }
import ./conversion { Fault }
import ./numbers { Length, Measurement }
import ./table { Table }

fn length_text(length: Length) -> Text { length.text().without_trailing_zeros() }

fn why_doubtful(table: Table, measured: Measurement) -> Text {
  near = table.codes_near(measured)
  tolerance = length_text(table.tolerance)
  if near.is_empty() {
    return "{measured.written} isn't within {tolerance} of any table entry"
  }

  "{measured.written} is within {tolerance} of {table.entries_text(near)}"
}

// The message begins with the fault's cut, or both cuts of a step, and the end they're counted
// from. For a wrong count, it gives both numbers.
pub spec fn points_to(message: [u8], fault: Fault, direction: Direction) -> Bool {
  end = if direction is :handle_to_tip { " from the handle" } else { " from the tip" }
  message.starts_with(match fault {
    :wrong_count(found, wanted) => "the card has "
      + signed_decimal(found)
      + (if found == 1 { " cut" } else { " cuts" })
      + ", but the table says "
      + signed_decimal(wanted)
    :unknown_code(at, _) => "cut " + signed_decimal(at + 1) + end + " has code"
    :doubtful(at, _) => "cut " + signed_decimal(at + 1) + end + " is doubtful"
    :too_steep(at, _, _) =>
      "cuts " + signed_decimal(at + 1) + " and " + signed_decimal(at + 2) + end
  })
}

// Cuts are numbered from 1, starting at the end where the card starts.
pub fn describe(fault: Fault, table: Table, direction: Direction) -> Text {
  claim points_to(result, fault, direction)

  counting = "from the {direction.start}"
  match fault {
    :wrong_count(found, wanted) =>
      "the card has {found} {if found == 1 { "cut" } else { "cuts" }}, but the table says {wanted}"
    :unknown_code(at, code) => "cut {at + 1} {counting} has code {code}, which isn't in the table"
    :doubtful(at, measured) =>
      "cut {at + 1} {counting} is doubtful: {why_doubtful(table, measured)}"
    :too_steep(at, from, to) => "cuts {at + 1} and {at + 2} {counting} have codes {from} and {to}, "
      + "a step of {(from - to).abs()}, but the maximum is {table.max_step}"
  }
}
