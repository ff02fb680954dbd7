// Why the complaints about a card's syntax don't depend on how its codes are spelled.
part of card_file

// The cards differ only in their lines of codes, which can both be read.
pub spec fn differ_in_codes(table: Table, one: CardLines, other: CardLines) -> Bool {
  one.size == other.size >= 3
    and (every at in 0..one.size { at == 2 or one[at] == other[at] })
    and one[2].line == other[2].line
    and one[2].hidden_break == other[2].hidden_break
    and every field in [one[2], other[2]] {
      field.label.equals_no_case_ascii("codes")
        and is_cuts_line(field)
        and not stamping.is_ambiguous(table, field)
    }
}

pub proof fn same_mistakes(table: Table, one: CardLines, other: CardLines) {
  require differ_in_codes(table, one, other)
  claim if read(table, one) fails first and read(table, other) fails second { first == second }

  if read(table, one) fails first and read(table, other) fails second {
    if own_line_at_fault(table, one) is none {
      strays.values_are_ignored(one, other, one[0].value, first.mistakes, second.mistakes)
    } else {
      // The first mistake is in the name or the direction, which the cards share.
      prove first.mistakes[0] == second.mistakes[0]
      strays.values_are_ignored(one, other, none, first.mistakes[1..], second.mistakes[1..])
    }
  }
}
