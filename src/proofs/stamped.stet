// Running a card's codes together changes nothing, and never changes the key on a printed card.
part of report

// The two lines differ only in that one has its digits run together, and the other has them apart.
spec fn is_run_together(stamped: Field, spaced: Field, digits: [u8]) -> Bool {
  stamped.line == spaced.line
    and stamped.label.equals_no_case_ascii("codes")
    and spaced.label.equals_no_case_ascii("codes")
    and (every digit in digits { digit.is_digit() })
    and stamped.value.word_list() == [digits]
    and spaced.value.word_list() == digits.map(digit => [digit])
}

// A stamped card gets the same text, or the same complaints, as one with spaces between its digits.
pub proof fn stamped_card_is_the_spaced_card(
  blank: Blank,
  stamped: CardLines,
  spaced: CardLines,
  digits: [u8],
  form: Form,
) {
  require can_print(blank, form)
  require stamped.size == spaced.size >= 3 and is_run_together(stamped[2], spaced[2], digits)
  require every at in 0..stamped.size { at == 2 or stamped[at] == spaced[at] }
  require digits.size == 1 or not card_file.is_whole_key(blank, digits)
  claim judge(blank, stamped, form) == judge(blank, spaced, form)
}

// The harm that must never happen: codes that are printed, and are then read as a different key.
pub proof fn printed_codes_are_read_as_printed(blank: Blank, measured: Card, again: CardLines) {
  claim if conversion.convert(blank, measured) is :converted(printed)
      and printed.cuts is :codes(_)
      and card_file.read(blank, again) returns read
      and again[2].label == "codes"
      and again[2].value.word_list() == printed.cuts.words() {
    read.card.cuts == printed.cuts
  }
}
