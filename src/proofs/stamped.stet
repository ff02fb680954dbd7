// Running a card's codes together changes nothing, and never changes the key on a printed card.
part of verdict

// The two lines differ only in that one has its digits run together, and the other has them apart.
spec fn is_run_together(stamped: Field, spaced: Field, digits: [u8]) -> Bool {
  stamped.line == spaced.line
    and stamped.hidden_break == spaced.hidden_break
    and stamped.label.equals_no_case_ascii("codes")
    and spaced.label.equals_no_case_ascii("codes")
    and (every digit in digits { digit.is_digit() })
    and stamped.value.word_list() == [digits]
    and spaced.value.word_list() == digits.map(digit => [digit])
}

// A stamped card gets the same text, or the same complaints, as one with spaces between its digits,
// unless it could be more than one key.
pub proof fn stamped_card_is_the_spaced_card(
  job: Job,
  stamped: CardLines,
  spaced: CardLines,
  digits: [u8],
) {
  require stamped.size == spaced.size >= 3 and is_run_together(stamped[2], spaced[2], digits)
  require every at in 0..stamped.size { at == 2 or stamped[at] == spaced[at] }
  require digits.size == 1 or not stamping.is_whole_key(job.table, digits)
  require not stamping.is_ambiguous(job.table, stamped[2])
  claim judge(job, stamped) == judge(job, spaced)

  prove card_file.cut_words(job.table, stamped[2]) == card_file.cut_words(job.table, spaced[2])
  prove card_file.line_at_fault(job.table, stamped) == card_file.line_at_fault(job.table, spaced)

  card_file.same_mistakes(job.table, stamped, spaced)
  if card_file.read(job.table, stamped) returns one
      and card_file.read(job.table, spaced) returns other {
    prove one.card.cuts == other.card.cuts
    prove identical(one, other)
  }
}

// The harm that must never happen: codes that are printed, and are then read as a different key.
pub proof fn printed_codes_are_read_as_printed(table: Table, measured: Card, again: CardLines) {
  claim if conversion.convert(table, measured) is :converted(printed)
      and printed.cuts is :codes(_)
      and card_file.read(table, again) returns read
      and again[2].label == "codes"
      and again[2].value.word_list() == printed.cuts.words() {
    read.card.cuts == printed.cuts
  }
}

spec fn run_together(key: [Code]) -> List<u8> { key.flat_map(code => decimal(code)) }

// The harm that must never happen: a key whose codes are run together, and are then converted as a
// different key. A word that's a code of the table is left out, since that's how one cut is
// printed.
pub proof fn run_together_is_never_another_key(table: Table, key: [Code], lines: CardLines) {
  require every code in key { table.depths.has(code) }
  require table.cut_count is none or table.cut_count == key.size
  require lines.size >= 3 and lines[2].label.equals_no_case_ascii("codes")
  require lines[2].value.word_list() == [run_together(key)]
  require table.cut_count is not none
    or every code, _ in table.depths { run_together(key) != decimal(code) }
  claim if card_file.read(table, lines) returns read
      and conversion.convert(table, read.card) is :converted(_) {
    read.card.cuts is :codes(codes) and codes == key
  }

  digits_of_key(key)
}

// Codes below 10 give a digit each. Any other is there to be found, and makes the word longer.
proof fn digits_of_key(key: [Code]) {
  decreases key.size
  claim every code in key { run_together(key).contains(decimal(code)) }
  claim every digit in run_together(key) { digit.is_digit() }
  claim if every code in key { code <= 9 } {
    run_together(key).map(digit => [digit]) == key.map(code => decimal(code))
  } else {
    run_together(key).size > key.size
  }

  if key.size > 0 { digits_of_key(key[..key.size - 1]) }
}
