// The harm that must never happen: a printed card that isn't the key that was written.
//
// The claim compares the words that came in with the words that go out. It names none of the steps
// in between, so that a slip in one of their claims can't hide here too.
part of verdict

spec fn is_entry_for(table: Table, code_word: [u8], measurement_word: [u8]) -> Bool {
  code = code_word.parse_digits(10) else return false
  table.depths.get(code) is some(entry) and entry.written == measurement_word
}

spec fn is_only_fit(table: Table, code_word: [u8], measurement_word: Str) -> Bool {
  code = code_word.parse_digits(10) else return false
  Length.read(measurement_word) is some(length) and table.fits_only(code, length)
}

spec fn can_be_cut(table: Table, code_words: [[u8]]) -> Bool {
  every at in 1..code_words.size {
    code_words[at - 1].parse_digits(10) is some(from)
      and code_words[at].parse_digits(10) is some(to)
      and (from - to).abs() <= table.max_step
  }
}

// A line of codes has one for each word. But a lone word of digits has one for each digit, unless
// it's how the table's key of one cut is printed.
spec fn written_codes(table: Table, written: Field) -> List<List<u8>> {
  words = written.value.word_list()
  if words.size != 1 or any byte in words[0] { not byte.is_digit() } { return words }
  if (table.cut_count else 1) == 1 and any code, _ in table.depths { words[0] == decimal(code) } {
    return words
  }

  words[0].map(digit => [digit])
}

// The printed line is a label of the other kind, and then each written cut converted in its place.
spec fn has_the_same_cuts(table: Table, written: Field, printed_line: [u8]) -> Bool {
  printed = printed_line.word_list()
  if written.label.equals_no_case_ascii("codes") {
    given = written_codes(table, written)
    printed.size == 1 + given.size
      and printed[0] == "measurements:"
      and can_be_cut(table, given)
      and every at, word in given { is_entry_for(table, word, printed[1 + at]) }
  } else {
    given = written.value.words().list()
    printed.size == 1 + given.size
      and printed[0] == "codes:"
      and can_be_cut(table, printed[1..])
      and every at, word in given { is_only_fit(table, printed[1 + at], word) }
  }
}

pub proof fn printed_key_is_the_written_key(table: Table, lines: CardLines) {
  claim if judge(Job.for_cards(table), lines) is :printed(text) {
    printed = text.line_list()
    lines.size == 3
      and printed.size == 3
      and printed[0] == "card: " + lines[0].value
      and printed[1].starts_with("direction: ")
      and lines[1].value.equals_no_case_ascii(printed[1]["direction: ".size..])
      and has_the_same_cuts(table, lines[2], printed[2])
      and (table.cut_count is none or table.cut_count == printed[2].word_list().size - 1)
  }

  if judge(Job.for_cards(table), lines) is :printed(text) {
    prove card_file.read(table, lines) returns _
    if card_file.read(table, lines) returns read {
      if conversion.convert(table, read.card) is :converted(output) {
        cuts_are_kept(table, lines[2], read.card, output, text.line_list()[2])
      }
    }
  }
}

proof fn cuts_are_kept(
  table: Table,
  written: Field,
  input: Card,
  output: Card,
  printed_line: [u8],
) {
  require card_file.lists(table, written, input.cuts)
  require conversion.convert(table, input) == :converted(output)
  require printed_line.word_list() == [output.cuts.label() + ":"] + output.cuts.words()
  claim has_the_same_cuts(table, written, printed_line)

  spec given = written_codes(table, written)
  spec printed = printed_line.word_list()
  if input.cuts is :codes(codes) and output.cuts is :measurements(measurements) {
    codes_are_as_written(table, written)
    prove can_be_cut(table, given)
    prove every at, word in given {
      word == decimal(codes[at]) and printed[1 + at] == measurements[at].written
    }

    prove every at, word in given { is_entry_for(table, word, printed[1 + at]) }
  } else if input.cuts is :measurements(measurements) and output.cuts is :codes(codes) {
    prove can_be_cut(table, printed[1..])
  }
}

proof fn codes_are_as_written(table: Table, written: Field) {
  require written.label.equals_no_case_ascii("codes")
  claim card_file.cut_words(table, written) == written_codes(table, written)

  if written.value.word_list() is [word] { one_decimal(word) }
}
