// The harm that must never happen: a printed card that isn't the key that was written.
//
// The claim compares the words that came in with the words that go out. It names none of the steps
// in between, so that a slip in one of their claims can't hide here too.
part of report

spec fn is_entry_for(blank: Blank, code_word: [u8], measurement_word: [u8]) -> Bool {
  code = code_word.parse_digits(10) else return false
  blank.depths.get(code) is some(entry) and entry.written == measurement_word
}

spec fn is_only_fit(blank: Blank, code_word: [u8], measurement_word: Str) -> Bool {
  code = code_word.parse_digits(10) else return false
  Length.read(measurement_word) is some(length) and blank.fits_only(code, length)
}

spec fn can_be_cut(blank: Blank, code_words: [[u8]]) -> Bool {
  every at in 1..code_words.size {
    code_words[at - 1].parse_digits(10) is some(from)
      and code_words[at].parse_digits(10) is some(to)
      and (from - to).abs() <= blank.max_step
  }
}

// A line of codes has one for each word. But a lone word of digits has one for each digit, unless
// it's how the table's key of one cut is printed.
spec fn written_codes(blank: Blank, written: Field) -> List<List<u8>> {
  words = written.value.word_list()
  if words.size != 1 or any byte in words[0] { not byte.is_digit() } { return words }
  if (blank.cut_count else 1) == 1 and any code, _ in blank.depths { words[0] == decimal(code) } {
    return words
  }

  words[0].map(digit => [digit])
}

// The printed line is a label of the other kind, and then each written cut converted in its place.
spec fn has_the_same_cuts(blank: Blank, written: Field, printed_line: [u8]) -> Bool {
  printed = printed_line.word_list()
  if written.label.equals_no_case_ascii("codes") {
    given = written_codes(blank, written)
    printed.size == 1 + given.size
      and printed[0] == "measurements:"
      and can_be_cut(blank, given)
      and every at, word in given { is_entry_for(blank, word, printed[1 + at]) }
  } else {
    given = written.value.words().list()
    printed.size == 1 + given.size
      and printed[0] == "codes:"
      and can_be_cut(blank, printed[1..])
      and every at, word in given { is_only_fit(blank, printed[1 + at], word) }
  }
}

pub proof fn printed_key_is_the_written_key(blank: Blank, lines: CardLines) {
  claim if judge(blank, lines, :card) is :printed(text) {
    printed = text.line_list()
    lines.size == 3
      and printed.size == 3
      and printed[0] == "card: " + lines[0].value
      and printed[1].starts_with("direction: ")
      and lines[1].value.equals_no_case_ascii(printed[1]["direction: ".size..])
      and has_the_same_cuts(blank, lines[2], printed[2])
      and (blank.cut_count is none or blank.cut_count == printed[2].word_list().size - 1)
  }

  if judge(blank, lines, :card) is :printed(text) {
    prove card_file.read(blank, lines) returns _
    if card_file.read(blank, lines) returns read {
      if conversion.convert(blank, read.card) is :converted(output) {
        cuts_are_kept(blank, lines[2], read.card, output, text.line_list()[2])
      }
    }
  }
}

proof fn cuts_are_kept(
  blank: Blank,
  written: Field,
  input: Card,
  output: Card,
  printed_line: [u8],
) {
  require card_file.lists(blank, written, input.cuts)
  require conversion.convert(blank, input) == :converted(output)
  require printed_line.word_list() == [output.cuts.label() + ":"] + output.cuts.words()
  claim has_the_same_cuts(blank, written, printed_line)

  spec given = written_codes(blank, written)
  spec printed = printed_line.word_list()
  if input.cuts is :codes(codes) and output.cuts is :measurements(measurements) {
    codes_are_as_written(blank, written)
    prove can_be_cut(blank, given)
    prove every at, word in given {
      word == decimal(codes[at]) and printed[1 + at] == measurements[at].written
    }

    prove every at, word in given { is_entry_for(blank, word, printed[1 + at]) }
  } else if input.cuts is :measurements(measurements) and output.cuts is :codes(codes) {
    prove can_be_cut(blank, printed[1..])
  }
}

proof fn codes_are_as_written(blank: Blank, written: Field) {
  require written.label.equals_no_case_ascii("codes")
  claim card_file.cut_words(blank, written) == written_codes(blank, written)

  if written.value.word_list() is [word] { one_decimal(word) }
}
