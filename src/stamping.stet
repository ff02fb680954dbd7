// Stamped bittings, whose codes are run together as they are on a key, with a digit for each cut.
import ./fields { Field }
import ./numbers { Code }
import ./table { Table }

// How the words on a line of codes are to be read.
pub type Reading =
  | by_word               // a code for each word, which includes "codes: 10" as a key of one cut
  | by_digit(List<Code>)  // a stamped bitting, with its cuts
  | ambiguous(Str)        // a stamped bitting that could be more than one key

// The field is a line of codes that has just one word, which is all digits.
pub spec fn is_run_of_digits(field: Field) -> Bool {
  words = field.value.word_list()
  field.label.equals_no_case_ascii("codes")
    and words.size == 1
    and every byte in words[0] { '0' <= byte <= '9' }
}

// The word is a code of the table, and the table allows a key of one cut.
pub spec fn is_whole_key(table: Table, word: [u8]) -> Bool {
  (table.cut_count is none or table.cut_count == 1)
    and numbers.is_code(word)
    and word.parse_digits(10) is some(code)
    and table.depths.has(code)
}

// The line is a stamped bitting that could be more than one key: it has one of the table's codes
// above 9 in it, and there's no number of cuts to settle whether that's meant.
pub spec fn is_ambiguous(table: Table, field: Field) -> Bool {
  words = field.value.word_list()
  is_run_of_digits(field)
    and table.cut_count is none
    and not is_whole_key(table, words[0])
    and table.has_long_code_in(words[0])
}

pub fn reading_of(table: Table, words: [Str]) -> Reading {
  [word] = words else return :by_word
  if not word.bytes.all(byte => byte.is_digit()) { return :by_word }

  // A key whose only cut is code 10 is printed as "codes: 10", and mustn't come back as two cuts.
  allows_one_cut = table.cut_count is none or table.cut_count == 1
  if allows_one_cut and numbers.read_code(word) is some(code) and table.depths.has(code) {
    return :by_word
  }

  // With a number of cuts, a key that has a code above 9 has too many digits, and is refused later.
  if table.cut_count is none and table.finds_long_code(word) { return :ambiguous(word) }

  :by_digit(word.bytes.map(digit => Code(digit - '0')))
}
