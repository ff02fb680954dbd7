// Facts about words, lines and the white space between them, for the proofs about reading and
// printing.

pub spec fn is_word(word: [u8]) -> Bool {
  word.size > 0 and every byte in word { not byte.is_space() }
}

// A space between two texts neither loses a word nor runs two together.
pub proof fn words_around_a_space(left: [u8], right: [u8]) {
  decreases left.size
  claim (left + " " + right).word_list() == left.word_list() + right.word_list()

  // By induction, leaving off a leading space or else the first word.
  if left.size > 0 {
    spec end = if left[0].is_space() { 1 } else { left.word_end(1) }
    words_around_a_space(left[end..], right)
  }
}

// Words that are joined by spaces split into the same words.
pub proof fn joined_words_split(words: [[u8]]) {
  require every word in words { is_word(word) }
  claim words.join(" ").word_list() == words

  if words.last() is some(last) { joined_words_split(words[..words.size - 1]) }
}

pub spec fn is_one_line(text: [u8]) -> Bool { not text.has('\n') and not text.has('\r') }

pub proof fn joined_words_are_one_line(words: [[u8]]) {
  require every word in words { is_word(word) }
  claim is_one_line(words.join(" "))

  if words.size > 0 { joined_words_are_one_line(words[..words.size - 1]) }
}

pub proof fn first_line_splits_off(line: [u8], rest: [u8]) {
  require is_one_line(line)
  claim (line + "\n" + rest).line_list() == [line] + rest.line_list()
}

pub proof fn three_lines_split(first: [u8], second: [u8], third: [u8]) {
  require is_one_line(first), is_one_line(second), is_one_line(third)
  claim (first + "\n" + second + "\n" + third + "\n").line_list() == [first, second, third]

  first_line_splits_off(third, "")
  first_line_splits_off(second, third + "\n")

  // With the last two lines settled, the first splits off in the same way.
  first_line_splits_off(first, second + "\n" + third + "\n")
}

// Lines that are each ended by LF split into the same lines.
pub proof fn joined_lines_split(lines: [[u8]]) {
  require lines.size > 0, every line in lines { is_one_line(line) }
  claim (lines.join("\n") + "\n").line_list() == lines
}

// Spaces at the end of a text add no word.
pub proof fn padding_adds_no_word(text: [u8], count: Int) {
  decreases count
  claim (text + repeated_byte(' ', count)).word_list() == text.word_list()

  if count > 0 { padding_adds_no_word(text, count - 1) }
}

// A control byte is a whole character, so a text that has no such character has no such byte.
pub proof fn printable_text_lacks(text: Str, control: u8) {
  require control < 32
  require every char in text.chars { not char.is_unsafe_to_print() }
  claim not text.has(control)

  if text.bytes.find(control) is some(at) {
    utf8_chars_cut(text, at)
    prove utf8_chars(text.bytes[at..])[0] == control
    prove utf8_chars(text).has(control)
  }
}
