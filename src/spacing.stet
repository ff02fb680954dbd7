// Facts about words, lines and the white space between them, for the proofs about reading and
// printing.

pub spec fn is_word(word: [u8]) -> Bool {
  word.size > 0 and every byte in word { not byte.is_space() }
}

// A space between two texts neither loses a word nor runs two together.
pub proof fn words_around_a_space(left: [u8], right: [u8]) {
  decreases left.size
  claim (left + " " + right).word_list() == left.word_list() + right.word_list()

  spec whole = left + " " + right
  if left.size == 0 {
    leading_space_is_skipped(whole)
    prove whole[1..] == right
  } else if left[0].is_space() {
    leading_space_is_skipped(whole)
    leading_space_is_skipped(left)
    words_around_a_space(left[1..], right)
    prove whole[1..] == left[1..] + " " + right
  } else {
    spec end = left.word_end(1)
    prove whole.word_start(0) == 0 and left.word_start(0) == 0
    prove whole[end].is_space()
    prove whole.word_end(1) == end
    prove whole[..end] == left[..end]
    prove whole[end..] == left[end..] + " " + right
    words_around_a_space(left[end..], right)
  }
}

proof fn leading_space_is_skipped(text: [u8]) {
  require text.size > 0 and text[0].is_space()
  claim text.word_list() == text[1..].word_list()

  spec start = text.word_start(0)
  prove text[1..].word_start(0) == start - 1
  if start < text.size {
    spec end = text.word_end(start + 1)
    prove text[1..].word_end(start) == end - 1
    prove text[1..][end - 1..] == text[end..]
    prove text[1..][start - 1..end - 1] == text[start..end]
  }
}

// Words that are joined by spaces split into the same words.
pub proof fn joined_words_split(words: [[u8]]) {
  require every word in words { is_word(word) }
  claim words.join(" ").word_list() == words

  if words.last() is some(last) {
    prove last.word_start(0) == 0 and last.word_end(1) == last.size
    prove last.word_list() == [last]
    joined_words_split(words[..words.size - 1])
    words_around_a_space(words[..words.size - 1].join(" "), last)
  }
}

pub spec fn is_one_line(text: [u8]) -> Bool { not text.has('\n') and not text.has('\r') }

pub proof fn joined_words_are_one_line(words: [[u8]]) {
  require every word in words { is_word(word) }
  claim is_one_line(words.join(" "))

  if words.size > 0 { joined_words_are_one_line(words[..words.size - 1]) }
}

proof fn first_line_splits_off(line: [u8], rest: [u8]) {
  require is_one_line(line)
  claim (line + "\n" + rest).line_list() == [line] + rest.line_list()

  spec whole = line + "\n" + rest
  prove whole[line.size] == '\n'
  prove whole.find_or_end('\n') == line.size
  prove whole[..line.size] == line and whole[line.size + 1..] == rest
}

pub proof fn three_lines_split(first: [u8], second: [u8], third: [u8]) {
  require is_one_line(first), is_one_line(second), is_one_line(third)
  claim (first + "\n" + second + "\n" + third + "\n").line_list() == [first, second, third]

  first_line_splits_off(third, "")
  first_line_splits_off(second, third + "\n")
  first_line_splits_off(first, second + "\n" + third + "\n")
}
