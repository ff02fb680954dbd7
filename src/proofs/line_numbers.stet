// Why the replacements in `normalized` leave each line at its own number.
part of text_lines

proof fn replace_adds_no_byte(text: [u8], part: [u8], replacement: [u8], byte: u8) {
  require not text.has(byte), not replacement.has(byte)
  decreases text.size
  claim not text.replace(part, replacement).has(byte)

  if text.find_bytes(part) is some(at) and part.size > 0 {
    replace_adds_no_byte(text[at + part.size..], part, replacement, byte)
  }
}

// A part that has no LF is found on one side of an LF or the other, and never across it.
proof fn found_beside_line_feed(left: [u8], right: [u8], part: [u8]) {
  require not part.has('\n'), part.size > 0
  claim (left + "\n" + right).find_bytes(part)
    == if left.find_bytes(part) is some(at) {
      some(at)
    } else if right.find_bytes(part) is some(at) {
      some(left.size + 1 + at)
    } else {
      none
    }

  spec whole = left + "\n" + right
  prove every at in 0..=left.size { appears_at(whole, part, at) == appears_at(left, part, at) }

  prove every at in 0..=right.size {
    appears_at(whole, part, left.size + 1 + at) == appears_at(right, part, at)
  }
}

proof fn replaced_beside_line_feed(left: [u8], right: [u8], part: [u8], replacement: [u8]) {
  require not part.has('\n'), part.size > 0
  decreases left.size
  claim (left + "\n" + right).replace(part, replacement)
    == left.replace(part, replacement) + "\n" + right.replace(part, replacement)

  found_beside_line_feed(left, right, part)
  if left.find_bytes(part) is some(at) {
    replaced_beside_line_feed(left[at + part.size..], right, part, replacement)
  }
}

// Replacing something that's within a line does just that to each line.
proof fn replace_keeps_line(text: [u8], part: [u8], replacement: [u8], at: Int) {
  require not text.has('\r'),
    whitespace.is_one_line(part),
    whitespace.is_one_line(replacement),
    part.size > 0
  decreases text.size
  claim line_at(text.replace(part, replacement).line_list(), at)
    == line_at(text.line_list(), at).replace(part, replacement)

  spec end = text.find_or_end('\n')
  spec first = text[..end]
  replace_adds_no_byte(first, part, replacement, '\n')
  if end < text.size {
    spec rest = text[end + 1..]
    replaced_beside_line_feed(first, rest, part, replacement)
    whitespace.first_line_splits_off(
      first.replace(part, replacement),
      rest.replace(part, replacement),
    )
    replace_keeps_line(rest, part, replacement, at - 1)
  }
}

// `lines` drops a byte-order mark at the start, but there's none left for it to drop.
proof fn no_mark_is_left(text: [u8]) {
  require is_utf8(text)
  decreases text.size
  claim not text.replace("\u{feff}", "").starts_with("\u{feff}")

  if text.find_bytes("\u{feff}") is some(at) { no_mark_is_left(text[at + 3..]) }
}

proof fn shown_text_keeps_lines(text: Str) {
  require not text.has('\r')
  claim not shown_line(text).starts_with("\u{feff}")
  claim every at: Size {
    line_at(shown_line(text).line_list(), at) == shown_line(line_at(text.line_list(), at))
  }

  spec with_spaces = text.bytes.replace("\u{a0}", " ")
  no_mark_is_left(with_spaces)
  prove every at: Size {
    line_at(shown_line(text).line_list(), at) == shown_line(line_at(text.line_list(), at))
  } by {
    replace_keeps_line(text, "\u{a0}", " ", at)
    replace_keeps_line(with_spaces, "\u{feff}", "", at)
  }
}

// Once each CR LF is an LF, the lines are the same, and there's no other ending left to replace.
proof fn usual_endings_replaced(text: [u8]) {
  decreases text.size
  claim if has_usual_endings(text) {
    plain = text.replace("\r\n", "\n")
    plain.line_list() == text.line_list()
      and not plain.has('\r')
      and plain.find_bytes("\u{2028}") is none
      and plain.find_bytes("\u{2029}") is none
  }

  if has_usual_endings(text) {
    if text.find_bytes("\r\n") is some(at) {
      spec before = text[..at]
      spec rest = text[at + 2..]
      spec plain_rest = rest.replace("\r\n", "\n")
      usual_endings_replaced(rest)

      // The new LF doesn't complete a line separator.
      found_beside_line_feed(before, plain_rest, "\u{2028}")

      // Nor does it complete a paragraph separator.
      found_beside_line_feed(before, plain_rest, "\u{2029}")
      either_ending_splits(before, rest, plain_rest)
    }
  }
}

proof fn either_ending_splits(before: [u8], rest: [u8], plain_rest: [u8]) {
  require not before.has('\r'), rest.line_list() == plain_rest.line_list()
  decreases before.size
  claim (before + "\r\n" + rest).line_list() == (before + "\n" + plain_rest).line_list()

  spec end = before.find_or_end('\n')
  if end < before.size {
    spec first = before[..end]
    spec others = before[end + 1..]
    whitespace.first_line_splits_off(first, others + "\r\n" + rest)
    whitespace.first_line_splits_off(first, others + "\n" + plain_rest)
    either_ending_splits(others, rest, plain_rest)
  }
}

spec fn line_feeds(text: [u8]) -> Int { text.count(byte => byte == '\n') }

proof fn replace_keeps_line_feeds(text: [u8], part: [u8], replacement: [u8]) {
  require line_feeds(part) == line_feeds(replacement), part.size > 0
  decreases text.size
  claim line_feeds(text.replace(part, replacement)) == line_feeds(text)

  if text.find_bytes(part) is some(at) {
    prove text == text[..at] + part + text[at + part.size..]
    replace_keeps_line_feeds(text[at + part.size..], part, replacement)
  }
}

// There's a line for each LF, and one more for anything after the last.
pub proof fn lines_are_counted(text: [u8]) {
  decreases text.size
  claim text.line_list().size
    == line_feeds(text) + if text.size == 0 or text.ends_with("\n") { 0 } else { 1 }

  spec end = text.find_or_end('\n')
  if end < text.size { lines_are_counted(text[end + 1..]) }
}
