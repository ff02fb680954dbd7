// What the replacements in `normalized` do to a text's characters.
part of text_lines

// `plain` has all that's on the text's lines, and no CR. If the text's endings are the usual ones,
// it has the same lines too.
spec fn has_endings_replaced(plain: [u8], text: [u8]) -> Bool {
  not plain.has('\r')
    and utf8_chars(plain).filter(is_content) == utf8_chars(text).filter(is_content)
    and (plain == text or any odd in ["\r", "\u{2028}", "\u{2029}"] { text.contains(odd) })
    and (not has_usual_endings(text)
      or (plain.line_list() == text.line_list() and line_feeds(plain) == line_feeds(text)))
}

proof fn endings_replaced(text: [u8]) {
  require is_utf8(text)
  claim has_endings_replaced(
    text
      .replace("\r\n", "\n")
      .replace("\u{2028}", "\n")
      .replace("\u{2029}", "\n")
      .replace("\r", "\n"),
    text,
  )

  spec first = text.replace("\r\n", "\n")
  spec second = first.replace("\u{2028}", "\n")
  spec third = second.replace("\u{2029}", "\n")
  usual_endings_replaced(text)
  replace_keeps_line_feeds(text, "\r\n", "\n")
  utf8_chars_replaced(text, "\r\n", "\n", is_content)
  utf8_chars_replaced(first, "\u{2028}", "\n", is_content)
  utf8_chars_replaced(second, "\u{2029}", "\n", is_content)
  utf8_chars_replaced(third, "\r", "\n", is_content)
}

proof fn spaces_and_marks_replaced(plain: Str) {
  require not plain.has('\r')
  claim not shown_line(plain).has('\r') and not shown_line(plain).starts_with("\u{feff}")
  claim line_feeds(shown_line(plain)) == line_feeds(plain)
  claim utf8_chars(shown_line(plain)).filter(is_content)
    == utf8_chars(plain).filter(is_content).map(as_shown)
  claim every at: Size {
    line_at(shown_line(plain).line_list(), at) == shown_line(line_at(plain.line_list(), at))
  }

  spec with_spaces = plain.bytes.replace("\u{a0}", " ")
  shown_text_keeps_lines(plain)
  no_break_spaces_replaced(plain)
  shown_content(utf8_chars(plain))
  replace_keeps_line_feeds(plain, "\u{a0}", " ")
  utf8_chars_replaced(with_spaces, "\u{feff}", "", is_content)
  replace_lacks(with_spaces, "\u{feff}", "", '\r')
}

proof fn shown_content(chars: [Int]) {
  claim chars.map(as_shown).filter(is_content) == chars.filter(is_content).map(as_shown)
}

proof fn unchanged_without_no_break_spaces(text: [u8]) {
  require is_utf8(text), not text.contains("\u{a0}")
  decreases text.size
  claim utf8_chars(text).map(as_shown) == utf8_chars(text)

  if text.size > 0 {
    unchanged_without_no_break_spaces(text[utf8_width(text[0])..])
  }
}

proof fn no_break_spaces_replaced(text: [u8]) {
  require is_utf8(text)
  decreases text.size
  claim utf8_chars(text.replace("\u{a0}", " ")) == utf8_chars(text).map(as_shown)

  if text.find_bytes("\u{a0}") is some(at) {
    spec before = text[..at]
    spec rest = text[at + 2..]
    utf8_chars_cut(text, at)
    prove text[at..] == "\u{a0}" + rest

    unchanged_without_no_break_spaces(before)
    no_break_spaces_replaced(rest)
  }
}
