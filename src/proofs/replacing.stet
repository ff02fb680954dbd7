// What the replacements in `normalized` do to a text's characters.
part of text_lines

proof fn shown_content(chars: [Int]) {
  claim chars.map(as_shown).filter(is_content) == chars.filter(is_content).map(as_shown)
}

proof fn unchanged_without_no_break_spaces(text: [u8]) {
  require is_utf8(text), not text.contains("\u{a0}")
  decreases text.size
  claim utf8_chars(text).map(as_shown) == utf8_chars(text)

  if text.size > 0 {
    unchanged_without_no_break_spaces(text[utf8_width(text[0])..])
  }
}

proof fn no_break_spaces_replaced(text: [u8]) {
  require is_utf8(text)
  decreases text.size
  claim utf8_chars(text.replace("\u{a0}", " ")) == utf8_chars(text).map(as_shown)

  if text.find_bytes("\u{a0}") is some(at) {
    spec before = text[..at]
    spec rest = text[at + 2..]
    utf8_chars_cut(text, at)
    prove text[at..] == "\u{a0}" + rest
    utf8_chars_join("\u{a0}", rest)

    unchanged_without_no_break_spaces(before)
    no_break_spaces_replaced(rest)
    utf8_chars_join(before, " " + rest.replace("\u{a0}", " "))
  }
}
