// How a file is divided into lines, and which of them are skipped.
import ./whitespace

part proofs/replacing, proofs/line_numbers

// A hidden break is a vertical tab, a form feed or U+0085. It doesn't end a line here, but some
// programs take it to, so what follows it in a comment may be a card or a table's line.
pub type Kind =
  | skipped                    // a blank line or a comment
  | kept(hidden_break: Char?)  // any other, with the first hidden break after its opening "#"

spec fn is_comment(line: Str) -> Bool {
  rest = line.cut('#').1 else ""
  line.trim().starts_with("#")
    and every char in rest.chars { char is not '\u{b}' | '\u{c}' | '\u{85}' }
}

pub spec fn is_skipped(line: Str) -> Bool { line.is_blank() or is_comment(line) }

spec fn is_content(char: Int) -> Bool { char is not 0x0a | 0x0d | 0x2028 | 0x2029 | 0xfeff }

spec fn as_shown(char: Int) -> Int {
  if char == 0xa0 { 0x20 } else { char }
}

// Every line ends with LF or CR LF, in any mix, and not in one of the rarer ways.
pub spec fn has_usual_endings(text: [u8]) -> Bool {
  (every at, byte in text { byte != '\r' or text.get(at + 1) == '\n' })
    and not text.contains("\u{2028}")
    and not text.contains("\u{2029}")
}

// A line past the end is empty.
spec fn line_at(lines: [[u8]], at: Int) -> [u8] { lines.get(at) else "" }

// A line as an editor shows it.
pub spec fn shown_line(line: [u8]) -> [u8] { line.replace("\u{a0}", " ").replace("\u{feff}", "") }

// Ends every line with LF, whichever editor wrote it. U+2028 and U+2029 are Unicode's line and
// paragraph separators.
fn with_line_feeds(text: Str) -> Text {
  claim has_endings_replaced(result, text)

  proof endings_replaced(text)

  // CR LF goes first, so that any CR that's left ends a line of its own.
  text.replace("\r\n", "\n").replace("\u{2028}", "\n").replace("\u{2029}", "\n").replace("\r", "\n")
}

// The text as an editor shows it, with LF endings. It has a space for each no-break space, which
// text from e-mail often has, and no byte-order marks, of which joined files have one for each
// file.
pub fn normalized(text: Str) -> Text {
  // A line never takes in the next one, so a comment can't hide a card, or a cut be added to a key.
  claim every line in result.lines() { whitespace.is_one_line(line) }

  // What's on the lines is all kept, in order, with a space for each no-break space. A file that
  // needs no change gets none.
  claim utf8_chars(result).filter(is_content) == utf8_chars(text).filter(is_content).map(as_shown)
  claim if every odd in ["\r", "\u{2028}", "\u{2029}", "\u{feff}", "\u{a0}"] {
    not text.contains(odd)
  } {
    result == text
  }

  // Each line stays at its own number.
  claim if has_usual_endings(text) {
    every at: Size {
      line_at(result.lines(), at) == shown_line(line_at(text.line_list(), at))
    }
  }

  claim if has_usual_endings(text) { line_feeds(result) == line_feeds(text) }
  claim not result.starts_with("\u{feff}")

  plain = with_line_feeds(text)
  proof spaces_and_marks_replaced(plain)
  plain.replace("\u{a0}", " ").replace("\u{feff}", "")
}

// A comment takes a whole line, so a name can be "Flat #4".
pub fn kind_of(line: Str) -> Kind {
  claim (result is :skipped) == is_skipped(line)
  claim (result is :kept(some(_))) == (line.trim().starts_with("#") and not is_comment(line))

  if line.is_blank() { return :skipped }
  if not line.trim().starts_with("#") { return :kept(none) }

  // Trimming would lose a hidden break at the line's end.
  rest = line.cut('#').1 else panic("the line has a #")
  hidden_break = rest.char_list().first_where(char => char is '\u{b}' | '\u{c}' | '\u{85}')
  if hidden_break is none { :skipped } else { :kept(hidden_break) }
}
