// A complaint about a file, and how it points to a line.
import ./fields { Field }

// Something that's wrong with a file. It has no line only if it's about the file as a whole.
pub data Mistake { line: Int?, message: Text }

// If the line looks like a comment, the complaint also says why it isn't one.
pub fn Mistake.at(field: Field, message: Str) -> Mistake {
  char = field.hidden_break else return Mistake { line: field.line, message }
  Mistake {
    line: field.line,
    message: "{message} ({code_point(char)} keeps this line from being a comment)",
  }
}

// Names a character that can't be seen, as in "U+200E".
pub fn code_point(char: Char) -> Text { "U+" + Int(char).hex(4).upper_ascii() }
