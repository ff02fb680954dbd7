test "lines keep their numbers when comments and blank lines are skipped" {
  expect read("# note\n\n  # a: b\nCard: Flat #4: Rear\nstray\n") == [
    Field { line: 4, label: "Card", value: "Flat #4: Rear" },
    Field { line: 5, label: "", value: "stray" },
  ]
}

test "spacing, a byte-order mark and CR LF make no difference" {
  expect read("\u{feff} Max \t Step :\t1   2 \r\n")
    == [Field { line: 1, label: "Max Step", value: "1 2" }]
}

table Ending          | text: Str {
  line_feed           | "\n"
  both                | "\r\n"
  carriage_return     | "\r"
  line_separator      | "\u{2028}"
  paragraph_separator | "\u{2029}"
}

type Content = empty | comment | stray | labeled

// Where files are joined, a line begins with a byte-order mark from its own file, and with another
// from each empty file before it.
type MarkCount = Int where 0 <= it <= 2

data Line { marks: MarkCount, content: Content, ending: Ending }

test "each line is read by itself, whatever mix of editors wrote the file" (lines: List<Line>) {
  var text = "", expected = List<Field>()
  for at, line in lines {
    text += "\u{feff}".repeat(line.marks)
    match line.content {
      // Without the space, this line's LF would make a CR LF of the ending before it.
      :empty => if text.ends_with("\r") and line.ending is :line_feed { text += " " }
      :comment => text += "# codes: {at}"
      :stray => {
        text += "{at}"
        expected.push(Field { line: at + 1, label: "", value: "{at}" })
      }
      :labeled => {
        text += "codes: {at}"
        expected.push(Field { line: at + 1, label: "codes", value: "{at}" })
      }
    }

    text += line.ending.text
  }

  expect read(text) == expected
}

table Piece | text: Str {
  space     | " "
  word      | "à1"  // This letter ends with the same byte as a no-break space.
  colon     | ":"
  hash      | "#"
  line_feed | "\n"
}

test "any space may be a no-break space" (pieces: List<(Piece, Bool)>) {
  typed = pieces.map(((piece, _)) => piece.text).join("")
  pasted = pieces
    .map(((piece, is_no_break)) => if piece is :space and is_no_break {
      "\u{a0}"
    } else {
      piece.text
    })
    .join("")
  expect read(pasted) == read(typed)
}

test "only a break after a line's opening # keeps it from being a comment" {
  char = each('\u{b}', '\u{c}', '\u{85}')
  line = each("#{char}", "\u{c} # a: b{char}c\u{b}", "\u{feff}## {char} ")
  expect read(line + "\n").map(field => field.hidden_break) == [some(char)]
  expect unended_line(line) == 1
  expect read("card: Flat #{char}4").map(field => field.hidden_break) == [none]

  // U+00C5 ends with the same byte as U+0085.
  expect read(each("{char}", "\u{c}# a", "# \u{c5} \u{1b}\t")).is_empty()
}
