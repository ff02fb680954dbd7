// Lines up cells in columns that are left-aligned and two spaces apart.
import ./whitespace

// The line has the cells' words, in order, with none run together or on another line.
pub spec fn shows(line: [u8], cells: [[u8]]) -> Bool {
  line.word_list() == cells.join(" ").word_list() and whitespace.is_one_line(line)
}

proof fn cell_is_added(line: [u8], cells: [[u8]], cell: [u8], width: Int) {
  require shows(line, cells), whitespace.is_one_line(cell), cells.size > 0 or line == ""
  claim shows(
    line + (if cells.size > 0 { "  " } else { "" }) + cell.pad_end(width, ' '),
    cells + [cell],
  )

  whitespace.padding_adds_no_word(cell, width - cell.char_count())
  if cells.size > 0 {
    whitespace.words_around_a_space(line, "")
    whitespace.words_around_a_space(line + " ", cell.pad_end(width, ' '))
    whitespace.words_around_a_space(cells.join(" "), cell)
  }
}

// The last cell isn't padded, so that the line doesn't end with a space.
fn padded(cells: [Text], widths: [Int]) -> Text {
  proved require cells.size == widths.size
  proved require every cell in cells { whitespace.is_one_line(cell) }
  claim shows(result, cells)

  var line = ""
  for at, cell in cells {
    // The padding so far has neither added a word nor run two together.
    invariant shows(line, cells[..at])

    proof cell_is_added(line, cells[..at], cell, if at == cells.size - 1 { 0 } else { widths[at] })
    if at > 0 { line += "  " }
    line += if at == cells.size - 1 { cell } else { cell.pad_end(widths[at]) }
  }

  line
}

// Returns a line for each row. Each column is as wide as its widest cell.
pub fn lined_up(rows: [List<Text>], column_count: Size) -> List<Text> {
  proved require every row in rows { row.size == column_count }
  proved require every row in rows {
    every cell in row { whitespace.is_one_line(cell) }
  }

  claim result.size == rows.size and every at, row in rows { shows(result[at], row) }

  widths = List.filled_by(column_count, at => rows.map(row => row[at].char_count()).max() else 0)
  rows.map(row => padded(row, widths))
}

test "each column is as wide as its widest cell, and no line ends with a space" {
  expect lined_up([["a", "bbb", "cccc"], ["aaaa", "b", "c"], ["aa", "bb", "cc"]], 3)
    == ["a     bbb  cccc", "aaaa  b    c", "aa    bb   cc"]
}
