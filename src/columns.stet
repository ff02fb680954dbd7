// Lines up cells in columns that are left-aligned and two spaces apart.

// The last cell isn't padded, so that the line doesn't end with a space.
fn padded(cells: [Text], widths: [Int]) -> Text {
  proved require cells.size == widths.size

  var line = ""
  for at, cell in cells {
    line += if at == cells.size - 1 { cell } else { cell.pad_end(widths[at]) + "  " }
  }

  line
}

// Returns a line for each row. Each column is as wide as its widest cell.
pub fn lined_up(rows: [List<Text>], column_count: Size) -> List<Text> {
  proved require every row in rows { row.size == column_count }

  widths = List.filled_by(column_count, at => rows.map(row => row[at].char_count()).max() else 0)
  rows.map(row => padded(row, widths))
}

test "each column is as wide as its widest cell, and no line ends with a space" {
  expect lined_up([["a", "bbb", "cccc"], ["aaaa", "b", "c"], ["aa", "bb", "cc"]], 3)
    == ["a     bbb  cccc", "aaaa  b    c", "aa    bb   cc"]
}
