// A cutting sheet, which says where on the blade each of a card's cuts goes.
import ./table { Table, Spacing }
import ./card { Card }
import ./columns
import ./numbers { Code, Measurement }
import ./whitespace

// The line puts the card's cut number `at`, counting from 0, at this distance.
pub spec fn is_row(
  line: [u8],
  table: Table,
  distance: Measurement,
  card: Card,
  codes: [Code],
  at: Int,
) -> Bool {
  code = codes.get(at) else return false
  depth = table.depths.get(code) else return false
  words = line.word_list()
  words.size == (if card.cuts is :measurements(_) { 5 } else { 4 })
    and words[0] == distance.written
    and words[1] == depth.written
    and words[2] == decimal(code)
    and words[3] == decimal(at + 1)
    and if card.cuts is :measurements(measurements) {
      measurements.get(at) is some(measured) and words[4] == measured.written
    }
}

pub spec fn expected_headings(spacing: Spacing, card: Card) -> [u8] {
  (if spacing.direction is :handle_to_tip { "from handle" } else { "from tip" })
    + " depth code card cut"
    + if card.cuts is :measurements(_) { " measured" } else { "" }
}

// Someone who reads the text finds the card's name, both directions, the headings, and then a row
// for each distance. The rows reverse the card exactly when it starts at the other end.
pub spec fn is_sheet(
  text: [u8],
  table: Table,
  spacing: Spacing,
  card: Card,
  codes: [Code],
) -> Bool {
  lines = text.line_list()
  is_reversed = card.direction != spacing.direction
  lines.size == 4 + spacing.distances.size
    and text.ends_with("\n")
    and lines[0] == "sheet: " + card.name
    and lines[1] == "gauged: " + card.direction.words
    and lines[2]
      == "rows: "
        + spacing.direction.words
        + if is_reversed { ", the reverse of the card" } else { ", as on the card" }
    and lines[3].word_list() == expected_headings(spacing, card).word_list()
    and every place, distance in spacing.distances {
      is_row(
        lines[4 + place],
        table,
        distance,
        card,
        codes,
        if is_reversed { codes.size - 1 - place } else { place },
      )
    }
}

fn heading_cells(spacing: Spacing, card: Card) -> List<Text> {
  claim result.join(" ") == expected_headings(spacing, card)

  var cells: List<Text> = ["from {spacing.direction.start}", "depth", "code", "card cut"]
  if card.cuts is :measurements(_) { cells.push("measured") }
  cells
}

// The cells for the cut that's at the spacing's distance number `place`, counting from 0.
fn row(table: Table, spacing: Spacing, card: Card, codes: [Code], place: Size) -> List<Text> {
  proved require place < codes.size and codes.size == spacing.distances.size == card.cuts.count()
  proved require every code in codes { table.depths.has(code) }
  claim every cell in result { whitespace.is_word(cell) }

  at = if card.direction == spacing.direction { place } else { codes.size - 1 - place }
  var cells: List<Text> = [
    spacing.distances[place].written,
    table.depths[codes[at]].written,
    "{codes[at]}",
    "{at + 1}",
  ]

  if card.cuts is :measurements(measurements) { cells.push(measurements[at].written) }
  cells
}

// `card` is as it was written, and `codes` has the code of each of its cuts, in the card's order.
pub fn text(table: Table, spacing: Spacing, card: Card, codes: [Code]) -> Text {
  proved require codes.size == spacing.distances.size == card.cuts.count()
  proved require every code in codes { table.depths.has(code) }
  claim is_sheet(result, table, spacing, card, codes)

  is_as_gauged = card.direction == spacing.direction
  order = if is_as_gauged { "as on the card" } else { "the reverse of the card" }
  top: List<Text> = [
    "sheet: {card.name}",
    "gauged: {card.direction.words}",
    "rows: {spacing.direction.words}, {order}",
  ]

  headings = heading_cells(spacing, card)
  rows = List.filled_by(codes.size, place => row(table, spacing, card, codes, place))

  // The next line moves `rows`, so the proof keeps them under another name.
  spec rows_before_move = rows
  lines = top + columns.lined_up([headings] + rows, headings.size)
  proof whitespace.joined_lines_split(lines)
  prove every place, cells in rows_before_move { lines[4 + place].bytes.word_list() == cells } by {
    whitespace.joined_words_split(cells)
  }

  lines.join("\n") + "\n"
}
