// A cutting sheet, which says where on the blade each of a card's cuts goes.
import ./blank { Blank, Spacing }
import ./card { Card }
import ./columns
import ./numbers { Code }

fn heading(spacing: Spacing, card: Card) -> List<Text> {
  var cells: List<Text> = ["from {spacing.direction.start}", "depth", "code", "card cut"]
  if card.cuts is :measurements(_) { cells.push("measured") }
  cells
}

// The cells for the cut that's at the spacing's distance number `place`, counting from 0.
fn row(blank: Blank, spacing: Spacing, card: Card, codes: [Code], place: Size) -> List<Text> {
  proved require place < codes.size and codes.size == spacing.distances.size == card.cuts.count()
  proved require every code in codes { blank.depths.has(code) }

  at = if card.direction == spacing.direction { place } else { codes.size - 1 - place }
  var cells: List<Text> = [
    spacing.distances[place].written,
    blank.depths[codes[at]].written,
    "{codes[at]}",
    "{at + 1}",
  ]

  if card.cuts is :measurements(measurements) { cells.push(measurements[at].written) }
  cells
}

// `card` is as it was written, and `codes` has the code of each of its cuts, in the card's order.
pub fn text(blank: Blank, spacing: Spacing, card: Card, codes: [Code]) -> Text {
  proved require codes.size == spacing.distances.size == card.cuts.count()
  proved require every code in codes { blank.depths.has(code) }

  is_as_gauged = card.direction == spacing.direction
  order = if is_as_gauged { "as on the card" } else { "the reverse of the card" }
  top: List<Text> = [
    "sheet: {card.name}",
    "gauged: {card.direction.words}",
    "rows: {spacing.direction.words}, {order}",
  ]

  titles = heading(spacing, card)
  rows = List.filled_by(codes.size, place => row(blank, spacing, card, codes, place))
  (top + columns.lined_up([titles] + rows, titles.size)).join("\n") + "\n"
}
