import ./fields
import ./table { CutCount }
import ./samples { measured, no_direction, sample_table, stray }

const card_start = "card: A\ndirection: tip to handle\n"

fn table_with(codes: [Code], cut_count: CutCount? = none) -> Table {
  Table {
    ..sample_table(cut_count: cut_count),
    depths: Map.of(codes, code => (code, measured("1"))),
  }
}

// Gives each card as it would be written, or else its mistakes.
fn outcomes(text: Str, table: Table = sample_table()) -> List<Text> {
  split(fields.read(text)).map(lines => {
    read(table, lines).card.text() catch malformed {
      malformed.mistakes.map(mistake => "{mistake.line else 0}: {mistake.message}").join("\n")
    }
  })
}

test "cards are read in any case and spacing, and written in one way" {
  text = """
    CARD:  Flat #4
    Direction: Handle  To Tip
    # Gauged twice.
    Codes:3  10 0
    card: Café
    direction: tip to handle

    measurements: .290 0.3
    """
  expect outcomes(text) == [
    "card: Flat #4\ndirection: handle to tip\ncodes: 3 10 0\n",
    "card: Café\ndirection: tip to handle\nmeasurements: .290 0.3\n",
  ]
}

test "a card that's written reads back the same" (
  direction: Direction,
  first: Code,
  rest: List<Code>,
) {
  codes = [first] + rest
  cuts = each(Cuts.codes(codes), Cuts.measurements(codes.map(code => measured("0.{code % 1000}"))))
  written = Card { name: "A", direction, cuts }
  table = table_with(codes, each(none, codes.size))
  expect split(fields.read(written.text())).map(lines => read(table, lines).card) == [written]
}

test "each digit of a lone word is a cut, however many there are" {
  (stamped, spaced) = each(
    ("35264", "3 5 2 6 4"),
    ("00003", "0 0 0 0 3"),
    ("00", "0 0"),
    ("10", "1 0"),
    ("0", "0"),
    ("98765432109876543210", "9 8 7 6 5 4 3 2 1 0 9 8 7 6 5 4 3 2 1 0"),
  )
  expect outcomes(card_start + each("codes: {stamped}", "CODES:\t{stamped}\u{a0}"))
    == [card_start + "codes: {spaced}\n"]
}

test "a lone word that isn't all digits is refused" {
  word = each("3526A", "+35", "-35", "3.5", "3,5", "3_5", "3\u{2009}5", "\u{ff13}\u{ff15}")
  expect outcomes(card_start + "codes: {word}")
    == ["3: \"{word}\" isn't a code: write a whole number such as 3, with no leading zero"]
}

test "a lone word stays whole only if it could be a key of one cut" {
  (word, cut_count, cuts) = each(
    ("10", none, "10"),
    ("10", 1, "10"),
    ("10", 2, "1 0"),
    ("10", 5, "1 0"),
    ("11", none, "1 1"),
    ("11", 1, "1 1"),
    ("010", 1, "0 1 0"),
    ("01", 1, "0 1"),
  )
  expect outcomes(card_start + "codes: {word}", table_with([0, 1, 10], cut_count))
    == [card_start + "codes: {cuts}\n"]
}

test "a code above 9 is found anywhere in a lone word, however long either is" {
  code = each(10, 207, Int.max_value())
  word = each("0{code}", "{code}0", "3{code}42", "9".repeat(30) + "{code}")
  expect outcomes(card_start + "codes: {word}", table_with([0, 1, code]))
    == ["3: \"{word}\" may have a code above 9 in it: write the codes with spaces"]
}

test "part of a code above 9, or a code below 10 after a 0, is no reason to refuse a word" {
  (word, cuts) = each(("120", "1 2 0"), ("007", "0 0 7"), ("2007", "2 0 0 7"))
  expect outcomes(card_start + "codes: {word}", table_with([0, 7, 207]))
    == [card_start + "codes: {cuts}\n"]
}

test "a card without a clear direction is rejected" {
  line = each(
    "",
    "direction:\n",
    "direction: tip\n",
    "direction: handle to tip?\n",
    "tip to handle\n",
    "way: tip to handle\n",
  )
  expect outcomes("card: A\n{line}codes: 1") == ["2: {no_direction}"]
}

test "a card with two directions is rejected" {
  expect outcomes(card_start + "direction: handle to tip\ncodes: 1")
    == [`3: expected "codes:" or "measurements:"`]
}

test "a direction doesn't carry over to the next card" {
  expect outcomes(card_start + "codes: 1\ncard: B\ncodes: 1")
    == [card_start + "codes: 1\n", "5: {no_direction}"]
}

test "a direction above a card isn't given to the card before it" {
  text = "direction: handle to tip\ncard: A\ncodes: 1\ndirection: tip to handle\ncard: B\ncodes: 1"
  expect outcomes(text) == [
    `1: expected "card: NAME" to begin a card`,
    "3: {no_direction}\n4: {stray}",
    "6: {no_direction}",
  ]
}

test "a card that ends early or runs on is rejected" {
  expect outcomes("card: A")
    == [`1: expected "direction: handle to tip" or "direction: tip to handle" after this line`]
  expect outcomes(card_start) == [`2: expected "codes:" or "measurements:" after this line`]
  expect outcomes(card_start + each("codes:", "measurements: ")) == ["3: the card has no cuts"]
  expect outcomes(
    card_start + "codes: 1 2\n" + each("3 4", "codes: 3", "measurements: 1", "crad: B")
  ) == ["4: {stray}, so \"A\" is held back"]
}

test "a cut that can't be read is never skipped" {
  expect outcomes(card_start + "codes: 1 0.3 2")
    == [`3: "0.3" isn't a code: write a whole number such as 3, with no leading zero`]
  expect outcomes(card_start + "measurements: 0.3 ? 0.2") == [
    `3: "?" isn't a measurement: write a number such as 0.290, with up to 9 digits on each side of the point`,
  ]
}

test "a name has to be there, and be safe to print" {
  expect outcomes("card:" + each("", " \u{a0}", "\u{200b} \u{3000}")) == ["1: the card has no name"]
  (name, reason) = each(
    ("A\u{1b}[8m", `has a control character, U+001B, at character 2, after "A"`),
    ("A\u{202e}", `has a control character, U+202E, at character 2, after "A"`),
    ("A\u{fffd}", `isn't UTF-8, or has U+FFFD, at character 2, after "A"`),
    ("\u{200e}A", "has a control character, U+200E, at its start"),
    ("A  B\u{200f}", `has a control character, U+200F, at character 4, after "A B"`),
    (
      "\u{fffd}\u{200e}",
      "has a control character, U+200E, at character 2, after \"\u{fffd}\", "
        + "and isn't UTF-8, or has U+FFFD, at its start",
    ),
  )
  expect outcomes("card: {name}") == ["1: the name {reason}"]
}
