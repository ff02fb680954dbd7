import ./numbers { Length }
import ./samples { sample_table }
import ./table { CutCount }

fn complaints(
  cuts: Str,
  direction: Str = "handle to tip",
  tolerance: Length = 0.002,
  cut_count: CutCount? = none,
) -> List<Text> {
  text = "card: A\ndirection: {direction}\n\n{cuts}\n"
  report = convert_cards(Job.for_cards(sample_table(tolerance, cut_count)), text)
  expect report.output == ""
  expect report.mistakes.all(mistake => mistake.line == 4)
  report.mistakes.map(mistake => mistake.message)
}

test "a steep step names both positions, and the end that they're counted from" {
  expect complaints("codes: 2 1 5")
    == ["cuts 2 and 3 from the handle have codes 1 and 5, a step of 4, but the maximum is 2"]
  expect complaints("measurements: 0.260 0.305 0.320", "tip to handle")
    == ["cuts 1 and 2 from the tip have codes 5 and 2, a step of 3, but the maximum is 2"]
}

test "a doubtful cut says whether it fits no entry or several" {
  expect complaints("measurements: 0.320 .298")
    == ["cut 2 from the handle is doubtful: .298 isn't within 0.002 of any table entry"]
  expect complaints("measurements: 0.298", tolerance: 0.01) == [
    "cut 1 from the handle is doubtful: 0.298 is within 0.01 of code 2 (0.305) and code 3 (0.290)",
  ]
  expect complaints("measurements: 0.298", tolerance: 0)
    == ["cut 1 from the handle is doubtful: 0.298 isn't within 0 of any table entry"]
}

test "an unknown code is named" {
  expect complaints("codes: 1 9") == ["cut 2 from the handle has code 9, which isn't in the table"]
}

test "a wrong number of cuts comes first, and hides no other fault" {
  expect complaints("codes: 9", cut_count: 5) == [
    "the card has 1 cut, but the table says 5",
    "cut 1 from the handle has code 9, which isn't in the table",
  ]
  expect complaints("measurements: 0.320 0.260", cut_count: 1) == [
    "the card has 2 cuts, but the table says 1",
    "cuts 1 and 2 from the handle have codes 1 and 5, a step of 4, but the maximum is 2",
  ]
  expect complaints("codes:" + " 1".repeat(1200), cut_count: 1000)
    == ["the card has 1200 cuts, but the table says 1000"]
}

test "a line of cuts that can't be read isn't counted" {
  expect complaints("codes:", cut_count: 5) == ["the card has no cuts"]
  expect complaints("codes: 1,2", cut_count: 5)
    == [`"1,2" isn't a code: write a whole number such as 3, with no leading zero`]
}

test "good cards are converted around a bad one" {
  text = "card: A\ndirection: handle to tip\ncodes: 1 2\ncard:\ncard: C\ndirection: tip to handle\nmeasurements: 0.26"
  expect convert_cards(Job.for_cards(sample_table()), text) == Report {
    output: "card: A\ndirection: handle to tip\nmeasurements: 0.320 0.305\n\ncard: C\ndirection: tip to handle\ncodes: 5\n",
    mistakes: [Mistake { line: 4, message: "the card has no name" }],
  }
}

test "a file with no cards is a mistake" {
  expect convert_cards(Job.for_cards(sample_table()), each("", "# Nothing yet\n\n"))
    == Report { output: "", mistakes: [Mistake { line: none, message: "there are no cards" }] }
}

// Text that has a meaning in a file of cards.
const syntax: List<Text> = ["", "#", ":", " ", "\r", "\u{2028}", "\u{feff}", "card: ", "codes: 5"]

test "whatever its name, a printed card converts back to the same card" (start: Text, end: Text) {
  name = start + each(syntax) + end
  there = convert_cards(
    Job.for_cards(sample_table()),
    "card: {name}\ndirection: tip to handle\ncodes: 1 3 2\n",
  )
  back = convert_cards(Job.for_cards(sample_table()), there.output)
  expect back.output
    == there.output.replace("\nmeasurements: 0.320 0.290 0.305\n", "\ncodes: 1 3 2\n")
  expect there.output == "" or back.mistakes.is_empty()
}

table Line   | text: Str                  | is_cuts: Bool | is_skipped: Bool {
  name       | "card: A"                  | false         | false
  no_name    | "card:"                    | false         | false
  direction  | "direction: tip to handle" | false         | false
  codes      | "codes: 1 2"               | true          | false
  steep      | "CODES: 15"                | true          | false
  unreadable | "measurements: ?"          | true          | false
  mistyped   | "crad: B"                  | false         | false
  spoiled    | "# a\u{c}codes: 1"         | false         | false
  comment    | "# codes: 1"               | false         | true
  empty      | ""                         | false         | true
}

test "each line after a line of cuts begins a card or gets one complaint" (drawn: List<Line>) {
  start: List<Line> = each([], [:name, :direction], [:name, :direction, :codes])
  lines = start + drawn
  report = convert_cards(Job.for_cards(sample_table()), lines.map(line => "{line.text}\n").join(""))
  numbers = report.mistakes.filter_map(mistake => mistake.line)
  expect numbers.is_sorted()

  var is_after_cuts = false
  for at, line in lines {
    if line.is_skipped { continue }
    if is_after_cuts and line is not :name | :no_name {
      expect numbers.count(number => number == at + 1) == 1
    }

    is_after_cuts = line.is_cuts
  }
}
