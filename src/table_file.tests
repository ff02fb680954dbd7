import ./samples { measured, sample_table }

const limits = "tolerance: 0.002\nmax step: 2\n"

fn mistake_in(text: Str) -> (Int?, Text) {
  _ = read(text) catch mistake { return (mistake.line, mistake.message) }
  panic("the table was accepted")
}

test "a table's lines can come in any order" {
  text = """
    # A sample
    code 5: 0.260
    Max step: 2
    code 1: 0.320
    code 2: 0.305
    tolerance: .002
    CODE 4: 0.275
    code 3: 0.290
    """
  expect read(text) == sample_table()
}

test "nothing in a table has a default" {
  expect mistake_in("code 1: 1\nmax step: 2") == (none, `the table has no "tolerance:" line`)
  expect mistake_in("code 1: 1\ntolerance: 2") == (none, `the table has no "max step:" line`)
  expect mistake_in(limits) == (none, `the table has no entries, such as "code 3: 0.290"`)
}

test "nothing in a table is given twice" {
  expect mistake_in(limits + "code 1: 1\ncode 1: 2") == (4, "code 1 is already in the table")
  expect mistake_in(limits + "code 1: 1\ntolerance: 1")
    == (4, `"tolerance" was already given on line 1`)
  expect mistake_in(limits + "code 1: 1\nmax step: 2")
    == (4, `"max step" was already given on line 2`)
}

test "a table may give the number of cuts once, on any line" {
  var lines: List<Text> = ["tolerance: 0", "code 1: 1", "max step: 2"]
  expect read(lines.join("\n")).cut_count is none

  count = each(1, 5, 12)
  lines.insert(each(0..4), "Cuts: {count}")
  expect read(lines.join("\n")).cut_count == count
  expect mistake_in(limits + "cuts: 5\ncode 1: 1\ncuts: {count}")
    == (5, `"cuts" was already given on line 3`)
}

test "the number of cuts is a whole number from 1" {
  word = each("", "0", "-1", "+5", "5.0", "5 6", "five", "9223372036854775808")
  expect mistake_in(limits + "cuts: {word}\ncode 1: 1")
    == (3, "\"{word}\" isn't a number of cuts: write a whole number from 1")
}

test "a line that can't be read is pointed to" {
  expected = `expected "tolerance:", "max step:", "cuts:", "spacing from handle:", `
    + `"spacing from tip:" or an entry such as "code 3: 0.290"`
  expect mistake_in(
    limits + each("code 1 0.3", "1: 0.3", "code: 0.3", "macs: 7", "spacing from shoulder: 1")
  ) == (3, expected)
  expect mistake_in(limits + "code A: 0.3")
    == (3, `"A" isn't a code: write a whole number such as 3, with no leading zero`)
  expect mistake_in("code 1: 1\ntolerance: 0\nmax step: -1")
    == (3, `"-1" isn't a maximum step: write a whole number such as 7`)
}

test "of several mistakes, the first in the file is reported" {
  later = each("code A: 1", "tolerance: y", "max step: y", "stray", "")
  expect mistake_in(each("tolerance: x", "max step: x", "code 1: x") + "\n{later}").0 == 1
  expect mistake_in(limits + each("tolerance: 1", "max step: 1") + "\n{later}").0 == 3
}

test "an entry and the tolerance are each one measurement" {
  word = each("", "-0.3", "0.3 0.4", "0.3in")
  message = "\"{word}\" isn't a measurement: write a number such as 0.290, "
    + "with up to 9 digits on each side of the point"
  expect mistake_in(limits + "code 1: {word}") == (3, message)
  expect mistake_in("code 1: 1\ntolerance: {word}\nmax step: 1") == (2, message)
}

test "a table's order is judged only once it has no other mistake" {
  equal = "code 1: 0.3\ncode 2: .30\n"
  expect mistake_in(equal + limits)
    == (
      2,
      "code 2 (.30) follows code 1 (0.3), but the measurements must all rise, or all fall, with the code",
    )
  expect mistake_in(equal + limits + each("cuts: 0", "code 1: 1", "code 3: x")).0 == 5
  expect mistake_in(equal + "max step: 2") == (none, `the table has no "tolerance:" line`)
}

test "the least difference keeps the order, between the least and the greatest codes" {
  last = each("9223372036.854775807", "9223372036.854775805")
  text = limits + "code 0: 9223372036.854775806\ncode 9223372036854775807: {last}"
  expect read(text).depths.size == 2
}

test "a spacing may be on any line, and gives the number of cuts" {
  direction = each(Direction.all)
  var lines: List<Text> = ["tolerance: 0", "code 1: 1", "max step: 2", each("", "cuts: 3")]
  expect read(lines.join("\n")).spacing is none

  lines.insert(each(0..5), "Spacing  From {direction.start.upper_ascii()}: 0 9.5  10.00")
  table = read(lines.join("\n"))
  expect table.cut_count == 3
  expect table.spacing
    == Spacing { direction, distances: ["0", "9.5", "10.00"].map(word => measured(word)) }
}

test "a spacing is one or more measurements, each greater than the one before" {
  start = limits + "spacing from {each("handle", "tip")}: "
  rule = "but each distance must be greater than the one before"
  expect mistake_in(start) == (3, "the spacing has no distances")
  expect mistake_in(start + "0.2 0.387 .3870 0.6") == (3, ".3870 follows 0.387, {rule}")
  expect mistake_in(start + "3 2 1") == (3, "2 follows 3, {rule}")
  expect mistake_in(start + "1 10 9") == (3, "9 follows 10, {rule}")

  word = each("-1", "2,3", "2mm", "2.0000000001")
  expect mistake_in(start + "1 {word}") == mistake_in(limits + "code 1: {word}")
}

test "a table has only one spacing, of either kind" {
  first = "spacing from {each("handle", "tip")}: 1 2\n"
  second = "spacing from {each("handle", "tip")}: {each("1 2", "x")}\n"
  expect mistake_in(first + limits + second) == (4, "the spacing was already given on line 1")
}

test "the end that a spacing starts from is never guessed" {
  expected = `expected "spacing from handle:" or "spacing from tip:", `
    + "since a guess could produce a backward key"
  expect mistake_in(limits + each("spacing: 1 2", "Spacing :")) == (3, expected)
}

test "a spacing that disagrees with the number of cuts is refused at its own line" {
  expect mistake_in("cuts: 2\nspacing from tip: 1\ncode 1: 1\n" + limits)
    == (2, `the spacing has 1 distance, but "cuts:" says 2`)
  expect mistake_in("spacing from handle: 1 2\ncuts: 1\ncode 1: 1\n" + limits)
    == (1, `the spacing has 2 distances, but "cuts:" says 1`)
}

test "that's judged after the lines and what's left out, and before the order" {
  counts = "spacing from tip: 1\ncuts: 2\n"
  expect mistake_in(counts + limits + "code 1: x").0 == 5
  expect mistake_in(counts + each(limits, "code 1: 1\ntolerance: 0", "code 1: 1\nmax step: 2")).0
    is none
  expect mistake_in("code 1: 1\ncode 2: 1\n" + counts + limits).0 == 3
}
