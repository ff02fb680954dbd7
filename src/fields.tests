test "lines keep their numbers when comments and blank lines are skipped" {
  expect read("# note\n\n  # a: b\nCard: Flat #4: Rear\nstray\n") == [
    Field { line: 4, label: "Card", value: "Flat #4: Rear" },
    Field { line: 5, label: "", value: "stray" },
  ]
}

test "spacing, a byte-order mark and CR LF make no difference" {
  expect read("\u{feff} Max \t Step :\t1   2 \r\n")
    == [Field { line: 1, label: "Max Step", value: "1 2" }]
}
