// The tests in this folder, and those in main.tests, run the real main on a simulated machine.
// There's a file here for each subject.
import server/scenarios { CommandResult, run_command, write_file }
import ../main
import ./example { example_cards, example_mistakes, example_table }

// The machine starts with the example's three files.
pub fn with_tool(scene: fn()) {
  files: [(Str, [u8])] = [
    ("table.txt", example_table),
    ("cards.txt", example_cards),
    ("mistakes.txt", example_mistakes),
  ]
  scenarios.run(main.main, autostart: false, files: files, scene)
}

pub fn expect_run(table: Str, cards: Str, expected: CommandResult, options: Str = "") {
  with_tool(() => {
    write_file("table.txt", table)
    write_file("cards.txt", cards)
    expect run_command("{options} table.txt cards.txt".trim()) == expected
  })
}
