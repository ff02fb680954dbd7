// Files from other editors, with their own line endings, marks and spaces.
import server/scenarios { CommandResult, run_command, write_file }
import ../samples { stray }
import ./example {
  any_cuts, converted_cards, example_cards, five_cuts, front_door, front_door_measured,
}
import ./harness { expect_run, with_tool }

test "a complaint has its line's number, with LF or CR LF endings" with scenarios {
  ending = each("\n", "\r\n")
  cards = "card: Shed\ndirection: handle to tip\ncodes: 1 6 4\n" + front_door
  expect_run(any_cuts.replace("\n", ending), cards.replace("\n", ending), CommandResult {
    exit_code: 1,
    stdout: front_door_measured,
    stderr: "cards.txt:3: cuts 1 and 2 from the handle have codes 1 and 6, a step of 5, "
      + "but the maximum is 4\n",
  })
}

test "a carriage return doesn't add the next line to a card's cuts" with scenarios {
  with_tool(() => {
    expect run_command("table.txt", input: "card: A\ndirection: tip to handle\ncodes: 1 2\r3 4\n")
      == CommandResult { exit_code: 1, stderr: "<stdin>:4: {stray}, so \"A\" is held back\n" }
  })
}

test "files that each begin with a byte-order mark can be joined" with scenarios {
  with_tool(() => {
    saved = "\u{feff}" + each("", "# Cards\n") + example_cards
    expect run_command("table.txt", input: saved + saved)
      == CommandResult { stdout: converted_cards + "\n" + converted_cards }
  })
}

test "a no-break space counts as a space in both files" with scenarios {
  expect_run(
    five_cuts.replace("max step: ", "max\u{a0}step:\u{a0}").replace("code 3", "code\u{a0}3"),
    "card:\u{a0}Front\u{a0} door\ndirection: handle\u{a0}to\u{a0}tip\n"
      + "codes: 3\u{a0}5\u{a0}\u{a0}2 6 4\u{a0}\n",
    CommandResult { stdout: front_door_measured },
  )
}

test "lines are numbered through any mix of endings and byte-order marks" with scenarios {
  input = "\u{feff}# Old shop\rcard: Front door\rdirection: handle to tip\rcodes: 35264\r\n"
    + "\u{feff}card: Shed\u{2028}direction: tip to handle\u{2029}codes: 1 2 3 4 7\n"
  with_tool(() => {
    write_file("table.txt", five_cuts)
    expect run_command("table.txt -", input: input) == CommandResult {
      exit_code: 1,
      stdout: front_door_measured,
      stderr: "<stdin>:7: cut 5 from the tip has code 7, which isn't in the table\n",
    }
  })
}
