// Names that aren't safe to print.
import server/scenarios { CommandResult, run_command, write_file }
import ./example {
  converted_cards, example_cards, five_cuts, front_door_measured, front_door_stamped,
}
import ./harness { expect_run, with_tool }

test "a byte that isn't UTF-8 spoils only its own card, and is harmless in a comment"
    with scenarios {
  with_tool(() => {
    write_file("cards.txt", concat(["# Caf", [0xe9], "\ncard: Caf", [0xe9], "\n", example_cards]))
    expect run_command("table.txt cards.txt") == CommandResult {
      exit_code: 1,
      stdout: converted_cards,
      stderr: "cards.txt:2: the name isn't UTF-8, or has U+FFFD, at character 4, after \"Caf\"\n",
    }
  })
}

test "an invisible character in a name is named, with its place" with scenarios {
  cards = front_door_stamped.replace("Front", "Front\u{200e}") + front_door_stamped
  expect_run(five_cuts, cards, CommandResult {
    exit_code: 1,
    stdout: front_door_measured,
    stderr: "cards.txt:1: the name has a control character, U+200E, at character 6, after \"Front\"\n",
  })
}
