// A comment never hides a card or a table's line.
import server/scenarios { CommandResult, run_command, write_file }
import ../samples { no_comment, no_direction, stray }
import ./example {
  any_cuts, converted_cards, entry_lines, example_cards, five_cuts, front_door, front_door_measured,
  front_door_stamped, limit_lines, workshop,
}
import ./harness { expect_run, with_tool }

// Every way that Unicode has to begin a new line, whether or not this program takes it as one.
const line_breaks: List<Text> = [
  "\n",
  "\r\n",
  "\r",
  "\u{b}",
  "\u{c}",
  "\u{85}",
  "\u{2028}",
  "\u{2029}",
]

test "a comment doesn't swallow the cards after it, however their lines end" with scenarios {
  with_tool(() => {
    added = "# From the other shop\n{example_cards}".replace("\n", each("\r", "\u{2028}"))
    expect run_command("table.txt", input: example_cards + added)
      == CommandResult { stdout: converted_cards + "\n" + converted_cards }
  })
}

test "a comment with a vertical tab in it doesn't hide a card" with scenarios {
  hidden = "# old\ncard: Back door\ndirection: handle to tip\ncodes: 12345\n".replace("\n", "\u{b}")
  expect_run(five_cuts, hidden + "\n" + front_door_stamped, CommandResult {
    exit_code: 1,
    stdout: front_door_measured,
    stderr: "cards.txt:1: expected \"card: NAME\" to begin a card {no_comment("U+000B")}\n",
  })
}

test "a comment with U+0085 in it doesn't hide a table's line" with scenarios {
  stderr = `table.txt:3: expected "tolerance:", "max step:", "cuts:", "spacing from handle:", `
    + `"spacing from tip:" or an entry such as "code 3: 0.290" `
    + "{no_comment("U+0085")}\n"
  expect_run(
    limit_lines + "# five pins\u{85}cuts: 5\n" + entry_lines,
    "card: Shed\ndirection: handle to tip\ncodes: 3 5 2\n",
    CommandResult { exit_code: 2, stderr },
  )
}

test "a comment with a form feed in it holds back the card that it's in or follows" with scenarios {
  (at, complaint) = each(
    (1, no_direction),
    (2, `expected "codes:" or "measurements:"`),
    (3, "{stray}, so \"Workshop\" is held back"),
  )

  var lines = workshop.lines().map(line => "{line}\n")
  lines.insert(at, each("#\u{c}\n", " # old\u{c}codes: 1\u{b}\n"))
  expect_run(five_cuts, lines.join("") + front_door, CommandResult {
    exit_code: 1,
    stdout: front_door_measured,
    stderr: "cards.txt:{at + 1}: {complaint} {no_comment("U+000C")}\n",
  })
}

test "no comment hides a card or a table's line while the command exits with 0" (note: Text)
    with scenarios {
  comment = each("#", " \u{c}\u{feff}# ")
    + note.char_list().filter(char => char >= ' ').map(char => "{char}").join("")
  with_tool(() => {
    for line_break in line_breaks {
      write_file("table.txt", five_cuts)
      added = "{comment}\n{front_door}".replace("\n", line_break) + "\n"
      for cards in [added + front_door, front_door + added] {
        run = run_command("table.txt", input: cards)
        expect run.exit_code != 0 or run.stdout == front_door_measured + "\n" + front_door_measured
      }

      write_file("table.txt", "{comment}{line_break}cuts: 4\n" + any_cuts)
      expect run_command("table.txt", input: front_door).exit_code != 0
    }
  })
}

test "a form feed spoils a comment only after its #" with scenarios {
  cards = "card: Shed\ndirection: handle to tip\ncodes: 12345\n# page\u{c}2\n\u{c}# page 3\n"
  expect_run(five_cuts, cards + front_door_stamped, CommandResult {
    exit_code: 1,
    stdout: front_door_measured,
    stderr: "cards.txt:4: {stray}, so \"Shed\" is held back {no_comment("U+000C")}\n",
  })
}
