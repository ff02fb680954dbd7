// What the table allows of a card's cuts.
import server/scenarios { CommandResult }
import ./example {
  any_cuts, converted_cards, five_cuts, front_door, spacing_line, workshop, workshop_coded,
}
import ./harness { expect_run }

test "a card with fewer or more cuts than the table says is refused" with scenarios {
  cards = front_door + """
    card: Shed
    direction: handle to tip
    codes: 3 5 2
    card: Gate
    direction: tip to handle
    measurements: 0.320 0.290 0.260 0.275 0.335 0.335
    {workshop}
    """
  stderr = """
    cards.txt:6: the card has 3 cuts, but the table says 5
    cards.txt:9: the card has 6 cuts, but the table says 5

    """
  expect_run(five_cuts, cards, CommandResult { exit_code: 1, stdout: converted_cards, stderr })
}

test "a spacing says how many cuts a key has" with scenarios {
  expect_run(
    any_cuts + spacing_line,
    "card: Shed\ndirection: handle to tip\ncodes: 3 5 2 6 4 4\n" + workshop,
    CommandResult {
      exit_code: 1,
      stdout: workshop_coded,
      stderr: "cards.txt:3: the card has 6 cuts, but the table says 5\n",
    },
  )
}

test "a cut may be at the edge of the tolerance, but no further" with scenarios {
  cards = """
    card: At the edge
    direction: tip to handle
    measurements: 0.337 0.273 0.333 0.277 0.243
    card: Past it
    direction: tip to handle
    measurements: 0.337 0.272999999 0.333 0.277 0.243

    """
  expect_run(five_cuts, cards, CommandResult {
    exit_code: 1,
    stdout: "card: At the edge\ndirection: tip to handle\ncodes: 0 4 0 4 6\n",
    stderr: "cards.txt:6: cut 2 from the tip is doubtful: "
      + "0.272999999 isn't within 0.002 of any table entry\n",
  })
}
