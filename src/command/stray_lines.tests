// Lines that come after a line of cuts, and don't begin a card.
import server/scenarios { CommandResult }
import ../samples { no_comment, stray }
import ./example { five_cuts, front_door, front_door_measured, front_door_stamped, workshop }
import ./harness { expect_run }

test "a card that's held back for a mistyped line after it is named" with scenarios {
  cards = front_door + """

    crad: Back door
    direction: handle to tip
    codes: 1 2 3 4 5

    card: Shed
    direction: handle to tip
    codes: 0 4 4 0 1

    """
  expect_run(five_cuts, cards, CommandResult {
    exit_code: 1,
    stdout: "card: Shed\ndirection: handle to tip\nmeasurements: 0.335 0.275 0.275 0.335 0.320\n",
    stderr: "cards.txt:5: {stray}, so \"Front door\" is held back\n",
  })
}

test "a mistyped card is mentioned even if the one before it has a mistake" with scenarios {
  cards = """
    card: Shed
    direction: handle to tip
    codes: 3526A

    crad: Back door
    direction: handle to tip
    codes: 12345

    {front_door_stamped}
    """
  stderr = """
    cards.txt:3: "3526A" isn't a code: write a whole number such as 3, with no leading zero
    cards.txt:5: {stray}

    """
  expect_run(five_cuts, cards, CommandResult { exit_code: 1, stdout: front_door_measured, stderr })
}

test "each of several mistyped cards is mentioned once" with scenarios {
  mistyped = workshop.replace("card", "crad")
  stderr = """
    cards.txt:1: expected "card: NAME" to begin a card
    cards.txt:4: {stray}
    cards.txt:10: {stray}, so "Front door" is held back
    cards.txt:13: {stray}
    cards.txt:16: {stray} {no_comment("U+000B")}

    """
  cards = mistyped + mistyped + front_door + mistyped + mistyped + "# old\u{b}\n"
  expect_run(five_cuts, cards, CommandResult { exit_code: 1, stderr })
}

test "only the first stray line names the card that's held back" with scenarios {
  cards = """
    card: Shed
    direction: handle to tip
    codes: 12345
    crad: Gate
    direction: tip to handle
    Measurements: 0.320 0.320 0.320 0.320 0.320

    # spare
    cadr: Till
    direction: handle to tip
    codes: 11111
    {front_door_stamped}
    """
  stderr = """
    cards.txt:4: {stray}, so "Shed" is held back
    cards.txt:9: {stray}

    """
  expect_run(five_cuts, cards, CommandResult { exit_code: 1, stdout: front_door_measured, stderr })
}
