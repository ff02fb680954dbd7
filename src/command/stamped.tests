// Codes that are run together, as they're stamped on a key.
import server/scenarios { CommandResult }
import ./example {
  any_cuts, entries_up_to_9, entry_lines, five_distances, front_door, front_door_measured,
  front_door_stamped, limit_lines, spacing_line, workshop, workshop_coded,
}
import ./harness { expect_run }

const up_to_code_12 = "tolerance: 0.002\nmax step: 7\n"
  + entries_up_to_9
  + "code 10: 0.185\ncode 11: 0.170\ncode 12: 0.155\n"

test "a file may have cards with their codes stamped, and with them spaced" with scenarios {
  cards = [front_door_stamped, front_door.replace("Front door", "Spare"), workshop].join("\n")
  spare_measured = front_door_measured.replace("Front door", "Spare")
  stdout = [front_door_measured, spare_measured, workshop_coded].join("\n")
  expect_run(five_distances, cards, CommandResult { stdout })
}

test "a stamped 0 is a cut, even at the front" with scenarios {
  cards = """
    card: Gate
    direction: tip to handle
    codes: 03523

    card: Shed
    direction: handle to tip
    codes: 00003

    card: Cabinet
    direction: handle to tip
    codes: 4

    """
  stdout = """
    card: Gate
    direction: tip to handle
    measurements: 0.335 0.290 0.260 0.305 0.290

    card: Shed
    direction: handle to tip
    measurements: 0.335 0.335 0.335 0.335 0.290

    card: Cabinet
    direction: handle to tip
    measurements: 0.275

    """
  expect_run(any_cuts, cards, CommandResult { stdout })
}

test "a stamped card gets a sheet" with scenarios {
  stdout = """
    sheet: Workshop
    gauged: tip to handle
    rows: handle to tip, the reverse of the card
    from handle  depth  code  card cut
    0.231        0.335  0     5
    0.387        0.275  4     4
    0.543        0.260  5     3
    0.699        0.290  3     2
    0.855        0.320  1     1

    """
  cards = "card: Workshop\ndirection: tip to handle\ncodes: 13540\n"
  expect_run(five_distances, cards, CommandResult { stdout }, "--sheet")
}

test "a stamped card's digits are counted as its cuts" with scenarios {
  cards = "card: Short\ndirection: handle to tip\ncodes: 3526\n\n" + front_door_stamped
  expect_run(five_distances, cards, CommandResult {
    exit_code: 1,
    stdout: front_door_measured,
    stderr: "cards.txt:3: the card has 4 cuts, but the table says 5\n",
  })
}

test "a stamped card gets the usual complaints about its steps and codes" with scenarios {
  (cards, stderr) = each(
    (
      "card: Steep\ndirection: tip to handle\ncodes: 21644\n",
      "cards.txt:3: cuts 2 and 3 from the tip have codes 1 and 6, a step of 5, but the maximum is 4\n",
    ),
    (
      "card: Deep\ndirection: handle to tip\ncodes: 35294\n",
      "cards.txt:3: cut 4 from the handle has code 9, which isn't in the table\n",
    ),
  )
  expect_run(five_distances, cards, CommandResult { exit_code: 1, stderr }, each("", "--sheet"))
}

test "several words, or a word with a letter in it, aren't a stamped bitting" with scenarios {
  cards = """
    card: Split
    direction: handle to tip
    codes: 35 264

    card: Padded
    direction: handle to tip
    codes: 03 5

    card: Lettered
    direction: handle to tip
    codes: 3526A

    {front_door_stamped}
    """
  stderr = """
    cards.txt:3: cut 1 from the handle has code 35, which isn't in the table
    cards.txt:3: cut 2 from the handle has code 264, which isn't in the table
    cards.txt:7: "03" isn't a code: write a whole number such as 3, with no leading zero
    cards.txt:11: "3526A" isn't a code: write a whole number such as 3, with no leading zero

    """
  expected = CommandResult { exit_code: 1, stdout: front_door_measured, stderr }
  expect_run(any_cuts, cards, expected)
}

test "measurements are never run together" with scenarios {
  expect_run(
    "tolerance: 2\nmax step: 4\ncode 1: 320\ncode 2: 305\ncode 3: 290\n",
    "card: Cam lock\ndirection: handle to tip\nmeasurements: 320\n",
    CommandResult { stdout: "card: Cam lock\ndirection: handle to tip\ncodes: 1\n" },
  )
}

test "a key whose only cut is code 10 converts back to the same key" with scenarios {
  table_text = any_cuts + "code 10: 0.185\n" + each("", "cuts: 1\n", "spacing from tip: 0.2\n")
  measured = "card: Cam lock\ndirection: handle to tip\nmeasurements: 0.185\n"
  coded = "card: Cam lock\ndirection: handle to tip\ncodes: 10\n"
  (cards, stdout) = each((measured, coded), (coded, measured))
  expect_run(table_text, cards, CommandResult { stdout })
}

test "a stamped bitting that may have a code above 9 in it is refused" with scenarios {
  cards = """
    card: Desk
    direction: handle to tip
    codes: 31042
    card: Safe
    direction: handle to tip
    codes: 101112
    card: Desk spaced
    direction: handle to tip
    codes: 3 10 4 2
    {front_door_stamped}card: Cam
    direction: handle to tip
    codes: 12

    """
  stdout = """
    card: Desk spaced
    direction: handle to tip
    measurements: 0.290 0.185 0.275 0.305

    {front_door_measured}
    card: Cam
    direction: handle to tip
    measurements: 0.155

    """
  stderr = """
    cards.txt:3: "31042" may have a code above 9 in it: write the codes with spaces
    cards.txt:6: "101112" may have a code above 9 in it: write the codes with spaces

    """
  expect_run(up_to_code_12, cards, CommandResult { exit_code: 1, stdout, stderr })
}

test "a table that says how many cuts a key has settles a stamped bitting" with scenarios {
  expect_run(
    up_to_code_12 + each("cuts: 5\n", spacing_line),
    "card: Desk\ndirection: handle to tip\ncodes: 31042\n",
    CommandResult {
      stdout: "card: Desk\ndirection: handle to tip\nmeasurements: 0.290 0.320 0.335 0.275 0.305\n",
    },
  )
}

test "with a spacing of two cuts, 10 is two cuts even if the table has a code 10" with scenarios {
  table = limit_lines + "spacing from tip: 0.2 0.35\n" + entry_lines + "code 10: 0.185\n"
  cards = "card: Cam lock\ndirection: handle to tip\ncodes: 10\n"
  stdout = """
    sheet: Cam lock
    gauged: handle to tip
    rows: tip to handle, the reverse of the card
    from tip  depth  code  card cut
    0.2       0.335  0     2
    0.35      0.320  1     1

    """
  expect_run(table, cards, CommandResult { stdout }, "--sheet")
}
