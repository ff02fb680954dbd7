import server/scenarios { CommandResult, run_command, start_command, write_file }
import ./model
import ./samples { no_comment, no_direction, stray }
import ./command/example {
  converted_cards, example_cards, five_cuts, front_door, front_door_measured, front_door_stamped,
  workshop,
}
import ./command/harness { expect_run, with_tool }

test "cards come from a file or from standard input" with scenarios {
  with_tool(() => {
    expect run_command("table.txt cards.txt") == CommandResult { stdout: converted_cards }
    expect run_command(each("table.txt", "table.txt -"), input: example_cards)
      == CommandResult { stdout: converted_cards }
  })
}

test "mistakes name their file and line" with scenarios {
  stderr = """
    mistakes.txt:2: {no_direction}
    mistakes.txt:6: cut 1 from the handle is doubtful: 0.298 isn't within 0.002 of any table entry
    mistakes.txt:6: cuts 2 and 3 from the handle have codes 1 and 6, a step of 5, but the maximum is 4

    """
  with_tool(() => {
    expect run_command("table.txt mistakes.txt") == CommandResult { exit_code: 1, stderr }
  })
}

test "one rejected card makes the exit code 1, and the rest are still printed" with scenarios {
  with_tool(() => {
    expect run_command("table.txt", input: "card:\n" + example_cards) == CommandResult {
      exit_code: 1,
      stdout: converted_cards,
      stderr: "<stdin>:1: the card has no name\n",
    }

    expect run_command("table.txt", input: "")
      == CommandResult { exit_code: 1, stderr: "<stdin>: there are no cards\n" }
  })
}

test "a missing file or operand is refused" with scenarios {
  with_tool(() => {
    expect run_command(each("x cards.txt", "table.txt x"))
      == CommandResult { exit_code: 2, stderr: "bitting: \"x\": no such file or folder\n" }
    expect run_command("").exit_code == 2
    expect run_command("--help").stdout
      .contains(each("direction: handle to tip", "spacing from tip:", "--sheet", "codes: 352"))
  })
}

test "a byte that isn't UTF-8 spoils only its own card, and is harmless in a comment"
    with scenarios {
  with_tool(() => {
    write_file("cards.txt", concat(["# Caf", [0xe9], "\ncard: Caf", [0xe9], "\n", example_cards]))
    expect run_command("table.txt cards.txt") == CommandResult {
      exit_code: 1,
      stdout: converted_cards,
      stderr: "cards.txt:2: the name isn't UTF-8, or has U+FFFD, at character 4, after \"Caf\"\n",
    }
  })
}

test "a message doesn't pass escape codes on to the terminal" with scenarios {
  with_tool(() => {
    expect run_command(
      "table.txt",
      input: "card: A\ndirection: tip to handle\ncodes: \u{1b}[8m\n",
    ).stderr.starts_with("<stdin>:3: \"\u{fffd}[8m\" isn't a code")
  })
}

test "output that can't be written makes the exit code 3" with scenarios {
  with_tool(() => {
    process =
      start_command(each("table.txt cards.txt", "--sheet table.txt cards.txt", "--help", "-h"))
    process.close_output()
    expect process.wait_for_exit(1m) == 3
  })
}

test "a card that's held back for a mistyped line after it is named" with scenarios {
  cards = front_door + """

    crad: Back door
    direction: handle to tip
    codes: 1 2 3 4 5

    card: Shed
    direction: handle to tip
    codes: 0 4 4 0 1

    """
  expect_run(five_cuts, cards, CommandResult {
    exit_code: 1,
    stdout: "card: Shed\ndirection: handle to tip\nmeasurements: 0.335 0.275 0.275 0.335 0.320\n",
    stderr: "cards.txt:5: {stray}, so \"Front door\" is held back\n",
  })
}

test "a mistyped card is mentioned even if the one before it has a mistake" with scenarios {
  cards = """
    card: Shed
    direction: handle to tip
    codes: 3526A

    crad: Back door
    direction: handle to tip
    codes: 12345

    {front_door_stamped}
    """
  stderr = """
    cards.txt:3: "3526A" isn't a code: write a whole number such as 3, with no leading zero
    cards.txt:5: {stray}

    """
  expect_run(five_cuts, cards, CommandResult { exit_code: 1, stdout: front_door_measured, stderr })
}

test "each of several mistyped cards is mentioned once" with scenarios {
  mistyped = workshop.replace("card", "crad")
  stderr = """
    cards.txt:1: expected "card: NAME" to begin a card
    cards.txt:4: {stray}
    cards.txt:10: {stray}, so "Front door" is held back
    cards.txt:13: {stray}
    cards.txt:16: {stray} {no_comment("U+000B")}

    """
  cards = mistyped + mistyped + front_door + mistyped + mistyped + "# old\u{b}\n"
  expect_run(five_cuts, cards, CommandResult { exit_code: 1, stderr })
}

test "an invisible character in a name is named, with its place" with scenarios {
  cards = front_door_stamped.replace("Front", "Front\u{200e}") + front_door_stamped
  expect_run(five_cuts, cards, CommandResult {
    exit_code: 1,
    stdout: front_door_measured,
    stderr: "cards.txt:1: the name has a control character, U+200E, at character 6, after \"Front\"\n",
  })
}

fn expect_as_modeled(blank: model.Table, samples: [model.Sample], wants_sheets: Bool = false) {
  expected = model.expected_run(blank, samples, wants_sheets)
  write_file("table.txt", blank.text())
  expect run_command(
    if wants_sheets { "--sheet table.txt" } else { "table.txt" },
    input: expected.input,
  )
    == CommandResult {
      exit_code: expected.exit_code,
      stdout: expected.stdout,
      stderr: expected.stderr,
    }
}

test "matches a plain model" (blank: model.Table, first: model.Sample, rest: List<model.Sample>)
    with scenarios {
  with_tool(() => {
    for wants_sheets in [false, true] { expect_as_modeled(blank, [first] + rest, wants_sheets) }
  })
}

// Most generated cards have some fault, so this makes sure of the ones that convert.
test "matches the model on every card of three cuts" with scenarios {
  // The second table skips codes and lists them out of order, so a step isn't a distance between
  // its lines. The first falls and the second rises.
  (codes, depths) = each(([0, 1, 2, 3], [8, 5, 3, 1]), ([10, 2, 7, 9], [8, 1, 3, 5]))
  entries = List.filled_by(4, at => model.Entry { code: codes[at], depth: depths[at] })
  blank = model.Table {
    first: entries[0],
    rest: entries[1..],
    tolerance: each(0, 1),
    max_step: 2,
    cut_count: each(none, 3),
  }

  starts_at_tip = each(true, false)
  (is_measured, is_stamped) = each((true, false), (false, false), (false, true))
  samples = List.filled_by(1000, n => model.Sample {
    starts_at_tip,
    is_measured,
    is_stamped,
    first: n / 100,
    rest: [n / 10 % 10, n % 10],
  })

  with_tool(() => expect_as_modeled(blank, samples))
}

test "matches the model on sheets, for each end of the spacing and of the card" with scenarios {
  count = each(1, 2, 3)
  blank = model.Table {
    first: model.Entry { code: 10, depth: 8 },
    rest: [model.Entry { code: 2, depth: 1 }, model.Entry { code: 7, depth: 4 }],
    tolerance: 1,
    max_step: 5,
    cut_count: none,
    spacing: model.Spacing { starts_at_tip: each(true, false), count, zeros: each(0, 12) },
  }

  starts_at_tip = each(true, false)
  (is_measured, is_stamped) = each((true, false), (false, false), (false, true))

  // As measurements, these are exact, worn or doubtful. As codes, they're all three and one
  // unknown.
  cuts: [model.Depth] = [1, 3, 6, 8]
  samples = List.filled_by(4.pow(count), n => model.Sample {
    starts_at_tip,
    is_measured,
    is_stamped,
    first: cuts[n % 4],
    rest: [cuts[n / 4 % 4], cuts[n / 16]][..count - 1],
  })

  with_tool(() => expect_as_modeled(blank, samples, wants_sheets: true))
}

test "matches the model on every order of four depths, with ties" with scenarios {
  entries = [7, 0, 10, 2].map(code => model.Entry { code, depth: each(0..4) })
  blank = model.Table {
    first: entries[0],
    rest: entries[1..],
    tolerance: 0,
    max_step: 12,
    cut_count: none,
  }

  sample = model.Sample { starts_at_tip: true, is_measured: false, first: 0, rest: [1, 2, 3] }
  with_tool(() => expect_as_modeled(blank, [sample]))
}
