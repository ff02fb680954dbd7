// Which tables are used, and what's said about the rest.
import server/scenarios { CommandResult, run_command, write_file }
import ./example {
  any_cuts, entry_lines, example_table, five_cuts, five_distances, front_door, front_door_stamped,
  limit_lines, spacing_line,
}
import ./harness { expect_run, with_tool }

const out_of_order = "but the measurements must all rise, or all fall, with the code"

test "nothing is converted with a faulty table" with scenarios {
  with_tool(() => {
    write_file("table.txt", example_table + "code 6: 0.230\n")
    expect run_command("table.txt cards.txt")
      == CommandResult { exit_code: 2, stderr: "table.txt:14: code 6 is already in the table\n" }
  })
}

test "a table that says a key has no cuts is refused" with scenarios {
  stderr = "table.txt:3: \"0\" isn't a number of cuts: write a whole number from 1\n"
  expect_run(limit_lines + "cuts: 0\n" + entry_lines, front_door, CommandResult {
    exit_code: 2,
    stderr,
  })
}

test "a slip that puts the table out of order isn't used" with scenarios {
  slipped = any_cuts.replace("0.290", "0.920")
  stderr = "table.txt:6: code 3 (0.920) follows code 1 (0.320) and code 2 (0.305), {out_of_order}\n"
  expect_run(slipped, front_door, CommandResult { exit_code: 2, stderr })
}

test "equal measurements are out of order, however they're spelled" with scenarios {
  expect_run(
    "code 3: .29\ncode 1: 0.320\ncode 2: 0.290\ncode 4: 0.275\n" + limit_lines,
    "card: Desk\ndirection: handle to tip\ncodes: 1 4\n",
    CommandResult {
      exit_code: 2,
      stderr: "table.txt:1: code 3 (.29) follows code 1 (0.320) and code 2 (0.290), {out_of_order}\n",
    },
  )
}

test "counts that disagree are reported ahead of a slip in the order" with scenarios {
  slipped = any_cuts.replace("0.290", "0.920") + spacing_line + "cuts: 6\n"
  stderr = "table.txt:10: the spacing has 5 distances, but \"cuts:\" says 6\n"
  expect_run(slipped, front_door, CommandResult { exit_code: 2, stderr })
}

test "a table may rise, skip codes and have tolerances that overlap" with scenarios {
  rising = "code 10: 2.5\ncode 1: 0.5\ntolerance: 0.15\ncode 4: 1.1\nmax step: 6\ncode 2: 0.7\n"
  cards = """
    card: Desk
    direction: handle to tip
    codes: 1 4 10
    card: Locker
    direction: tip to handle
    measurements: 0.45 0.75
    card: Till
    direction: handle to tip
    measurements: 0.6

    """
  stdout = """
    card: Desk
    direction: handle to tip
    measurements: 0.5 1.1 2.5

    card: Locker
    direction: tip to handle
    codes: 1 2

    """
  stderr = "cards.txt:9: cut 1 from the handle is doubtful: "
    + "0.6 is within 0.15 of code 1 (0.5) and code 2 (0.7)\n"
  expect_run(rising, cards, CommandResult { exit_code: 1, stdout, stderr })
}

test "a repeat is refused before its value is read, and ahead of any later mistake" with scenarios {
  (table, complaint) = each(
    (five_cuts + "MAX  Step: x\n", `11: "max step" was already given on line 2`),
    (
      five_distances + "spacing from tip: 0.2 0.4 0.6 0.8 1.0\n",
      "11: the spacing was already given on line 3",
    ),
    (
      "tolerance: 0.002\n" + entry_lines + "code 2: 0.305\ncuts: 0\n",
      "9: code 2 is already in the table",
    ),
  )
  expect_run(table, front_door_stamped, CommandResult {
    exit_code: 2,
    stderr: "table.txt:{complaint}\n",
  })
}
