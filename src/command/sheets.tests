// The cutting sheets that --sheet prints.
import server/scenarios { CommandResult, run_command, write_file }
import ../samples { no_direction }
import ./example {
  entry_lines, five_cuts, five_distances, front_door, front_door_measured, limit_lines,
  spacing_line,
}
import ./harness { expect_run, with_tool }

const front_door_sheet = """
  sheet: Front door
  gauged: handle to tip
  rows: handle to tip, as on the card
  from handle  depth  code  card cut
  0.231        0.290  3     1
  0.387        0.260  5     2
  0.543        0.305  2     3
  0.699        0.245  6     4
  0.855        0.275  4     5

  """

const workshop_sheet = """
  sheet: Workshop
  gauged: tip to handle
  rows: handle to tip, the reverse of the card
  from handle  depth  code  card cut  measured
  0.231        0.335  0     5         0.335
  0.387        0.275  4     4         0.277
  0.543        0.260  5     3         .260
  0.699        0.290  3     2         0.289
  0.855        0.320  1     1         0.321

  """

test "--sheet prints a sheet in place of each card" with scenarios {
  with_tool(() => {
    expect run_command(each("--sheet table.txt cards.txt", "table.txt cards.txt --sheet"))
      == CommandResult { stdout: front_door_sheet + "\n" + workshop_sheet }
  })
}

test "a key's sheet has the same depth at each distance, from either end" with scenarios {
  table_text = """
    code 10: 2.50000
    code 1: .5
    Spacing  From Tip: 2 9.5 13.3000000 17.10
    tolerance: 0.05
    code 4: 1.1
    max step: 6
    code 2: 0.7

    """
  input = """
    card: Desk
    direction: tip to handle
    codes: 1 4 10 4
    card: Desk again
    direction: handle to tip
    codes: 4 10 4 1
    card: Locker
    direction: tip to handle
    measurements: 0.45 0.75 .7 1.1

    """
  stdout = """
    sheet: Desk
    gauged: tip to handle
    rows: tip to handle, as on the card
    from tip    depth    code  card cut
    2           .5       1     1
    9.5         1.1      4     2
    13.3000000  2.50000  10    3
    17.10       1.1      4     4

    sheet: Desk again
    gauged: handle to tip
    rows: tip to handle, the reverse of the card
    from tip    depth    code  card cut
    2           .5       1     4
    9.5         1.1      4     3
    13.3000000  2.50000  10    2
    17.10       1.1      4     1

    sheet: Locker
    gauged: tip to handle
    rows: tip to handle, as on the card
    from tip    depth  code  card cut  measured
    2           .5     1     1         0.45
    9.5         0.7    2     2         0.75
    13.3000000  0.7    2     3         .7
    17.10       1.1    4     4         1.1

    """
  with_tool(() => {
    write_file("table.txt", table_text)
    expect run_command("--sheet table.txt", input: input) == CommandResult { stdout }
  })
}

test "a card that's refused gets its usual complaints, and no sheet" with scenarios {
  cards = """
    card: Gate
    direction: tip to handle
    codes: 1 6 4 4 4
    card: Shed
    direction: handle to tip
    codes: 3 5 2
    card: Till
    direction: handle to tip
    measurements: 0.298 0.290 0.290 0.290 0.290
    {front_door}card: Cellar
    codes: 1 2 3 4 5

    """
  stderr = """
    cards.txt:3: cuts 1 and 2 from the tip have codes 1 and 6, a step of 5, but the maximum is 4
    cards.txt:6: the card has 3 cuts, but the table says 5
    cards.txt:9: cut 1 from the handle is doubtful: 0.298 isn't within 0.002 of any table entry
    cards.txt:14: {no_direction}

    """
  (options, stdout) = each(("--sheet", front_door_sheet), ("", front_door_measured))
  expected = CommandResult { exit_code: 1, stdout, stderr }
  expect_run(five_distances, cards, expected, options)
}

test "--sheet needs a spacing, and says so before the cards are read" with scenarios {
  stderr = "table.txt: the table has no spacing, which --sheet needs\n"
  with_tool(() => {
    write_file("table.txt", five_cuts)
    write_file("cards.txt", front_door)
    expect run_command("--sheet table.txt {each("cards.txt", "missing.txt")}")
      == CommandResult { exit_code: 2, stderr }
  })
}

test "no sheet is printed by a spacing that repeats a distance, or names no end" with scenarios {
  (line, complaint) = each(
    (
      spacing_line.replace("0.543", ".3870"),
      ".3870 follows 0.387, but each distance must be greater than the one before",
    ),
    (
      spacing_line.replace(" from handle", ""),
      `expected "spacing from handle:" or "spacing from tip:", `
        + "since a guess could produce a backward key",
    ),
  )

  expected = CommandResult { exit_code: 2, stderr: "table.txt:3: {complaint}\n" }
  expect_run(limit_lines + line + entry_lines, front_door, expected, "--sheet")
}

test "a sheet can't be read back as a card" with scenarios {
  with_tool(() => {
    expect run_command(each("table.txt", "--sheet table.txt"), input: workshop_sheet)
      == CommandResult {
        exit_code: 1,
        stderr: "<stdin>:1: expected \"card: NAME\" to begin a card\n",
      }
  })
}
