// The command line, the streams and the exit codes. The command's other tests are in command/.
import server/scenarios { CommandResult, run_command, start_command }
import ./samples { no_direction }
import ./command/example { converted_cards, example_cards }
import ./command/harness { with_tool }

test "cards come from a file or from standard input" with scenarios {
  with_tool(() => {
    expect run_command("table.txt cards.txt") == CommandResult { stdout: converted_cards }
    expect run_command(each("table.txt", "table.txt -"), input: example_cards)
      == CommandResult { stdout: converted_cards }
  })
}

test "mistakes name their file and line" with scenarios {
  stderr = """
    mistakes.txt:2: {no_direction}
    mistakes.txt:6: cut 1 from the handle is doubtful: 0.298 isn't within 0.002 of any table entry
    mistakes.txt:6: cuts 2 and 3 from the handle have codes 1 and 6, a step of 5, but the maximum is 4

    """
  with_tool(() => {
    expect run_command("table.txt mistakes.txt") == CommandResult { exit_code: 1, stderr }
  })
}

test "one rejected card makes the exit code 1, and the rest are still printed" with scenarios {
  with_tool(() => {
    expect run_command("table.txt", input: "card:\n" + example_cards) == CommandResult {
      exit_code: 1,
      stdout: converted_cards,
      stderr: "<stdin>:1: the card has no name\n",
    }

    expect run_command("table.txt", input: "")
      == CommandResult { exit_code: 1, stderr: "<stdin>: there are no cards\n" }
  })
}

test "a missing file or operand is refused" with scenarios {
  with_tool(() => {
    expect run_command(each("x cards.txt", "table.txt x"))
      == CommandResult { exit_code: 2, stderr: "bitting: \"x\": no such file or folder\n" }
    expect run_command("").exit_code == 2
    expect run_command("--help").stdout
      .contains(each("direction: handle to tip", "spacing from tip:", "--sheet", "codes: 352"))
  })
}

test "a message doesn't pass escape codes on to the terminal" with scenarios {
  with_tool(() => {
    expect run_command(
      "table.txt",
      input: "card: A\ndirection: tip to handle\ncodes: \u{1b}[8m\n",
    ).stderr.starts_with("<stdin>:3: \"\u{fffd}[8m\" isn't a code")
  })
}

test "output that can't be written makes the exit code 3" with scenarios {
  with_tool(() => {
    process =
      start_command(each("table.txt cards.txt", "--sheet table.txt cards.txt", "--help", "-h"))
    process.close_output()
    expect process.wait_for_exit(1m) == 3
  })
}
