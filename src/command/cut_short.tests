// The warning about a last line that has no ending.
import server/scenarios { CommandResult, run_command, write_file }
import ./example {
  entries_up_to_9, five_cuts, front_door, front_door_measured, front_door_stamped, limit_lines,
}
import ./harness { expect_run, with_tool }

const cut_short = "warning: the last line has no line ending, so check that it isn't cut short"

test "cards that are cut short in their last line get a warning" with scenarios {
  expect_run(
    limit_lines + "cuts: 5\n" + entries_up_to_9,
    "card: Gate\ndirection: handle to tip\nmeasurements: 0.290 0.260 0.275 0.245 0.2",
    CommandResult {
      stdout: "card: Gate\ndirection: handle to tip\ncodes: 3 5 4 6 9\n",
      stderr: "cards.txt:3: {cut_short}\n",
    },
  )
}

test "a table whose last line has no ending gets a warning, and is still used" with scenarios {
  expect_run(five_cuts.trim_end(), front_door_stamped, CommandResult {
    stdout: front_door_measured,
    stderr: "table.txt:10: {cut_short}\n",
  })
}

test "each file's warning comes once, before its complaints" with scenarios {
  with_tool(() => {
    write_file("table.txt", five_cuts.trim_end())
    expect run_command("table.txt", input: "card:\n" + front_door.trim_end()) == CommandResult {
      exit_code: 1,
      stdout: front_door_measured,
      stderr: "table.txt:10: {cut_short}\n<stdin>:4: {cut_short}\n<stdin>:1: the card has no name\n",
    }

    expect run_command("--sheet table.txt cards.txt") == CommandResult {
      exit_code: 2,
      stderr: "table.txt:10: {cut_short}\ntable.txt: the table has no spacing, which --sheet needs\n",
    }

    write_file("table.txt", "code 6: 1\n" + five_cuts.trim_end())
    expect run_command("table.txt cards.txt") == CommandResult {
      exit_code: 2,
      stderr: "table.txt:11: {cut_short}\ntable.txt:11: code 6 is already in the table\n",
    }
  })
}

test "wherever either file is cut, an unended line is never used without a warning" with scenarios {
  ending = each("\n", "\r\n", "\r", "\u{2028}", "\u{2029}")
  (name, written) = each(("table.txt", five_cuts), ("cards.txt", front_door))
  lines = ("\u{feff} # Note\n\u{a0}\n" + written + "\u{feff}\t# End\n").lines()
  with_tool(() => {
    var done = ""
    for at, line in lines {
      for size in 0..=line.char_count() {
        last = line.first_chars(size)
        write_file(name, done + last)
        stderr = run_command("table.txt cards.txt").stderr
        is_used = last.chars.any(char => char is 'a'..='z') and not last.contains("#")
        expect stderr.count("warning") == if is_used { 1 } else { 0 }
        expect stderr.starts_with("{name}:{at + 1}: {cut_short}\n") == is_used
      }

      done += line + ending
    }
  })
}
