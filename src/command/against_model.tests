// Compares the whole command with the model in model.tests.
import server/scenarios { CommandResult, run_command, write_file }
import ../model
import ./harness { with_tool }

fn expect_as_modeled(table: model.Table, samples: [model.Sample], wants_sheets: Bool = false) {
  expected = model.expected_run(table, samples, wants_sheets)
  write_file("table.txt", table.text())
  expect run_command(
    if wants_sheets { "--sheet table.txt" } else { "table.txt" },
    input: expected.input,
  )
    == CommandResult {
      exit_code: expected.exit_code,
      stdout: expected.stdout,
      stderr: expected.stderr,
    }
}

test "matches a plain model" (table: model.Table, first: model.Sample, rest: List<model.Sample>)
    with scenarios {
  with_tool(() => {
    for wants_sheets in [false, true] { expect_as_modeled(table, [first] + rest, wants_sheets) }
  })
}

// Most generated cards have some fault, so this makes sure of the ones that convert.
test "matches the model on every card of three cuts" with scenarios {
  // The second table skips codes and lists them out of order, so a step isn't a distance between
  // its lines. The first falls and the second rises.
  (codes, depths) = each(([0, 1, 2, 3], [8, 5, 3, 1]), ([10, 2, 7, 9], [8, 1, 3, 5]))
  entries = List.filled_by(4, at => model.Entry { code: codes[at], depth: depths[at] })
  table = model.Table {
    first: entries[0],
    rest: entries[1..],
    tolerance: each(0, 1),
    max_step: 2,
    cut_count: each(none, 3),
  }

  starts_at_tip = each(true, false)
  (is_measured, is_stamped) = each((true, false), (false, false), (false, true))
  samples = List.filled_by(1000, n => model.Sample {
    starts_at_tip,
    is_measured,
    is_stamped,
    first: n / 100,
    rest: [n / 10 % 10, n % 10],
  })

  with_tool(() => expect_as_modeled(table, samples))
}

test "matches the model on sheets, for each end of the spacing and of the card" with scenarios {
  count = each(1, 2, 3)
  table = model.Table {
    first: model.Entry { code: 10, depth: 8 },
    rest: [model.Entry { code: 2, depth: 1 }, model.Entry { code: 7, depth: 4 }],
    tolerance: 1,
    max_step: 5,
    cut_count: none,
    spacing: model.Spacing { starts_at_tip: each(true, false), count, zeros: each(0, 12) },
  }

  starts_at_tip = each(true, false)
  (is_measured, is_stamped) = each((true, false), (false, false), (false, true))

  // As measurements, these are exact, worn or doubtful. As codes, they're all three and one
  // unknown.
  cuts: [model.Depth] = [1, 3, 6, 8]
  samples = List.filled_by(4.pow(count), n => model.Sample {
    starts_at_tip,
    is_measured,
    is_stamped,
    first: cuts[n % 4],
    rest: [cuts[n / 4 % 4], cuts[n / 16]][..count - 1],
  })

  with_tool(() => expect_as_modeled(table, samples, wants_sheets: true))
}

test "matches the model on every order of four depths, with ties" with scenarios {
  entries = [7, 0, 10, 2].map(code => model.Entry { code, depth: each(0..4) })
  table = model.Table {
    first: entries[0],
    rest: entries[1..],
    tolerance: 0,
    max_step: 12,
    cut_count: none,
  }

  sample = model.Sample { starts_at_tip: true, is_measured: false, first: 0, rest: [1, 2, 3] }
  with_tool(() => expect_as_modeled(table, [sample]))
}
