// The files in examples/, the parts of them that tests put together in other ways, and what the
// command prints for them.

pub const example_table: Str = embed "../../examples/table.txt"
pub const example_cards: Str = embed "../../examples/cards.txt"
pub const example_mistakes: Str = embed "../../examples/mistakes.txt"

pub const limit_lines = table_lines("tolerance:") + table_lines("max step:")
pub const entry_lines = table_lines("code ")
pub const spacing_line = table_lines("spacing ")

// The example's table with no number of cuts, and with each way of giving one.
pub const any_cuts = limit_lines + entry_lines
pub const five_cuts = limit_lines + table_lines("cuts:") + entry_lines
pub const five_distances = limit_lines + spacing_line + entry_lines

pub const entries_up_to_9 = entry_lines + "code 7: 0.230\ncode 8: 0.215\ncode 9: 0.200\n"

pub const front_door = example_card(0)
pub const front_door_stamped = front_door.replace("3 5 2 6 4", "35264")
pub const workshop = example_card(1)

pub const front_door_measured = """
  card: Front door
  direction: handle to tip
  measurements: 0.290 0.260 0.305 0.245 0.275

  """

pub const workshop_coded = """
  card: Workshop
  direction: tip to handle
  codes: 1 3 5 4 0

  """

pub const converted_cards = front_door_measured + "\n" + workshop_coded

fn table_lines(start: Str) -> Text {
  example_table.lines().filter(line => line.starts_with(start)).map(line => "{line}\n").join("")
}

fn example_card(at: Size) -> Text {
  example_cards.split_text("\n\n").list()[at].trim_end() + "\n"
}
