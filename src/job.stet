// What's to be done with each card: the table that converts it, and the form that it's printed in.
import ./table { Table, Spacing }

pub type Form = card | sheet(read Spacing)

pub type Job { pub readonly table: read Table, pub readonly form: Form }
  // A sheet is laid out by its own table's spacing, so it has a distance for each cut.
  claim if @form is :sheet(spacing) { @table.spacing == spacing }

pub fn Job.for_cards(table: Table) -> Job {
  claim identical(result.table, table) and result.form is :card

  Job { table, form: :card }
}

// Returns none if the table has no spacing.
pub fn Job.for_sheets(table: Table) -> Job? {
  claim (result is none) == (table.spacing is none)

  if table.spacing is some(spacing) { Job { table, form: :sheet(spacing) } } else { none }
}
