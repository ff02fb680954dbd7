// Values that the tests of several modules share.
import ./table { Table, CutCount }
import ./numbers { Code, Length, Measurement }

pub const no_direction = `expected "direction: handle to tip" or "direction: tip to handle", `
  + "since a guess could produce a backward key"

pub const stray = `expected "card: NAME", since a card ends with its one line of cuts`

pub fn no_comment(code_point: Str) -> Text { "({code_point} keeps this line from being a comment)" }

pub fn measured(word: Str) -> Measurement {
  numbers.read_measurement(word) else panic("the test's measurement is valid")
}

// Codes 1 to 5 run from 0.320 down to 0.260, and the maximum step is 2.
pub fn sample_table(tolerance: Length = 0.002, cut_count: CutCount? = none) -> Table {
  var depths = Map<Code, Measurement>()
  for at, word in "0.320 0.305 0.290 0.275 0.260".words().list() { depths[at + 1] = measured(word) }
  Table { depths, tolerance, max_step: 2, cut_count, spacing: none }
}
