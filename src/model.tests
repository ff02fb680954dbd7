// A plain model of the spec, which shares no code with the program. Lengths are whole thousandths,
// from a small range so that ties and the edges of the tolerance come up often.

type Small = Int where 0 <= it <= 3
type Depth = Int where 0 <= it <= 9

// An entry's code is its place in `depths`, which may be unsorted or have repeats.
pub data Table { depths: [Depth; 4], tolerance: Small, max_step: Small }

pub data Sample { starts_at_tip: Bool?, is_measured: Bool, first: Depth, rest: List<Depth> }

pub data Run { input: Text, stdout: Text, stderr: Text }

fn inches(thousandths: Int) -> Text { "0.{thousandths.zero_pad(3)}" }

pub fn Table.text(self) -> Text {
  var text = "tolerance: {inches(@tolerance)}\nmax step: {@max_step}\n"
  for code, depth in @depths { text += "code {code}: {inches(depth)}\n" }
  text
}

// Returns the output's line of cuts, and the complaints that would hold it back.
fn judge(blank: Table, is_measured: Bool, cuts: [Int], start: Str) -> (Text, List<Text>) {
  fitting = cuts.map(cut => [0, 1, 2, 3].filter(code => {
    if is_measured { (blank.depths[code] - cut).abs() <= blank.tolerance } else { code == cut }
  }))

  var line = if is_measured { "codes:" } else { "measurements:" }, complaints = List<Text>()
  tolerance = if blank.tolerance == 0 { "0" } else { inches(blank.tolerance) }
  for at, codes in fitting {
    cut = "cut {at + 1} from the {start}"
    doubtful = "{cut} is doubtful: {inches(cuts[at])}"
    if codes is [code] {
      line += if is_measured { " {code}" } else { " {inches(blank.depths[code])}" }
      if fitting.get(at + 1) is some([next]) and (next - code).abs() > blank.max_step {
        complaints.push(
          "cuts {at + 1} and {at + 2} from the {start} have codes {code} and {next}, "
            + "a step of {(next - code).abs()}, but the maximum is {blank.max_step}"
        )
      }
    } else if not is_measured {
      complaints.push("{cut} has code {cuts[at]}, which isn't in the table")
    } else if codes.is_empty() {
      complaints.push("{doubtful} isn't within {tolerance} of any table entry")
    } else {
      entries = codes.map(code => "code {code} ({inches(blank.depths[code])})")
      complaints.push("{doubtful} is within {tolerance} of {entries.join(" and ")}")
    }
  }

  (line, complaints)
}

// Writes the samples as cards of three lines each, and says what the program should print.
pub fn expected_run(blank: Table, samples: [Sample]) -> Run {
  var input = "", printed = List<Text>(), stderr = ""
  for at, sample in samples {
    // Of the five codes that a card can have, one isn't in the table.
    cuts =
      ([sample.first] + sample.rest).map(cut => if sample.is_measured { Int(cut) } else { cut % 5 })
    words = cuts.map(cut => if sample.is_measured { inches(cut) } else { "{cut}" })
    cuts_line = "{if sample.is_measured { "measurements" } else { "codes" }}: {words.join(" ")}\n"
    place = "<stdin>:{3 * at + 3}"
    starts_at_tip = sample.starts_at_tip else {
      input += "card: {at}\n\n{cuts_line}"
      stderr += "{place}: expected \"direction: handle to tip\" or \"direction: tip to handle\", "
        + "since a guess could produce a backward key\n"
      continue
    }

    (start, end) = if starts_at_tip { ("tip", "handle") } else { ("handle", "tip") }
    heading = "card: {at}\ndirection: {start} to {end}\n"
    input += heading + cuts_line
    (line, complaints) = judge(blank, sample.is_measured, cuts, start)
    if complaints.is_empty() { printed.push("{heading}{line}\n") }
    for complaint in complaints { stderr += "{place}: {complaint}\n" }
  }

  Run { input, stdout: printed.join("\n"), stderr }
}
