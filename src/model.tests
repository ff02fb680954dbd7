// A plain model of the spec, which shares no code with the program. Lengths are whole thousandths,
// from a small range so that ties and the edges of the tolerance come up often.

type Small = Int where 0 <= it <= 3
type Depth = Int where 0 <= it <= 9
type Code = Int where 0 <= it <= 12
type CutCount = Int where 1 <= it <= 4

pub data Entry { code: Code, depth: Depth }

// Few tables would be in order by chance, so the depths may be dealt out again by code.
pub type Arrangement = as_drawn | rising | falling

// The entries may come in any order, skip codes and share a depth. The lines for the tolerance, the
// maximum step and any cut count go in among them, after as many lines as `limits_at` says.
pub data Table {
  first: Entry,
  rest: List<Entry>,
  arrangement: Arrangement = :as_drawn,
  tolerance: Small,
  max_step: Code,
  cut_count: CutCount?,
  limits_at: (Small, Small, Small) = (0, 1, 2),
}

pub data Sample { starts_at_tip: Bool?, is_measured: Bool, first: Depth, rest: List<Depth> }

pub data Run { input: Text, exit_code: u8, stdout: Text, stderr: Text }

fn inches(thousandths: Int) -> Text { "0.{thousandths.zero_pad(3)}" }

// The program refuses a code that's given twice, so only its first entry is written.
fn Table.entries(self) -> List<Entry> {
  var entries: List<Entry> = [@first]
  for entry in @rest {
    if entries.all(earlier => earlier.code != entry.code) { entries.push(entry) }
  }

  if @arrangement is :as_drawn { return entries }
  var depths = Set.of(entries.map(entry => entry.depth)).keys().sorted()
  if @arrangement is :falling { depths.reverse() }
  codes = entries.first_items(depths.size).map(entry => entry.code)
  codes.map(code => Entry { code, depth: depths[codes.count(other => other < code)] })
}

pub fn Table.text(self) -> Text {
  var lines = @entries().map(entry => "code {entry.code}: {inches(entry.depth)}\n")
  lines.insert(min(@limits_at.0, lines.size), "tolerance: {inches(@tolerance)}\n")
  lines.insert(min(@limits_at.1, lines.size), "max step: {@max_step}\n")
  if @cut_count is some(count) {
    lines.insert(min(@limits_at.2, lines.size), "cuts: {count}\n")
  }

  lines.join("")
}

// The complaint about the lowest code that doesn't go the way that the two lowest do.
fn Table.complaint(self) -> Text? {
  entries = @entries().sorted_by(entry => entry.code)
  named = entries.map(entry => "code {entry.code} ({inches(entry.depth)})")
  for at in 1..entries.size {
    way = (entries[at].depth - entries[at - 1].depth).sign()
    if way != 0 and way == (entries[1].depth - entries[0].depth).sign() { continue }
    line = @text()
        .lines()
        .find_where(each_line => each_line.starts_with("code {entries[at].code}:"))
      else panic("each entry has a line")
    earlier = if at == 1 { named[0] } else { "{named[at - 2]} and {named[at - 1]}" }
    return "blank:{line + 1}: {named[at]} follows {earlier}, "
      + "but the measurements must all rise, or all fall, with the code\n"
  }

  none
}

// The codes that a card can have: the table's own, and the lowest one that it lacks.
fn Table.card_codes(self) -> List<Int> {
  codes = @entries().map(entry => Int(entry.code))
  var unknown = 0
  while codes.has(unknown) { unknown += 1 }
  codes + [unknown]
}

// Returns the output's line of cuts, and the complaints that would hold it back.
fn judge(blank: Table, is_measured: Bool, cuts: [Int], start: Str) -> (Text, List<Text>) {
  fitting = cuts.map(cut => blank.entries().filter(entry => {
    if is_measured { (entry.depth - cut).abs() <= blank.tolerance } else { entry.code == cut }
  }))

  var line = if is_measured { "codes:" } else { "measurements:" }, complaints = List<Text>()
  if blank.cut_count is some(count) and count != cuts.size {
    has = if cuts.size == 1 { "1 cut" } else { "{cuts.size} cuts" }
    complaints.push("the card has {has}, but the table says {count}")
  }

  tolerance = if blank.tolerance == 0 { "0" } else { inches(blank.tolerance) }
  for at, entries in fitting {
    cut = "cut {at + 1} from the {start}"
    doubtful = "{cut} is doubtful: {inches(cuts[at])}"
    if entries is [Entry { code, depth }] {
      line += if is_measured { " {code}" } else { " {inches(depth)}" }
      if fitting.get(at + 1) is some([Entry { code: next, .. }])
          and (next - code).abs() > blank.max_step {
        complaints.push(
          "cuts {at + 1} and {at + 2} from the {start} have codes {code} and {next}, "
            + "a step of {(next - code).abs()}, but the maximum is {blank.max_step}"
        )
      }
    } else if not is_measured {
      complaints.push("{cut} has code {cuts[at]}, which isn't in the table")
    } else if entries.is_empty() {
      complaints.push("{doubtful} isn't within {tolerance} of any table entry")
    } else {
      near = entries.map(entry => "code {entry.code} ({inches(entry.depth)})")
      complaints.push("{doubtful} is within {tolerance} of {near.join(" and ")}")
    }
  }

  (line, complaints)
}

// Writes the samples as cards of three lines each, and says what the program should print.
pub fn expected_run(blank: Table, samples: [Sample]) -> Run {
  var input = "", printed = List<Text>(), stderr = ""
  codes = blank.card_codes()
  for at, sample in samples {
    cuts = ([sample.first] + sample.rest).map(cut => if sample.is_measured {
      Int(cut)
    } else {
      codes[cut % codes.size]
    })

    words = cuts.map(cut => if sample.is_measured { inches(cut) } else { "{cut}" })
    cuts_line = "{if sample.is_measured { "measurements" } else { "codes" }}: {words.join(" ")}\n"
    place = "<stdin>:{3 * at + 3}"
    starts_at_tip = sample.starts_at_tip else {
      input += "card: {at}\n\n{cuts_line}"
      stderr += "{place}: expected \"direction: handle to tip\" or \"direction: tip to handle\", "
        + "since a guess could produce a backward key\n"
      continue
    }

    (start, end) = if starts_at_tip { ("tip", "handle") } else { ("handle", "tip") }
    heading = "card: {at}\ndirection: {start} to {end}\n"
    input += heading + cuts_line
    (line, complaints) = judge(blank, sample.is_measured, cuts, start)
    if complaints.is_empty() { printed.push("{heading}{line}\n") }
    for complaint in complaints { stderr += "{place}: {complaint}\n" }
  }

  if blank.complaint() is some(complaint) {
    return Run { input, exit_code: 2, stdout: "", stderr: complaint }
  }

  Run { input, exit_code: if stderr == "" { 0 } else { 1 }, stdout: printed.join("\n"), stderr }
}
