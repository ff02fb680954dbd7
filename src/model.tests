// A plain model of the spec, which shares no code with the program. Lengths are whole thousandths,
// from a small range so that ties and the edges of the tolerance come up often.

type Small = Int where 0 <= it <= 3
pub type Depth = Int where 0 <= it <= 9
type Code = Int where 0 <= it <= 12
type Step = Int where 0 <= it <= 12
type ZeroCount = Int where 0 <= it <= 12
type CutCount = Int where 1 <= it <= 4

pub data Entry { code: Code, depth: Depth }

// Few tables would be in order by chance, so the depths may be dealt out again by code.
pub type Arrangement = as_drawn | rising | falling

// The distances are 1, 2, 3 and so on. The last has this many zeros after its point, so that it may
// be wider than its heading.
pub data Spacing { starts_at_tip: Bool, count: CutCount, zeros: ZeroCount }

// The entries may come in any order, skip codes and share a depth. The lines for the tolerance, the
// maximum step, any cut count and any spacing go in among them, after as many lines as `limits_at`
// says.
pub data Table {
  first: Entry,
  rest: List<Entry>,
  arrangement: Arrangement = :as_drawn,
  tolerance: Small,
  max_step: Step,
  cut_count: CutCount?,
  spacing: Spacing? = none,
  limits_at: (Small, Small, Small, Small) = (0, 1, 2, 3),
}

// A card that's stamped has its codes run together.
pub data Sample {
  starts_at_tip: Bool?,
  is_measured: Bool,
  is_stamped: Bool = false,
  first: Depth,
  rest: List<Depth>,
}

pub data Run { input: Text, exit_code: u8, stdout: Text, stderr: Text }

fn inches(thousandths: Int) -> Text { "0.{thousandths.zero_pad(3)}" }

fn end_name(is_tip: Bool) -> Str {
  if is_tip { "tip" } else { "handle" }
}

fn way_from(is_tip: Bool) -> Text { "{end_name(is_tip)} to {end_name(not is_tip)}" }

fn Spacing.distances(self) -> List<Text> {
  List.filled_by(@count - 1, at => "{at + 1}") + ["{@count}.0{"0".repeat(@zeros)}"]
}

// The program refuses a code that's given twice, so only its first entry is written.
fn Table.entries(self) -> List<Entry> {
  var entries: List<Entry> = [@first]
  for entry in @rest {
    if entries.all(earlier => earlier.code != entry.code) { entries.push(entry) }
  }

  if @arrangement is :as_drawn { return entries }
  var depths = Set.of(entries.map(entry => entry.depth)).keys().sorted()
  if @arrangement is :falling { depths.reverse() }
  codes = entries.first_items(depths.size).map(entry => entry.code)
  codes.map(code => Entry { code, depth: depths[codes.count(other => other < code)] })
}

pub fn Table.text(self) -> Text {
  var lines = @entries().map(entry => "code {entry.code}: {inches(entry.depth)}\n")
  lines.insert(min(@limits_at.0, lines.size), "tolerance: {inches(@tolerance)}\n")
  lines.insert(min(@limits_at.1, lines.size), "max step: {@max_step}\n")
  if @cut_count is some(count) {
    lines.insert(min(@limits_at.2, lines.size), "cuts: {count}\n")
  }

  if @spacing is some(spacing) {
    line = "spacing from {end_name(spacing.starts_at_tip)}: {spacing.distances().join(" ")}\n"
    lines.insert(min(@limits_at.3, lines.size), line)
  }

  lines.join("")
}

fn Table.line_of(self, start: Str) -> Int {
  1
    + (@text().lines().find_where(line => line.starts_with(start))
      else panic("there's such a line"))
}

// The complaint about counts that disagree, or else the lowest code that doesn't go the way that
// the two lowest do, or else a spacing that's needed.
fn Table.complaint(self, wants_sheets: Bool) -> Text? {
  if @spacing is some(spacing) and @cut_count is some(count) and count != spacing.count {
    has = spacing.count.with_noun("distance", "distances")
    return "table.txt:{@line_of("spacing")}: the spacing has {has}, but \"cuts:\" says {count}\n"
  }

  entries = @entries().sorted_by(entry => entry.code)
  named = entries.map(entry => "code {entry.code} ({inches(entry.depth)})")
  for at in 1..entries.size {
    way = (entries[at].depth - entries[at - 1].depth).sign()
    if way != 0 and way == (entries[1].depth - entries[0].depth).sign() { continue }
    line = @line_of("code {entries[at].code}:")
    earlier = if at == 1 { named[0] } else { "{named[at - 2]} and {named[at - 1]}" }
    return "table.txt:{line}: {named[at]} follows {earlier}, "
      + "but the measurements must all rise, or all fall, with the code\n"
  }

  if wants_sheets and @spacing is none {
    return "table.txt: the table has no spacing, which --sheet needs\n"
  }

  none
}

// The codes that a card can have: the table's own, and the lowest one that it lacks.
fn Table.card_codes(self) -> List<Int> {
  codes = @entries().map(entry => Int(entry.code))
  var unknown = 0
  while codes.has(unknown) { unknown += 1 }
  codes + [unknown]
}

// The cuts that a line of codes stands for. A lone word has one for each digit, unless it's how a
// key of one cut would be printed.
fn Table.codes_on(self, line: Str) -> List<Int> {
  count = @cut_count else @spacing?.count else 1
  is_one_cut = count == 1 and @entries().any(entry => "{entry.code}" == line)
  words: List<Text> = if line.contains(" ") or is_one_cut {
    line.split(' ').map(word => "{word}")
  } else {
    line.char_list().map(digit => "{digit}")
  }

  words.map(word => word.to_int() else panic("it's a number"))
}

// With no number of cuts, a lone word that isn't a code mustn't have a code above 9 in it.
fn Table.is_ambiguous(self, line: Str) -> Bool {
  codes = @entries().map(entry => "{entry.code}")
  @cut_count is none
    and @spacing is none
    and not line.contains(" ")
    and not codes.has(line)
    and codes.any(code => code.size > 1 and line.contains(code))
}

fn Table.fitting(self, is_measured: Bool, cut: Int) -> List<Entry> {
  @entries().filter(entry => {
    if is_measured { (entry.depth - cut).abs() <= @tolerance } else { entry.code == cut }
  })
}

// Returns the output's line of cuts, and the complaints that would hold it back.
fn judge(table: Table, is_measured: Bool, cuts: [Int], start: Str) -> (Text, List<Text>) {
  fitting = cuts.map(cut => table.fitting(is_measured, cut))
  var line = if is_measured { "codes:" } else { "measurements:" }, complaints = List<Text>()
  if (table.cut_count else table.spacing?.count) is some(count) and count != cuts.size {
    has = if cuts.size == 1 { "1 cut" } else { "{cuts.size} cuts" }
    complaints.push("the card has {has}, but the table says {count}")
  }

  tolerance = if table.tolerance == 0 { "0" } else { inches(table.tolerance) }
  for at, entries in fitting {
    cut = "cut {at + 1} from the {start}"
    doubtful = "{cut} is doubtful: {inches(cuts[at])}"
    if entries is [Entry { code, depth }] {
      line += if is_measured { " {code}" } else { " {inches(depth)}" }
      if fitting.get(at + 1) is some([Entry { code: next, .. }])
          and (next - code).abs() > table.max_step {
        complaints.push(
          "cuts {at + 1} and {at + 2} from the {start} have codes {code} and {next}, "
            + "a step of {(next - code).abs()}, but the maximum is {table.max_step}"
        )
      }
    } else if not is_measured {
      complaints.push("{cut} has code {cuts[at]}, which isn't in the table")
    } else if entries.is_empty() {
      complaints.push("{doubtful} isn't within {tolerance} of any table entry")
    } else {
      near = entries.map(entry => "code {entry.code} ({inches(entry.depth)})")
      complaints.push("{doubtful} is within {tolerance} of {near.join(" and ")}")
    }
  }

  (line, complaints)
}

// A sheet's lines after its name, built a column at a time.
fn sheet(
  table: Table,
  spacing: Spacing,
  starts_at_tip: Bool,
  is_measured: Bool,
  cuts: [Int],
) -> Text {
  var numbers = List.filled_by(cuts.size, at => at + 1), order = "as on the card"
  if starts_at_tip != spacing.starts_at_tip {
    numbers.reverse()
    order = "the reverse of the card"
  }

  entries = numbers.map(number => table.fitting(is_measured, cuts[number - 1])[0])
  var columns: List<(Text, List<Text>)> = [
    ("from {end_name(spacing.starts_at_tip)}", spacing.distances()),
    ("depth", entries.map(entry => inches(entry.depth))),
    ("code", entries.map(entry => "{entry.code}")),
    ("card cut", numbers.map(number => "{number}")),
  ]

  if is_measured {
    columns.push(("measured", numbers.map(number => inches(cuts[number - 1]))))
  }

  var lines: List<Text> = List.filled(cuts.size + 1, "")
  for (title, cells) in columns {
    for at, cell in [title] + cells { lines[at] += cell }
    width = lines.map(line => line.size).max() else panic("there's a heading")
    for edit line in lines { line += " ".repeat(width + 2 - line.size) }
  }

  "gauged: {way_from(starts_at_tip)}\nrows: {way_from(spacing.starts_at_tip)}, {order}\n"
    + lines.map(line => "{line.trim_end()}\n").join("")
}

// Writes the samples as cards of three lines each, and says what the program should print.
pub fn expected_run(table: Table, samples: [Sample], wants_sheets: Bool) -> Run {
  var input = "", printed = List<Text>(), stderr = ""
  codes = table.card_codes()
  refusal = table.complaint(wants_sheets)
  for at, sample in samples {
    drawn = ([sample.first] + sample.rest).map(cut => if sample.is_measured {
      Int(cut)
    } else {
      codes[cut % codes.size]
    })

    words = drawn.map(cut => if sample.is_measured { inches(cut) } else { "{cut}" })
    written = words.join(if sample.is_stamped and not sample.is_measured { "" } else { " " })
    cuts = if sample.is_measured { drawn } else { table.codes_on(written) }
    cuts_line = "{if sample.is_measured { "measurements" } else { "codes" }}: {written}\n"
    place = "<stdin>:{3 * at + 3}"
    starts_at_tip = sample.starts_at_tip else {
      input += "card: {at}\n\n{cuts_line}"
      stderr += "{place}: expected \"direction: handle to tip\" or \"direction: tip to handle\", "
        + "since a guess could produce a backward key\n"
      continue
    }

    heading = "card: {at}\ndirection: {way_from(starts_at_tip)}\n"
    input += heading + cuts_line
    if refusal is not none { continue }
    if not sample.is_measured and table.is_ambiguous(written) {
      stderr += "{place}: \"{written}\" may have a code above 9 in it: write the codes with spaces\n"
      continue
    }

    (line, complaints) = judge(table, sample.is_measured, cuts, end_name(starts_at_tip))
    if complaints.is_empty() {
      printed.push(
        if wants_sheets and table.spacing is some(spacing) {
          "sheet: {at}\n" + sheet(table, spacing, starts_at_tip, sample.is_measured, cuts)
        } else {
          "{heading}{line}\n"
        }
      )
    }

    for complaint in complaints { stderr += "{place}: {complaint}\n" }
  }

  if refusal is some(complaint) {
    return Run { input, exit_code: 2, stdout: "", stderr: complaint }
  }

  Run { input, exit_code: if stderr == "" { 0 } else { 1 }, stdout: printed.join("\n"), stderr }
}
