// bitting [--sheet] TABLE [CARDS]
//
// Prints the converted cards, or their sheets, on standard output, and what's wrong with the rest
// on standard error.
import cli
import io
import printf
import system
import ./fields
import ./job { Job }
import ./mistake { Mistake }
import ./report { Report }
import ./table_file

const card_rejected: u8 = 1
const cannot_start: u8 = 2
const output_lost: u8 = 3

// Converts key cards from depth codes to measurements, or from measurements to codes.
//
// A table has "tolerance: 0.002", "max step: 4" and a line such as "code 3: 0.290" for each code.
// It may also say how many cuts a key has, as in "cuts: 5".
//
// It may give the cuts' distances from one end, nearest first, which also says how many there are:
//   spacing from handle: 0.231 0.387 0.543    (or spacing from tip:)
//
// A card has three lines:
//   card: Front door
//   direction: handle to tip    (or tip to handle)
//   codes: 3 5 2                (or measurements: 0.290 0.260 0.305)
//
// The line after a card's cuts must begin the next card, or it gets a complaint of its own. A name
// with a control character is refused, and the complaint says which it is, and where.
//
// Codes may be run together as they're stamped on a key, with one digit for each cut: "codes: 352".
// But "codes: 10" is one cut if the table has a code 10 and allows a key of one cut. Any other
// such word with one of the table's codes above 9 in it is refused, unless the table says how many
// cuts a key has.
//
// In both files, a line that begins with # is a comment. But it's a mistake if it has a vertical
// tab, a form feed or U+0085 after the #, since it could hide a card or a table's line.
//
// If a file's last line has no line ending, and isn't blank or a comment, it's still used, with a
// warning that it may be cut short. A file that's cut between lines gets no warning.
//
// A cutting sheet has a row for each cut, in the spacing's order, even if that reverses the card.
// A row gives the distance, the table's depth, the code, the cut's number on the card, and any
// measurement that the card has. A sheet needs a spacing, and can't be read back as a card.
data Options {
  sheet: Bool,             // print a cutting sheet in place of each converted card
  table: cli.File,         // the blank's table
  cards: cli.FileOrDash?,  // the cards, which otherwise come from standard input
}

Options is cli.Cli { table as "TABLE", cards as "CARDS" }

// Bytes that aren't UTF-8 become U+FFFD, which is a mistake on any line but a comment.
fn read_text(path: Path?) -> Text {
  claim if succeeds {
    last io.Reader.read_all returned bytes and result == bytes.utf8_lossy()
  }

  // It reads the file that it's asked for, however long, and fails only if that can't be done.
  claim before io.reader_or_stdin(opened) { opened == path }
  claim before io.Reader.read_all(reader, max_bytes) {
    max_bytes == system.no_limit
      and any io.reader_or_stdin(_) returned opened { identical(reader, opened) }
  }

  claim fails == (io.reader_or_stdin failed _ or io.Reader.read_all failed _)

  io.reader_or_stdin(path).read_all().utf8_lossy()
}

// A message may quote the input, so it's cleared of anything that a terminal would act on.
fn print_message(file_name: Str, line: Int?, message: Str) {
  claim io.print_error.calls.size == 1
  claim before io.print_error(text) { last printf.replace_control_chars returned text }
  claim before printf.replace_control_chars(text) {
    if line is some(number) {
      text == file_name + ":" + signed_decimal(number) + ": " + message
    } else {
      text == file_name + ": " + message
    }
  }

  place = if line is some(number) { "{file_name}:{number}" } else { "{file_name}" }
  io.print_error(printf.replace_control_chars("{place}: {message}"))
}

fn print_mistake(file_name: Str, mistake: Mistake) {
  claim print_message.calls.size == 1 and io.print_error.calls.size == 1
  claim before print_message(name, line, message) {
    name == file_name and line == mistake.line and message == mistake.message
  }

  print_message(file_name, mistake.line, mistake.message)
}

// A file that's cut short in a line may still be read, as another key. But many editors leave the
// last line unended, so it isn't refused.
fn warn_if_unended(file_name: Str, text: Str) {
  claim print_message.calls.size == if fields.unended_line(text) is none { 0 } else { 1 }
  claim before print_message(_, line, _) { line == fields.unended_line(text) }

  line = fields.unended_line(text) else return
  message = "warning: the last line has no line ending, so check that it isn't cut short"
  print_message(file_name, line, message)
}

// Returns 0, or else says that the text was lost and returns the exit code for that.
fn write_output(text: Str) -> u8 {
  io.write_stdout(text) catch e {
    return io.report(output_lost, "bitting: the output is incomplete: {e}")
  }

  0
}

fn print_help(lines: [LogLine]) -> u8 {
  write_output(lines.map(line => line.unquoted() + "\n").join(""))
}

// Prints the cards and then the complaints, even if the cards were lost. Returns the exit code.
fn deliver(outcome: Report, file_name: Str) -> u8 {
  claim result == output_lost or io.printed() == outcome.output
  claim result
    == if io.write_stdout failed _ { 3 } else if outcome.mistakes.size > 0 { 1 } else { 0 }

  // Each complaint is made once, in order.
  claim print_mistake.calls.size == outcome.mistakes.size
  claim before print_mistake(_, mistake) {
    outcome.mistakes.get(print_mistake.calls.size) == mistake
  }

  exit_code = write_output(outcome.output)
  for mistake in outcome.mistakes { print_mistake(file_name, mistake) }
  if exit_code == 0 and not outcome.mistakes.is_empty() { card_rejected } else { exit_code }
}

// Sheets were asked for, and the table that was read has no spacing.
spec fn lacks_spacing() -> Bool {
  last cli.read<Options> returned given
    and given.sheet
    and last table_file.read returned read
    and read.spacing is none
}

fn main() -> u8 {
  // TABLE is read first, and then CARDS.
  claim before read_text(path) {
    last cli.read<Options> returned given
      and path == if read_text.calls.size == 0 { given.table.path() } else { given.cards?.path() }
  }

  // A mistake in the table is shown.
  claim after table_file.read(_) failed mistake { print_mistake(_, mistake) called }

  // Nothing is converted by a table whose measurements don't all rise, or all fall, with the code.
  claim before report.convert_cards(job, _) { job.table.is_in_order() }

  // What's delivered is the conversion of the cards that were read, by the table that was read.
  claim before table_file.read(text) { read_text.calls.size == 1 and last read_text returned text }
  claim before report.convert_cards(job, text) {
    read_text.calls.size == 2
      and last read_text returned text
      and last table_file.read returned read
      and identical(read, job.table)
  }

  // Each file gets any warning once, before it's used and so before its complaints.
  claim before table_file.read(text) { last warn_if_unended(_, text) returned _ }
  claim before report.convert_cards(_, text) { last warn_if_unended(_, text) returned _ }
  claim before warn_if_unended(_, _) { warn_if_unended.calls.size < read_text.calls.size }

  // Sheets are printed exactly when they're asked for.
  claim before report.convert_cards(job, _) {
    last cli.read<Options> returned given and (job.form is :sheet(_)) == given.sheet
  }

  claim before deliver(outcome, _) { last report.convert_cards returned outcome }
  claim deliver.calls.size <= 1
  claim every deliver returned exit_code { result == exit_code }

  // Asking for sheets from a table with no spacing gets a complaint, and the cards aren't read.
  claim not lacks_spacing()
    or (result == 2
      and read_text.calls.size == 1
      and deliver never called
      and any print_mistake(_, complaint) returned _ { complaint.line is none })

  // A file that can't be used makes the exit code 2. Only that or a wrong command line holds back
  // all of the cards.
  claim if read_text failed _ or table_file.read failed _ { result == 2 }
  claim deliver called
    or cli.read failed _
    or read_text failed _
    or table_file.read failed _
    or lacks_spacing()

  // Any output that's lost makes the exit code 3. The command-line library would choose its own
  // code, so it's never left to print.
  claim if io.write_stdout failed _ { result == 3 }
  claim never uses Stdout except [io.write_stdout, cli.read, cli.report]
  claim before cli.read<Options>(prints_help: prints_help) { not prints_help }
  claim before cli.report(stop) { stop.reason is not :help }

  // Nothing else goes to standard output, except for --help.
  claim never uses Stdout except [deliver, print_help, cli.read, cli.report]
  claim before print_help(_) { cli.read failed _ }

  options = cli.read<Options>("bitting", prints_help: false) catch e {
    return if e.reason is :help { print_help(e.help) } else { cli.report(e) }
  }

  table_text = read_text(options.table.path()) catch e {
    return io.report(cannot_start, "bitting: {e}")
  }

  warn_if_unended(options.table.text(), table_text)
  table = table_file.read(table_text) catch mistake {
    print_mistake(options.table.text(), mistake)
    return cannot_start
  }

  asked_for: Job? = if options.sheet { Job.for_sheets(table) } else { Job.for_cards(table) }
  job = asked_for else {
    message = "the table has no spacing, which --sheet needs"
    print_mistake(options.table.text(), Mistake { line: none, message })
    return cannot_start
  }

  cards_file = options.cards?.file()
  cards_text = read_text(cards_file?.path()) catch e {
    return io.report(cannot_start, "bitting: {e}")
  }

  cards_name = cards_file?.text() else "<stdin>"
  warn_if_unended(cards_name, cards_text)
  deliver(report.convert_cards(job, cards_text), cards_name)
}
