// The harm that must never happen: a card that's neither printed nor mentioned. Whatever comes
// after a line of cuts may be another card, so it gets one complaint, whatever else is wrong.
part of verdict

pub proof fn line_after_cuts_is_mentioned(job: Job, lines: CardLines, at: Int) {
  require strays.are_numbered_in_order(lines)
  require 1 <= at < lines.size
  require lines[at - 1].label.equals_no_case_ascii("codes")
    or lines[at - 1].label.equals_no_case_ascii("measurements")
  claim judge(job, lines) is :rejected(mistakes)
    and mistakes.count(mistake => mistake.line == lines[at].line) == 1
}
