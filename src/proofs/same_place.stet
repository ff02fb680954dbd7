// The harm that must never happen on a sheet: a cut at the wrong place on the blade, or one that
// the converted card wouldn't have.
//
// Like the claim in same_key, these compare the words that came in with the words that go out.
part of verdict

// A card gets a sheet exactly when it would be converted, and otherwise the same complaints.
pub proof fn same_cards_are_refused(job: Job, lines: CardLines) {
  require job.form is :sheet(_)
  claim (judge(job, lines) is :printed(_))
    == (judge(Job.for_cards(job.table), lines) is :printed(_))
  claim complaints_in(judge(job, lines)) == complaints_in(judge(Job.for_cards(job.table), lines))
}

// The codes that were written, if the card has codes, or else those that are printed.
spec fn code_words(table: Table, written: Field, card_text: [u8]) -> List<List<u8>> {
  if written.label.equals_no_case_ascii("codes") { return written_codes(table, written) }
  line = card_text.line_list().get(2) else return []
  words = line.word_list()
  if words.is_empty() { [] } else { words[1..] }
}

// The line begins with this distance, the table's depth for this code, and the code.
spec fn cuts_at(table: Table, line: [u8], distance: Measurement, code_word: [u8]) -> Bool {
  words = line.word_list()
  words.size >= 3
    and words[0] == distance.written
    and is_entry_for(table, code_word, words[1])
    and words[2] == code_word
}

// The sheet has a row for each of the key's codes, which run from the handle, at that cut's
// distance.
spec fn is_laid_out(table: Table, key: [[u8]], sheet_text: [u8]) -> Bool {
  spacing = table.spacing else return false
  lines = sheet_text.line_list()
  lines.size == 4 + key.size
    and spacing.distances.size == key.size
    and every place, distance in spacing.distances {
      at = if spacing.direction is :handle_to_tip { place } else { key.size - 1 - place }
      cuts_at(table, lines[4 + place], distance, key[at])
    }
}

// The codes that a card has without --sheet, as they lie along the blade from its handle.
spec fn key_from_handle(table: Table, lines: CardLines, card_text: [u8]) -> List<List<u8>> {
  if lines.size < 3 { return [] }
  codes = code_words(table, lines[2], card_text)
  if lines[1].value.equals_no_case_ascii("handle to tip") { codes } else { codes.reversed() }
}

pub proof fn each_cut_is_at_its_place(job: Job, lines: CardLines) {
  require job.form is :sheet(_)
  claim if judge(Job.for_cards(job.table), lines) is :printed(card_text)
      and judge(job, lines) is :printed(sheet_text) {
    is_laid_out(job.table, key_from_handle(job.table, lines, card_text), sheet_text)
  }

  if judge(Job.for_cards(job.table), lines) is :printed(card_text)
      and judge(job, lines) is :printed(sheet_text) {
    prove card_file.read(job.table, lines) returns _
    if card_file.read(job.table, lines) returns read and job.form is :sheet(spacing) {
      if conversion.convert(job.table, read.card) is :converted(output) {
        spec codes = codes_of(read.card, output)

        // The reader divides a line of codes into the same cuts as `written_codes` does.
        if read.card.cuts is :codes(_) { codes_are_as_written(job.table, lines[2]) }

        // The sheet is made from the codes that are written or printed, and the stated direction.
        prove code_words(job.table, lines[2], card_text) == codes.map(code => decimal(code))
        prove lines[1].value.equals_no_case_ascii("handle to tip")
          == (read.card.direction is :handle_to_tip)
        rows_are_laid_out(
          job.table,
          spacing,
          read.card,
          codes,
          key_from_handle(job.table, lines, card_text),
          sheet_text,
        )
      }
    }
  }
}

proof fn rows_are_laid_out(
  table: Table,
  spacing: Spacing,
  card: Card,
  codes: [Code],
  key: [[u8]],
  sheet_text: [u8],
) {
  require table.spacing == spacing, codes.size == spacing.distances.size
  require sheet.is_sheet(sheet_text, table, spacing, card, codes)
  require key.size == codes.size and every at, word in key {
    word == decimal(codes[if card.direction is :handle_to_tip { at } else { codes.size - 1 - at }])
  }

  claim is_laid_out(table, key, sheet_text)
}

// Two cards of one key get the same distance and depth on each row, whichever ends they start from,
// and whether they're in codes or measurements.
pub proof fn either_end_gives_the_same_cuts(job: Job, one: CardLines, other: CardLines) {
  require job.form is :sheet(_)
  claim if judge(Job.for_cards(job.table), one) is :printed(one_card)
      and judge(Job.for_cards(job.table), other) is :printed(other_card)
      and key_from_handle(job.table, one, one_card) == key_from_handle(job.table, other, other_card)
      and judge(job, one) is :printed(one_sheet)
      and judge(job, other) is :printed(other_sheet) {
    have_the_same_cuts(one_sheet, other_sheet)
  }

  each_cut_is_at_its_place(job, one)
  each_cut_is_at_its_place(job, other)
}

// Each row of the two sheets begins with the same distance, depth and code.
spec fn have_the_same_cuts(one_sheet: [u8], other_sheet: [u8]) -> Bool {
  one = one_sheet.line_list()
  other = other_sheet.line_list()
  one.size == other.size and every place in 0..one.size - 4 {
    every column in 0..3 {
      one[4 + place].word_list().get(column) == other[4 + place].word_list().get(column)
    }
  }
}
