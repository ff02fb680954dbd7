// Converts a whole file of cards.
import ./card_file
import ./fields
import ./job { Job }
import ./mistake { Mistake }
import ./verdict { complaints_in, judge, printed_in }

// The cards that were converted, and what was wrong with the rest, both in the file's order.
pub data Report { output: Text, mistakes: List<Mistake> }

pub fn convert_cards(job: Job, text: Str) -> Report {
  claim never panics
  claim terminates

  // A card that's rejected adds nothing to the output, and every other is printed once, in order.
  spec cards = card_file.split(fields.read(text))
  claim result.output == cards.flat_map(lines => printed_in(judge(job, lines))).join("\n")

  // The complaints are those about the rejected cards, in order, or else that there are no cards.
  claim if cards.size > 0 {
    result.mistakes == cards.flat_map(lines => complaints_in(judge(job, lines)))
  } else {
    result.mistakes.size == 1
  }

  groups = card_file.split(fields.read(text))
  if groups.is_empty() {
    return Report { output: "", mistakes: [Mistake { line: none, message: "there are no cards" }] }
  }

  var converted = List<Text>(), mistakes = List<Mistake>()
  for at, lines in groups {
    invariant converted == groups[..at].flat_map(done => printed_in(judge(job, done)))

    // The cards that are done and weren't printed have had their complaints.
    invariant mistakes == groups[..at].flat_map(done => complaints_in(judge(job, done)))

    match judge(job, lines) {
      :printed(card_text) => converted.push(card_text)
      :rejected(found) => mistakes.append(found)
    }
  }

  Report { output: converted.join("\n"), mistakes }
}
