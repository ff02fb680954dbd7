// A bitting card, and how it's written.
import ./numbers { Code, Measurement }
import ./whitespace

pub table Direction | words: Str      | start: Str {
  handle_to_tip     | "handle to tip" | "handle"
  tip_to_handle     | "tip to handle" | "tip"
}

// The cuts are in the order in which they were gauged.
pub type Cuts = codes(List<Code>) | measurements(List<Measurement>)

// A name stays on its line, so it can't be printed as a second direction or more cuts.
pub type Name = Text where not it.has('\n') and not it.has('\r')

pub data Card { name: Name, direction: Direction, cuts: Cuts }

pub fn Cuts.count(self) -> Size {
  match self {
    :codes(codes) => codes.size
    :measurements(measurements) => measurements.size
  }
}

// The label of the line that has these cuts.
pub spec fn Cuts.label(self) -> [u8] {
  if self is :codes(_) { "codes" } else { "measurements" }
}

// How each cut is spelled, in order.
pub spec fn Cuts.words(self) -> List<List<u8>> {
  match self {
    :codes(codes) => codes.map(code => decimal(code))
    :measurements(measurements) => measurements.map(each => each.written.bytes)
  }
}

// Someone who reads the text finds three whole lines: the card's name, its direction, and a word
// for each of its cuts, in order.
pub spec fn Card.is_printed_as(self, text: [u8]) -> Bool {
  lines = text.line_list()
  lines.size == 3
    and text.ends_with("\n")
    and lines[0] == "card: " + @name
    and lines[1] == match @direction {
      :handle_to_tip => "direction: handle to tip"
      :tip_to_handle => "direction: tip to handle"
    }
    and lines[2].word_list() == [@cuts.label() + ":"] + @cuts.words()
}

fn cuts_line(cuts: Cuts) -> Text {
  claim result == cuts.label() + ": " + cuts.words().join(" ")
  claim result.bytes.word_list() == [cuts.label() + ":"] + cuts.words()
  claim whitespace.is_one_line(result)

  // A cut is spelled with digits and a point, so each one stays a single word.
  proof whitespace.joined_words_split(cuts.words())
  proof whitespace.joined_words_are_one_line(cuts.words())
  proof whitespace.words_around_a_space(cuts.label() + ":", cuts.words().join(" "))
  prove cuts.label() + ": " + cuts.words().join(" ")
    == cuts.label() + ":" + " " + cuts.words().join(" ")
  match cuts {
    :codes(codes) => "codes: " + codes.map(code => "{code}").join(" ")
    :measurements(measurements) =>
      "measurements: " + measurements.map(each => each.written).join(" ")
  }
}

pub fn Card.text(self) -> Text {
  claim @is_printed_as(result)

  proof whitespace.three_lines_split(
    "card: " + @name,
    "direction: " + @direction.words,
    cuts_line(@cuts),
  )
  "card: {@name}\ndirection: {@direction.words}\n{cuts_line(@cuts)}\n"
}
