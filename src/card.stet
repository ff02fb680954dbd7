// A bitting card, and how it's written.
import ./numbers { Code, Measurement }

pub table Direction | words: Str      | start: Str {
  handle_to_tip     | "handle to tip" | "handle"
  tip_to_handle     | "tip to handle" | "tip"
}

// The cuts are in the order in which they were gauged.
pub type Cuts = codes(List<Code>) | measurements(List<Measurement>)

pub data Card { name: Text, direction: Direction, cuts: Cuts }

pub fn Cuts.count(self) -> Size {
  match self {
    :codes(codes) => codes.size
    :measurements(measurements) => measurements.size
  }
}

// The label of the line that has these cuts.
pub spec fn Cuts.label(self) -> [u8] {
  if self is :codes(_) { "codes" } else { "measurements" }
}

// How each cut is spelled, in order.
pub spec fn Cuts.words(self) -> List<List<u8>> {
  match self {
    :codes(codes) => codes.map(code => decimal(code))
    :measurements(measurements) => measurements.map(each => each.written.bytes)
  }
}

fn cuts_line(cuts: Cuts) -> Text {
  match cuts {
    :codes(codes) => "codes: " + codes.map(code => "{code}").join(" ")
    :measurements(measurements) =>
      "measurements: " + measurements.map(each => each.written).join(" ")
  }
}

pub fn Card.text(self) -> Text {
  "card: {@name}\ndirection: {@direction.words}\n{cuts_line(@cuts)}\n"
}
