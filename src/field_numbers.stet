// Reads one of a field's words as a number, or fails with a complaint at the field's line.
import ./fields { Field }
import ./mistake { Mistake }
import ./numbers { Code, Measurement }

pub fn code(field: Field, word: Str) -> Code {
  numbers.read_code(word) else fail Mistake.at(
    field,
    "\"{word}\" isn't a code: write a whole number such as 3, with no leading zero",
  )
}

pub fn measurement(field: Field, word: Str) -> Measurement {
  numbers.read_measurement(word) else fail Mistake.at(
    field,
    "\"{word}\" isn't a measurement: write a number such as 0.290, "
      + "with up to 9 digits on each side of the point",
  )
}
