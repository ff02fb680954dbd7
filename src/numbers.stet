// The two ways to give a cut: a depth code and a measurement.

pub type Code = Int where it >= 0

pub const max_code_digits = 19  // The largest Int has this many.

// Lengths are exact decimals, so a cut that's right at the edge of the tolerance is within it.
pub type Length = Decimal(9)

// A length, and its spelling, so that a table's 0.320 isn't printed as 0.32.
pub type Measurement { pub readonly length: Length, pub readonly written: Text }
  claim @length >= 0
  claim is_measurement(@written) and Length.read(@written) == @length

// The word is a whole number that an Int holds, with no sign or leading zero.
pub spec fn is_code(word: [u8]) -> Bool {
  word.parse_digits(10) is not none and (word.size == 1 or word[0] != '0')
}

// The word is a number that a Length holds exactly, and has nothing but digits and a point.
pub spec fn is_measurement(word: Str) -> Bool {
  word.size > 0
    and word.bytes.all(byte => byte is '0'..='9' | '.')
    and Length.read(word) is not none
}

const decimal_characters = ascii_set("0123456789.")

// A leading zero is refused, or else the five cuts "00003" would be read as the one cut 3.
pub fn read_code(word: Str) -> Code? {
  claim (result is not none) == is_code(word)

  // A code is read from the one spelling that it's printed with, and from no other.
  claim every code: Code { (result == code) == (word == decimal(code)) }

  proof one_decimal(word)

  if word.size > 1 and word.starts_with("0") { return none }
  Code.of(try word.parse_digits(10))
}

// Accepts digits and a decimal point, but no sign or exponent. It never rounds.
pub fn read_measurement(word: Str) -> Measurement? {
  claim never panics
  claim (result is not none) == is_measurement(word)
  claim if result is some(measurement) { measurement.written == word }

  if not word.bytes.all(byte => decimal_characters.has(byte)) { return none }
  length = try Length.read(word)
  if length < 0 { panic("a number without a sign isn't negative") }
  Measurement { length, written: word }
}
