// A key blank's table, and what it says about one cut or two neighbors.
import ./card { Direction }
import ./numbers { Code, Length, Measurement }

part proofs/order, proofs/long_codes

pub type CutCount = Int where it >= 1

// Where the cuts go: their distances from the end at which `direction` starts, nearest first.
pub data Spacing { direction: Direction, distances: List<Measurement> }
  where every at in 1..distances.size { distances[at - 1].length < distances[at].length }

// A table that has no cut count allows any number of cuts. One that has a spacing has a count too.
pub data Table {
  depths: Map<Code, Measurement>,
  tolerance: Length,
  max_step: Int,
  cut_count: CutCount?,
  spacing: Spacing?,
}
  where tolerance >= 0
    and max_step >= 0
    and if spacing is some(given) { cut_count == given.distances.size } else { true }

spec fn follows(first: Length, second: Length, is_rising: Bool) -> Bool {
  if is_rising { first < second } else { first > second }
}

// Taken in order of code, the measurements of the codes up to `last` all go this one way.
spec fn Table.goes_one_way(self, last: Int, is_rising: Bool) -> Bool {
  every low, first in @depths {
    every high, second in @depths {
      if low < high <= last { follows(first.length, second.length, is_rising) }
    }
  }
}

spec fn Table.is_in_order_up_to(self, last: Int) -> Bool {
  @goes_one_way(last, true) or @goes_one_way(last, false)
}

// The measurements all rise, or all fall, with the code.
pub spec fn Table.is_in_order(self) -> Bool { @is_in_order_up_to(Int.max_value()) }

// This is the lowest code that breaks the order.
pub spec fn Table.breaks_order_at(self, code: Code) -> Bool {
  @depths.has(code) and @is_in_order_up_to(code - 1) and not @is_in_order_up_to(code)
}

// The lowest code that breaks the order, and the one or two before it. Any could be the slip.
pub data Disorder { code: Code, earlier: List<Code> }

// The two lowest codes settle whether the measurements rise or fall.
pub fn Table.disorder(self) -> Disorder? {
  claim (result is none) == @is_in_order()
  claim if result is some(found) {
    @breaks_order_at(found.code) and every code in found.earlier { @depths.has(code) }
  }

  codes = @depths.keys().sorted()
  lengths = codes.map(code => @depths[code].length)
  for at in 1..codes.size {
    // The entries so far all go one way.
    invariant codes.is_empty() or is_run(lengths, at)

    keeps_order = if lengths[0] < lengths[1] {
      lengths[at - 1] < lengths[at]
    } else {
      lengths[at - 1] > lengths[at]
    }

    if not keeps_order {
      proof run_is_in_order(self, codes, lengths, at, codes[at] - 1)
      proof turn_breaks_order(self, codes, lengths, at)
      return Disorder { code: codes[at], earlier: codes[..at].last_items(2) }
    }
  }

  proof run_is_in_order(self, codes, lengths, codes.size, Int.max_value())
  none
}

// Names entries for a message, as in "code 2 (0.305) and code 3 (0.290)".
pub fn Table.entries_text(self, codes: [Code]) -> Text {
  proved require every code in codes { @depths.has(code) }
  claim never panics

  codes.map(code => "code {code} ({@depths[code].written})").join(" and ")
}

// One of the table's codes above 9 is spelled somewhere in the word.
pub spec fn Table.has_long_code_in(self, word: [u8]) -> Bool {
  any code, _ in @depths { code > 9 and word.contains(decimal(code)) }
}

// Looks up each run of the digits that could be a code, so a long table takes no longer.
pub fn Table.finds_long_code(self, digits: [u8]) -> Bool {
  claim never panics
  claim result == @has_long_code_in(digits)

  // Most tables have no such code. This looks at 11 entries at most.
  if @depths.all((code, _) => code <= 9) { return false }

  for start, first in digits {
    invariant every done in 0..start { has_no_code_from(self, digits, done) }

    if first == '0' { continue }
    for end in start + 2..=min(start + numbers.max_code_digits, digits.size) {
      if digits[start..end].parse_digits(10) is some(code) and @depths.has(code) {
        proof found_code_is_long(self, digits, start, end)
        return true
      }
    }
  }

  prove every code, _ in @depths {
    if code > 9 { not digits.contains(decimal(code)) }
  } by {
    long_code_is_looked_up(self, digits, code)
  }

  false
}

// The code is in the table, and the length is within tolerance of its entry.
pub spec fn Table.fits(self, code: Code, length: Length) -> Bool {
  entry = @depths.get(code) else return false
  entry.length.units - @tolerance.units <= length.units <= entry.length.units + @tolerance.units
}

// The length is within tolerance of this code's entry, and of no other.
pub spec fn Table.fits_only(self, code: Code, length: Length) -> Bool {
  @fits(code, length) and every other, _ in @depths { other == code or not @fits(other, length) }
}

// Lists the codes whose entries are within tolerance of a measurement, in the table's order.
pub fn Table.codes_near(self, measured: Measurement) -> List<Code> {
  claim every code: Code { result.has(code) == @fits(code, measured.length) }
  claim if result.size > 1 { result[0] != result[1] }

  @depths.filter((_, entry) => (entry.length - measured.length).abs() <= @tolerance).keys()
}

// Returns none if the measurement is doubtful.
pub fn Table.code_for(self, measured: Measurement) -> Code? {
  claim every code: Code { (result == code) == @fits_only(code, measured.length) }

  near = @codes_near(measured)
  prove if near.size > 1 {
    @fits(near[0], measured.length) and @fits(near[1], measured.length)
  }

  if near.size == 1 { near[0] } else { none }
}

pub fn Table.allows_step(self, from: Code, to: Code) -> Bool {
  claim result == (from - to <= @max_step and to - from <= @max_step)

  (from - to).abs() <= @max_step
}
