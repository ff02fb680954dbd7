// Converts a card's codes to measurements, or its measurements to codes, or says why it can't.
import ./table { Table }
import ./card { Card, Cuts }
import ./numbers { Code, Measurement }

// `at` counts the card's cuts from 0. A step is from the cut at `at` to the next one.
pub type Fault =
  | wrong_count(found: Int, wanted: Int)
  | unknown_code(at: Int, code: Code)
  | doubtful(at: Int, measured: Measurement)
  | too_steep(at: Int, from: Code, to: Code)

pub type Outcome = converted(Card) | refused(List<Fault>)

// The card has a cut at this position, which stands for this code of the table.
spec fn has_code(table: Table, cuts: Cuts, at: Int, code: Code) -> Bool {
  0 <= at < cuts.count() and match cuts {
    :codes(codes) => codes[at] == code and table.depths.has(code)
    :measurements(measurements) => table.fits_only(code, measurements[at].length)
  }
}

// The card really has this fault.
spec fn has_fault(table: Table, cuts: Cuts, fault: Fault) -> Bool {
  match fault {
    :wrong_count(found, wanted) =>
      found == cuts.count() and table.cut_count == wanted and found != wanted
    :unknown_code(at, code) =>
      cuts is :codes(codes) and codes.get(at) == code and not table.depths.has(code)
    :doubtful(at, measured) => cuts is :measurements(measurements)
      and measurements.get(at) == measured
      and every code, _ in table.depths { not table.fits_only(code, measured.length) }
    :too_steep(at, from, to) => has_code(table, cuts, at, from)
      and has_code(table, cuts, at + 1, to)
      and (from - to).abs() > table.max_step
  }
}

// A wrong count comes before the fault of any cut.
spec fn position(fault: Fault) -> Int {
  match fault {
    :wrong_count(_, _) => -1
    :unknown_code(at, _) | :doubtful(at, _) | :too_steep(at, _, _) => at
  }
}

// Each fault is farther along than the one before, so none is listed twice.
spec fn go_along_the_key(faults: [Fault]) -> Bool {
  every at in 1..faults.size { position(faults[at - 1]) < position(faults[at]) }
}

// Returns none if there's no such cut, or the table doesn't settle its code.
fn code_at(table: Table, cuts: Cuts, at: Size) -> Code? {
  claim every code: Code { (result == code) == has_code(table, cuts, at, code) }

  match cuts {
    :codes(codes) => if table.depths.has(try codes.get(at)) { codes[at] } else { none }
    :measurements(measurements) => table.code_for(try measurements.get(at))
  }
}

// A step is judged wherever both of its codes are known, even if another cut is doubtful.
fn fault_at(table: Table, cuts: Cuts, at: Size) -> Fault? {
  require at < cuts.count()
  claim every fault: Fault {
    (result == fault) == (position(fault) == at and has_fault(table, cuts, fault))
  }

  from = code_at(table, cuts, at) else return match cuts {
    :codes(codes) => :unknown_code(at, codes[at])
    :measurements(measurements) => :doubtful(at, measurements[at])
  }

  to = try code_at(table, cuts, at + 1)
  if table.allows_step(from, to) { none } else { :too_steep(at, from, to) }
}

fn faults_of(table: Table, cuts: Cuts) -> List<Fault> {
  claim every fault: Fault { result.has(fault) == has_fault(table, cuts, fault) }
  claim go_along_the_key(result)

  var faults = List<Fault>()
  if table.cut_count is some(wanted) and cuts.count() != wanted {
    faults.push(:wrong_count(cuts.count(), wanted))
  }

  for at in 0..cuts.count() {
    invariant every fault: Fault {
      faults.has(fault) == (position(fault) < at and has_fault(table, cuts, fault))
    }

    if fault_at(table, cuts, at) is some(fault) { faults.push(fault) }
  }

  faults
}

pub fn convert(table: Table, card: Card) -> Outcome {
  claim never panics

  // The name and the direction are kept, and each cut is converted in its place.
  claim if result is :converted(output) {
    output.name == card.name
      and output.direction == card.direction
      and output.cuts.count() == card.cuts.count()
  }

  claim if result is :converted(output) and card.cuts is :codes(codes) {
    output.cuts is :measurements(measurements)
      and every at in 0..codes.size { table.depths.get(codes[at]) == measurements.get(at) }
  }

  claim if result is :converted(output) and card.cuts is :measurements(_) {
    output.cuts is :codes(codes)
      and every at in 0..codes.size { has_code(table, card.cuts, at, codes[at]) }
  }

  // The key has as many cuts as the table says.
  claim if result is :converted(output) and table.cut_count is some(count) {
    output.cuts.count() == count
  }

  // The key can be cut: neither the codes that came in nor those that go out have a step too large.
  claim if result is :converted(output) {
    every cuts in [card.cuts, output.cuts] {
      if cuts is :codes(codes) {
        every at in 1..codes.size { (codes[at] - codes[at - 1]).abs() <= table.max_step }
      }
    }
  }

  // A card is refused only for faults that it has, and then each of them is listed once.
  claim if result is :refused(faults) {
    faults.size > 0
      and go_along_the_key(faults)
      and every fault: Fault { faults.has(fault) == has_fault(table, card.cuts, fault) }
  }

  faults = faults_of(table, card.cuts)
  if not faults.is_empty() { return :refused(faults) }

  // Every cut has a code, or it would have been a fault.
  prove if card.cuts is :codes(codes) {
    every at, code in codes { not has_fault(table, card.cuts, :unknown_code(at, code)) }
  }

  prove if card.cuts is :measurements(measurements) {
    every at, measured in measurements { not has_fault(table, card.cuts, :doubtful(at, measured)) }
  }

  cuts: Cuts = match card.cuts {
    :codes(codes) => :measurements(codes.map(code => table.depths[code]))
    :measurements(measurements) => :codes(measurements.map(measured => {
      table.code_for(measured) else panic("a doubtful cut is a fault")
    }))
  }

  // Each pair of neighbors would have been a fault, had its step been too large.
  spec key = if card.cuts is :codes(given) {
    given
  } else if cuts is :codes(found) {
    found
  } else {
    []
  }

  prove every at in 1..key.size {
    not has_fault(table, card.cuts, :too_steep(at - 1, key[at - 1], key[at]))
  }

  :converted(Card { ..card, cuts })
}

// Converting a card and then converting it back may be refused, but never gives a different key.
pub proof fn round_trip_gives_the_same_key(table: Table, card: Card) {
  require card.cuts is :codes(_)
  claim if convert(table, card) is :converted(there) and convert(table, there) is :converted(back) {
    back == card
  }

  // If it's refused on the way back, that's only for a cut that fits a second entry too.
  claim if convert(table, card) is :converted(there) and convert(table, there) is :refused(faults) {
    every fault in faults { fault is :doubtful(_, _) }
  }
}
