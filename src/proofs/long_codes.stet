// Why looking up each short run of a word's digits finds any code above 9 that's in it.
part of table

// The digits from `start` to `end` spell one of the table's codes.
spec fn is_code_at(table: Table, digits: [u8], start: Int, end: Int) -> Bool {
  0 <= start < end <= digits.size
    and digits[start] != '0'
    and digits[start..end].parse_digits(10) is some(code)
    and table.depths.has(code)
}

spec fn has_no_code_from(table: Table, digits: [u8], start: Int) -> Bool {
  every end in start + 2..=start + numbers.max_code_digits {
    not is_code_at(table, digits, start, end)
  }
}

proof fn found_code_is_long(table: Table, digits: [u8], start: Int, end: Int) {
  require is_code_at(table, digits, start, end), end - start >= 2
  claim table.has_long_code_in(digits)

  spec code = value_of_digits(digits[start..end], 10)

  // With no leading zero, these digits are the code's own spelling, so it's above 9.
  one_decimal(digits[start..end])
  prove appears_at(digits, decimal(code), start)
}

proof fn long_code_is_looked_up(table: Table, digits: [u8], code: Code) {
  require every start in 0..digits.size { has_no_code_from(table, digits, start) }
  require table.depths.has(code), code > 9
  claim not digits.contains(decimal(code))

  spec spelled = decimal(code)
  prove spelled.size <= numbers.max_code_digits by { unfold decimal(code) 20 }
  decimal_back(code)
  if digits.find_bytes(spelled) is some(start) {
    prove is_code_at(table, digits, start, start + spelled.size)
  }
}
