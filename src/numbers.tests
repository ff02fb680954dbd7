test "a code is a whole number" {
  expect read_code("0") == 0
  expect read_code("7") == 7
  expect read_code("10") == 10
  expect read_code(each("", "-1", "+1", "1.0", "x", "3,", "9223372036854775808")) is none
}

test "cuts that ran together aren't taken for one small code" {
  expect read_code(each("00003", "01", "00")) is none
}

test "a measurement keeps its value and its spelling" {
  word = each("0.32", "0.320", ".32", "00.3200000000000")
  measurement = read_measurement(word) else panic("it was refused")
  expect measurement.length == 0.32
  expect measurement.written == word
}

test "a measurement has no sign, exponent or unit" {
  expect read_measurement(each("", ".", "-0.3", "+0.3", "3e-1", "0,3", "0.3.1", "8mm")) is none
}

test "a measurement that can't be held exactly is refused, and not rounded" {
  expect read_measurement("999999999.999999999") is not none
  expect read_measurement(each("0.0000000001", "9999999999")) is none
}
