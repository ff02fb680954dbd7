import ./samples { measured, sample_table }

test "the tolerance includes its edges, and nothing beyond them" {
  expect sample_table().code_for(measured(each("0.288", "0.29", "0.292"))) == 3
  expect sample_table().code_for(measured(each("0.287999999", "0.292000001"))) is none
}

test "a tolerance of zero takes only the table's own measurement" {
  expect sample_table(tolerance: 0).code_for(measured("0.29")) == 3
  expect sample_table(tolerance: 0).code_for(measured("0.290000001")) is none
}

test "a measurement within tolerance of two entries is doubtful, even if one is exact" {
  table = sample_table(tolerance: 0.015)
  expect table.codes_near(measured("0.320")) == [1, 2]
  expect table.code_for(measured("0.320")) is none
  expect table.code_for(measured("0.321")) == 1
}

test "a measurement far from the table is doubtful" {
  expect sample_table().code_for(measured(each("0", "9223372036.854775807"))) is none
}

test "a step may equal the maximum, up or down" {
  expect sample_table().allows_step(3, each(1, 3, 5))
  expect not sample_table().allows_step(3, each(0, 6))
}
