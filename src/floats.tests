import ./wear_table { Weight }

test "a difference is that of the decimals as they're written" {
  expect difference(0.0, 0.0) == 0.0
  expect difference(0.3, 0.3) == 0.0
  expect difference(1.0, 0.9999999) == 1e-7
  expect difference(1000000.001, 1e6) == 0.001
  expect difference(1e280, 9.999999999e279) == 1e270
  expect difference(1e280, 5e-324) == 1e280
}

test "a difference is that of the floats, but for their rounding" (low: Weight, gain: Weight) {
  high = low + gain
  expect difference(high, low).is_near(high - low, high * F64.epsilon() + 5e-324)
}
