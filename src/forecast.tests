fn at_rate(spent: F64, per_day: F64, limit: Limit = 1.0) -> DaysLeft {
  days_left(spent, Rate { per_day, since: Moment.epoch() }, limit)
}

test "a pipe that's at its limit to ten digits has no days left, whatever its rate" {
  spent = each(1.0, 0.7 + 0.2 + 0.1, 0.99999999996, 1e280, F64.infinity())
  expect at_rate(spent, each(0.0, 0.5)) == :used_up
  expect days_left(spent, none, 1.0) == :used_up
  expect days_left(0.99999999994, none, 1.0) == :unknown
}

test "days are rounded down, but the rounding of floats costs none" {
  expect at_rate(0.0, 0.1001) == :days(9)
  expect at_rate(0.5, 0.6) == :days(0)
  expect at_rate(0.9, 0.001) == :days(100)
  expect at_rate(0.0, 0.1, limit: 0.3) == :days(3)
  expect at_rate(0.9999999, 1e-8) == :days(10)
  expect at_rate(each(0.9999998999999999, 0.9999999000000002), 1e-8) == :days(10)
}

test "the sum's digits beyond the tenth still count toward the days" {
  expect at_rate(0.99 + 0.005 / 3.0, 0.001 / 3.0) == :days(25)
  expect at_rate(0.99999999994, 1e-12) == :days(60)
}

test "a limit of more than ten digits never leaves fewer than no days" {
  expect at_rate(0.123456789044, 1.0, limit: 0.12345678904) == :days(0)
}

test "only whole days are compared with the horizon" {
  expect at_rate(0.0, 1.0, limit: 36_500.9) == :days(36_500)
  expect at_rate(0.0, 1.0, limit: 36_501.0) == :beyond_horizon
  expect at_rate(0.0, each(0.0, 5e-324), limit: 1e280) == :beyond_horizon
}
