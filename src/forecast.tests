fn at_rate(spent: F64, per_day: F64, limit: WearLimit = 1.0) -> DaysLeft {
  days_left(spent, Rate { per_day, since: Moment.epoch() }, limit)
}

test "a pipe that's at its limit to ten digits has no days left, whatever its rate" {
  spent = each(1.0, 0.7 + 0.2 + 0.1, 0.99999999996, 1e280, F64.infinity())
  expect at_rate(spent, each(0.0, 0.5)) == :used_up
  expect days_left(spent, none, 1.0) == :used_up
  expect days_left(0.99999999994, none, 1.0) == :unknown
}

test "days are rounded down, but the rounding of floats costs none" {
  expect at_rate(0.0, 0.1001) == :days(9)
  expect at_rate(0.5, 0.6) == :days(0)
  expect at_rate(0.9, 0.001) == :days(100)
  expect at_rate(0.0, 0.1, limit: 0.3) == :days(3)
  expect at_rate(0.9999999, 1e-8) == :days(10)
  expect at_rate(each(0.9999998999999999, 0.9999999000000002), 1e-8) == :days(10)
}

test "the sum's digits beyond the tenth still count toward the days" {
  expect at_rate(0.99 + 0.005 / 3.0, 0.001 / 3.0) == :days(25)
  expect at_rate(0.99999999994, 1e-12) == :days(60)
}

test "a limit of more than ten digits never leaves fewer than no days" {
  expect at_rate(0.123456789044, 1.0, limit: 0.12345678904) == :days(0)
}

test "only whole days are compared with the horizon" {
  expect at_rate(0.0, 1.0, limit: 36_500.9) == :days(36_500)
  expect at_rate(0.0, 1.0, limit: 36_501.0) == :beyond_horizon
  expect at_rate(0.0, each(0.0, 5e-324), limit: 1e280) == :beyond_horizon
}

fn stage_of(watched: Duration, in_gaps: Duration, total: F64 = 0.5) -> Stage {
  Stage {
    from: Moment.epoch(),
    up_to: Moment.epoch() + watched + in_gaps,
    in_gaps,
    added: 1e-9,
    total,
  }
}

fn has_rate(watched: Duration, in_gaps: Duration) -> Bool {
  Forecast([stage_of(watched, in_gaps)], 1, 1.0).rate is not none
}

test "exactly 7 watched days give a rate, and so does exactly half the time" {
  expect has_rate(168h, 9000h) and not has_rate(168h - 1us, 9000h)
  expect has_rate(1h, 1h) and not has_rate(1h, 1h + 1us)
  expect has_rate(1us, 0s) and not has_rate(0s, 0s)
}

test "thin stages still give a likely wear, and can still use up a pipe" {
  (total, expected) = each((0.5, DaysLeft.unknown), (1.0 - 2e-9, DaysLeft.used_up))
  outlook = Forecast([stage_of(1h, 2h, total)], 1, 1.0)
  expect outlook.likely_in_gaps == 2e-9 and outlook.rate is none and outlook.days_left == expected
}

test "only the stages that the rate is taken from need enough watched time" {
  stages = [stage_of(0s, 720h), stage_of(48h, 0s)]
  expect Forecast(stages, 1, 1.0).rate is not none and Forecast(stages, 2, 1.0).rate is none
}
