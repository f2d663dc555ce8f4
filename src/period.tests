fn minute(n: Int) -> Moment { Moment.from_seconds(60 * n) }

fn period_of(minutes: [Int], interval: Interval) -> Period {
  periods = minutes.map(n => Period(Reading { time: minute(n), temperature: 20, interval }))
  var whole = periods[0]
  for later in periods[1..] { whole.append(later) }
  whole
}

fn gap(from: Int, to: Int) -> Gap { Gap { from: minute(from), to: minute(to) } }

test "readings that are on time or early leave no gap" {
  expect period_of([0, 5, 10, 11], 5m)
    == Period { first: minute(0), last: minute(11), readings: 4, interval: 5m, gaps: [] }
}

test "each late reading ends a gap" {
  expect period_of([0, 1, 3, 9, 10], 1m).gaps == [gap(1, 3), gap(3, 9)]
}

test "a gap between two periods is listed between their own" {
  var period = period_of([0, 2], 1m)
  period.append(period_of([5, 8], 1m))
  expect period.gaps == [gap(0, 2), gap(2, 5), gap(5, 8)]
}

test "when the interval changes, the earlier period says when the next reading is due" {
  var period = period_of([0, 10], 10m)
  period.append(period_of([20, 21], 1m))
  expect period.gaps == []

  period.append(period_of([23], 10m))
  expect period.gaps == [gap(21, 23)]
}
