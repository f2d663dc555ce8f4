fn minute(n: Int) -> Moment { Moment.from_seconds(60 * n) }

// A reading, or a missed one, from a logger that should write one a minute.
pub fn row_at(n: Int, degrees: Int?) -> Row {
  Row { time: minute(n), temperature: degrees.map(whole => Temperature(whole)), interval: 1m }
}

// Has a row at each of these minutes, which is a reading unless it's also listed in `empty`.
fn period_of(minutes: [Int], interval: Interval, empty: [Int] = []) -> Period {
  require minutes.size > 0, every i in 1..minutes.size { minutes[i - 1] < minutes[i] }

  periods =
    minutes.map(n => Period(Row { ..row_at(n, if empty.has(n) { none } else { 20 }), interval }))
  var whole = periods[0]
  for later in periods[1..] { whole.append(later) }
  whole
}

fn gap(from: Int, to: Int) -> Gap { Gap { from: minute(from), to: minute(to) } }

test "readings that are on time or early leave no gap" {
  expect period_of([0, 5, 10, 11], 5m)
    == Period { first: minute(0), last: minute(11), readings: 4, interval: 5m, gaps: [] }
}

test "each late reading ends a gap" {
  expect period_of([0, 1, 3, 9, 10], 1m).gaps == [gap(1, 3), gap(3, 9)]
}

test "a gap between two periods is listed between their own" {
  var period = period_of([0, 2], 1m)
  period.append(period_of([5, 8], 1m))
  expect period.gaps == [gap(0, 2), gap(2, 5), gap(5, 8)]
}

test "when the interval changes, the earlier period says when the next reading is due" {
  var period = period_of([0, 10], 10m)
  period.append(period_of([20, 21], 1m))
  expect period.gaps == []

  period.append(period_of([23], 10m))
  expect period.gaps == [gap(21, 23)]
}

test "empty rows lie in a gap between the readings around them, whatever the interval" {
  period = period_of([0, 1, 2, 3, 4], each(1s, 1h), empty: [1, 2, 3])
  expect period.readings == 2 and period.gaps == [gap(0, 4)]
}

test "with no reading on one side, a gap runs to the period's edge" {
  expect period_of([0, 1, 2, 3, 4], 1h, empty: [0, 1, 4]).gaps == [gap(0, 2), gap(3, 4)]
  expect period_of([0, 5], 1h, empty: [0, 5]).gaps == [gap(0, 5)]
  expect period_of([7], 1h, empty: [7]).gaps == [gap(7, 7)]
}

test "gaps with no reading between them become one" {
  var period = period_of([0, 1], 1h, empty: [1])
  period.append(period_of([2, 3], 1h, empty: [2, 3]))
  period.append(period_of([4, 5, 6], 1h, empty: [4]))
  expect period.gaps == [gap(0, 5)]
}

test "gaps that meet at a reading stay two" {
  // Each of these periods is one gap from edge to edge, but the middle one has a reading at both.
  var period = period_of([0, 1], 1m, empty: [0, 1])
  period.append(period_of([2, 4], 1m))
  period.append(period_of([5, 6], 1m, empty: [5, 6]))
  expect period.gaps == [gap(0, 2), gap(2, 4), gap(4, 6)]
}

test "any stretch of time has just its own part of each gap" {
  period = period_of([0, 1, 3, 6, 7, 8], 1m, empty: [8])
  minutes_in_gaps = [1, 2, 3, 4, 5, 7]
  for from in -1..=9 {
    for to in from..=9 {
      expect period.time_in_gaps(minute(from), minute(to))
        == 1m * minutes_in_gaps.count(start => from <= start < to)
    }
  }
}

test "a lone empty row's gap takes no time" {
  expect period_of([7], 1h, empty: [7]).time_in_gaps(minute(each(0, 7)), minute(each(7, 9))) == 0s
}
