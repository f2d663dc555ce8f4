// Facts about the gaps in a series of rows, each proved by leaving off the last row.
part of period

// What comes before a series only changes its gaps up to its first reading.
proof fn gaps_of_join(first: [Row], second: [Row]) {
  require first.size > 0, second.size > 0

  spec both = first + second
  spec own = ended_gaps(second)
  spec has_no_reading = second[0].is_empty() and own.size == 0
  claim if has_no_reading { second[second.size - 1].is_empty() }
  claim gap_start(both) == gap_start(if has_no_reading { first } else { second })
  claim ended_gaps(both)
    == if has_no_reading {
      ended_gaps(first)
    } else if second[0].is_empty() {
      ended_gaps(first) + [Gap { from: gap_start(first), to: own[0].to }] + own[1..]
    } else {
      ended_gaps(first + [second[0]]) + own
    }

  decreases second.size

  rest = second[..second.size - 1]
  if rest.size > 0 { gaps_of_join(first, rest) }
}

// An empty row is in a gap that has ended or in the one that's still open. A reading is in neither.
proof fn row_among_gaps(series: [Row], row: Row) {
  require series.has(row), every i in 1..series.size { series[i - 1].time < series[i].time }

  spec last = series[series.size - 1]
  claim row.time <= last.time
  claim if row.is_empty() {
    (any gap in ended_gaps(series) { gap.from <= row.time <= gap.to })
      or (last.is_empty() and gap_start(series) <= row.time)
  } else {
    row.time <= gap_start(series)
      and every gap in ended_gaps(series) { not (gap.from < row.time < gap.to) }
  }

  decreases series.size

  rest = series[..series.size - 1]
  if rest.size > 0 { gaps_end_in_time(rest) }
  if rest.has(row) { row_among_gaps(rest, row) }
}

// A long wait is in a gap that has ended or in the one that's still open.
proof fn wait_among_gaps(series: [Row], at: Int) {
  require 1 <= at < series.size, every i in 1..series.size { series[i - 1].time < series[i].time }

  spec last = series[series.size - 1]
  claim series[at].time <= last.time
  claim if is_late(series[at - 1], series[at]) {
    (any gap in ended_gaps(series) {
      gap.from <= series[at - 1].time and series[at].time <= gap.to
    }) or (last.is_empty() and gap_start(series) <= series[at - 1].time)
  }

  decreases series.size

  rest = series[..series.size - 1]
  gaps_end_in_time(rest)
  if at < rest.size { wait_among_gaps(rest, at) }
}

proof fn gaps_end_in_time(series: [Row]) {
  require series.size > 0, every i in 1..series.size { series[i - 1].time < series[i].time }
  claim gap_start(series) <= series[series.size - 1].time
  claim every gap in ended_gaps(series) { gap.to <= series[series.size - 1].time }
  decreases series.size

  if series.size > 1 { gaps_end_in_time(series[..series.size - 1]) }
}
