// What a run is, for the claims. This calls none of the code that it judges.
part of runs

// Whether the rows from `first` to `last` are readings of one temperature, with no gap between
// them.
spec fn is_run(series: [Row], first: Int, last: Int) -> Bool {
  0 <= first <= last < series.size
    and series[last].temperature is not none
    and every at in first..last {
      series[at].temperature == series[last].temperature
        and series[at + 1].time - series[at].time <= series[at + 1].interval
    }
}

spec fn Run.spans(self, series: [Row], first: Int, last: Int) -> Bool {
  is_run(series, first, last)
    and series[last].temperature == @temperature
    and series[first].time == @from
    and series[last].time == @to
}

spec fn Run.is_no_worse_than(self, from: Moment, to: Moment) -> Bool {
  to - from < @to - @from or (to - from == @to - @from and @from <= from)
}

// Whether this is the longest run of these rows, and the earliest on a tie, or they have no
// reading.
spec fn is_longest(found: Run?, series: [Row]) -> Bool {
  run = found else return every row in series { row.is_empty() }
  (any last in 0..series.size {
    any first in 0..=last { run.spans(series, first, last) }
  })
    and every last in 0..series.size {
      every first in 0..=last {
        if is_run(series, first, last) {
          run.is_no_worse_than(series[first].time, series[last].time)
        }
      }
    }
}

// Where the run that ends at the last row begins.
spec fn start_of_last(series: [Row]) -> Int {
  claim series.size == 0 or 0 <= result < series.size
  claim if series.last() is some(row) and not row.is_empty() {
    is_run(series, result, series.size - 1)
  }

  claim every first in 0..result { not is_run(series, first, series.size - 1) }

  n = series.size
  if is_run(series, n - 2, n - 1) { start_of_last(series[..n - 1]) } else { n - 1 }
}

// Whether this is what's found in these rows, whose times rise.
pub spec fn Runs.are_runs_of(self, series: [Row]) -> Bool {
  opaque

  is_longest(@longest, series)
    and (every j in 0..series.size {
      every i in 0..j { series[i].time < series[j].time }
    })
    and match @current {
      some(run) => run.spans(series, start_of_last(series), series.size - 1)
      none => series.size == 0 or series[series.size - 1].is_empty()
    }
}
