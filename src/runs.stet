// Finds a block's longest run of one temperature, which may be a frozen logger's.
part runs_rules

import ./period { Row }
import ./rainflow { Temperature }

// Consecutive readings of one temperature, with no gap between them.
pub data Run { temperature: Temperature, from: Moment, to: Moment }

fn Run.length(self) -> Duration { @to - @from }

pub fn Run.may_be_frozen(self) -> Bool { @length() >= 12h }

// The runs of one block's rows, which all have the same interval.
pub type Runs {
  // The run that ends at the latest row, unless that's empty.
  current: Run? = none,
  // On a tie, this is the earliest.
  pub readonly longest: Run? = none,
}

pub fn Runs.new() -> Runs {
  claim result.are_runs_of([])

  Runs {}
}

pub fn Runs.add(edit self, row: Row) {
  claim every series: List<Row> {
    if (old self).are_runs_of(series)
        and (series.size == 0 or series[series.size - 1].time < row.time) {
      @are_runs_of(series + [row])
    }
  }

  temperature = row.temperature else {
    @current = none
    return
  }

  var run = Run { temperature, from: row.time, to: row.time }
  if @current is some(so_far)
      and so_far.temperature == temperature
      and row.time - so_far.to <= row.interval {
    run.from = so_far.from
  }

  @current = run
  if @longest is some(best) and best.length() >= run.length() { return }
  @longest = run
}
