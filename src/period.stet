// The time that a series of rows covers, and the gaps in it.
part proofs/period

import bytes { Bytes }
import ./rainflow { Temperature }

// The longest that the next reading may take, before the wait counts as a gap.
pub type Interval = Duration where it > 0s, "must be more than zero"

// A reading, or a missed one if it has no temperature.
pub data Row { time: Moment, temperature: Temperature?, interval: Interval }

// The times of the readings on either side of a gap, or of the period's edge where there's none.
pub data Gap { from: Moment, to: Moment }

pub type Period {
  pub readonly first: Moment,
  pub readonly last: Moment,
  pub readonly readings: Int,
  // The last row's interval, which says whether the next period's first reading is late.
  pub readonly interval: Interval,
  pub readonly gaps: List<Gap>,
  // Whether the first and the last row are empty. No reading ends the gap at such an edge, so a
  // join extends it. The first version's files have a reading at both edges, and neither field.
  pub readonly starts_empty: Bool = false,
  pub readonly ends_empty: Bool = false,
}
  // No two readings have the same time. This also keeps every count far from overflowing.
  claim 0 <= @readings <= @last.micros() - @first.micros() + 1
  claim every gap in @gaps { @first <= gap.from <= gap.to <= @last }
  claim if @readings == 0 {
    @starts_empty and @ends_empty and @gaps.size == 1
  } else {
    every gap in @gaps { gap.from < gap.to }
  }

  claim if @starts_empty { @gaps.size > 0 and @gaps[0].from == @first }
  claim if @ends_empty { @gaps.size > 0 and @gaps[@gaps.size - 1].to == @last }

  // The gaps are in order and don't overlap. Two may meet at a reading.
  claim every i in 1..@gaps.size { @gaps[i - 1].to <= @gaps[i].from }

  // Each end of a gap is a reading or an empty edge.
  claim @gaps.size < @readings + [@starts_empty, @ends_empty].count(is_empty => is_empty)

pub Period is Bytes

pub spec fn Row.is_empty(self) -> Bool { @temperature is none }

// A gap ends at a reading, or else at the end of the series.
pub spec fn gaps_in(series: [Row]) -> [Gap] {
  last = series.last() else return []
  ended_gaps(series)
    + if last.is_empty() { [Gap { from: gap_start(series), to: last.time }] } else { [] }
}

// One gap for each reading that follows an empty row, or came later than the one before it allowed.
spec fn ended_gaps(series: [Row]) -> [Gap] {
  n = series.size
  if n < 2 { return [] }
  (before, row) = (series[..n - 1], series[n - 1])
  ends_gap = not row.is_empty() and (series[n - 2].is_empty() or is_late(series[n - 2], row))
  ended_gaps(before) + if ends_gap { [Gap { from: gap_start(before), to: row.time }] } else { [] }
}

spec fn is_late(before: Row, row: Row) -> Bool {
  row.time.micros() > before.time.micros() + before.interval.micros()
}

// The time of the latest reading, or of the first row if there's none.
spec fn gap_start(series: [Row]) -> Moment {
  require series.size > 0

  n = series.size
  if n > 1 and series[n - 1].is_empty() { gap_start(series[..n - 1]) } else { series[n - 1].time }
}

pub spec fn Period.is_period_of(self, series: [Row]) -> Bool {
  opaque

  n = series.size
  n > 0
    and @readings == series.count(row => not row.is_empty())
    and @first == series[0].time
    and @last == series[n - 1].time
    and @interval == series[n - 1].interval
    and @gaps == gaps_in(series)
    and @starts_empty == series[0].is_empty()
    and @ends_empty == series[n - 1].is_empty()
    and every i in 1..n { series[i - 1].time < series[i].time }
}

// Whether all of this time lies within one gap.
pub spec fn Period.has_gap_over(self, from: Moment, to: Moment) -> Bool {
  any gap in @gaps { gap.from <= from and to <= gap.to }
}

// The microseconds of this gap that lie between two moments.
pub spec fn Gap.overlap(self, from: Moment, to: Moment) -> Int {
  max(min(@to.micros(), to.micros()) - max(@from.micros(), from.micros()), 0)
}

// No missed reading is hidden, and no gap is stretched over a reading.
pub proof fn gaps_match_rows(period: Period, series: [Row]) {
  require period.is_period_of(series)
  claim every row in series {
    if row.is_empty() {
      period.has_gap_over(row.time, row.time)
    } else {
      every gap in period.gaps { not (gap.from < row.time < gap.to) }
    }
  } by {
    row_among_gaps(series, row)
  }
}

// No wait that's longer than the interval is hidden, whether the rows around it are empty or not.
pub proof fn long_waits_are_gaps(period: Period, series: [Row]) {
  require period.is_period_of(series)
  claim every i in 1..series.size {
    if series[i].time - series[i - 1].time > series[i - 1].interval {
      period.has_gap_over(series[i - 1].time, series[i].time)
    }
  } by {
    wait_among_gaps(series, i)
  }
}

pub fn Period.new(row: Row) -> Period {
  claim result.is_period_of([row])

  is_empty = row.temperature is none
  Period {
    first: row.time,
    last: row.time,
    readings: if is_empty { 0 } else { 1 },
    interval: row.interval,
    gaps: if is_empty { [Gap { from: row.time, to: row.time }] } else { [] },
    starts_empty: is_empty,
    ends_empty: is_empty,
  }
}

pub fn Period.append(edit self, later: Period) {
  proved require @last < later.first

  // The result is the period of both series together, with exactly their gaps.
  claim every first: List<Row> {
    every second: List<Row> {
      if (old self).is_period_of(first) and later.is_period_of(second) {
        @is_period_of(first + second)
      }
    }
  } by {
    gaps_of_join(first, second)
  }

  claim @first == old @first and @last == later.last and @readings == old @readings + later.readings
  claim every gap in old @gaps + later.gaps { @has_gap_over(gap.from, gap.to) }

  // Time that has already passed is no more or less in gaps than it was.
  claim every from: Moment {
    every to: Moment {
      if to <= old @last {
        @gaps.sum(gap => gap.overlap(from, to)) == (old @gaps).sum(gap => gap.overlap(from, to))
      }
    }
  }

  // A gap between the two periods takes in the gap at each empty edge.
  if @ends_empty or later.starts_empty or later.first - @last > @interval {
    from = if @ends_empty { @gaps.remove(@gaps.size - 1).from } else { @last }
    to = if later.starts_empty { later.gaps[0].to } else { later.first }
    @gaps.push(Gap { from, to })
  }

  @gaps.extend(later.gaps[if later.starts_empty { 1 } else { 0 }..])
  @last = later.last
  @readings += later.readings
  @interval = later.interval
  @ends_empty = later.ends_empty
}

// How much of the time between these two moments lies in gaps.
pub fn Period.time_in_gaps(self, from: Moment, to: Moment) -> Duration {
  require from <= to
  claim result.micros() == @gaps.sum(gap => gap.overlap(from, to))
  claim 0s <= result <= to - from

  var total = 0s
  start = @gaps.partition_point(gap => gap.to <= from)
  for at, gap in @gaps[start..] {
    invariant total.micros() == @gaps[..start + at].sum(done => done.overlap(from, to))
    invariant 0s <= total <= if at == 0 { 0s } else { min(@gaps[start + at - 1].to, to) - from }

    if gap.from >= to { break }
    total += min(gap.to, to) - max(gap.from, from)
  }

  total
}
