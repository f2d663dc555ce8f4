// The time that a series of readings covers, and the gaps in it.
import bytes { Bytes }
import ./rainflow { Temperature }

// The longest that the next reading may take, before the wait counts as a gap.
pub type Interval = Duration where it > 0s, "must be more than zero"

pub data Reading { time: Moment, temperature: Temperature, interval: Interval }

// The times of the readings on either side of a gap.
pub data Gap { from: Moment, to: Moment }

pub type Period {
  pub readonly first: Moment,
  pub readonly last: Moment,
  pub readonly readings: Int,
  // The last reading's interval, which says whether the next period follows without a gap.
  pub readonly interval: Interval,
  pub readonly gaps: List<Gap>,
}
  // No two readings have the same time. This also keeps every count far from overflowing.
  claim 1 <= @readings <= @last.micros() - @first.micros() + 1
  claim every gap in @gaps { @first <= gap.from < gap.to <= @last }

pub Period is Bytes

// Every place where a reading came later than the one before it allowed.
pub spec fn gaps_in(series: [Reading]) -> [Gap] {
  n = series.size
  if n < 2 {
    []
  } else {
    gaps_in(series[..n - 1]) + gap_between(series[n - 2], series[n - 1])
  }
}

spec fn gap_between(a: Reading, b: Reading) -> [Gap] {
  is_late = b.time.micros() > a.time.micros() + a.interval.micros()
  if is_late { [Gap { from: a.time, to: b.time }] } else { [] }
}

pub spec fn Period.is_period_of(self, series: [Reading]) -> Bool {
  opaque

  n = series.size
  @readings == n
    and @first == series[0].time
    and @last == series[n - 1].time
    and @interval == series[n - 1].interval
    and @gaps == gaps_in(series)
    and every i in 1..n { series[i - 1].time < series[i].time }
}

pub fn Period.new(reading: Reading) -> Period {
  claim result.is_period_of([reading])

  Period {
    first: reading.time,
    last: reading.time,
    readings: 1,
    interval: reading.interval,
    gaps: [],
  }
}

pub fn Period.append(edit self, later: Period) {
  proved require @last < later.first

  // The result is the period of both series together, with exactly their gaps.
  claim every first: List<Reading> {
    every second: List<Reading> {
      if (old self).is_period_of(first) and later.is_period_of(second) {
        @is_period_of(first + second)
      }
    }
  } by {
    gaps_of_join(first, second)
  }

  claim @first == old @first and @last == later.last and @readings == old @readings + later.readings
  claim every gap in old @gaps + later.gaps { @gaps.has(gap) }

  if later.first - @last > @interval { @gaps.push(Gap { from: @last, to: later.first }) }
  @gaps.extend(later.gaps)
  @last = later.last
  @readings += later.readings
  @interval = later.interval
}

proof fn gaps_of_join(first: [Reading], second: [Reading]) {
  require first.size > 0, second.size > 0
  claim gaps_in(first + second)
    == gaps_in(first) + gap_between(first[first.size - 1], second[0]) + gaps_in(second)
  decreases second.size

  rest = second[..second.size - 1]
  if rest.size > 0 { gaps_of_join(first, rest) }
}
