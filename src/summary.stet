// All that's kept of one sensor's readings over one period.
import bytes { Bytes }
import ./period { Period, Row }
import ./rainflow { Tally, Temperature }

// Names are compared exactly as they're spelled.
pub type Sensor = Text where it.size > 0, "is empty"

pub type Summary {
  pub readonly sensor: Sensor,
  pub readonly period: Period,
  pub readonly tally: Tally,
}
  // Each cycle uses up two readings, and each unpaired point one.
  claim @tally.points() <= @period.readings

  // The latest reading is always unpaired, and the next summary's swings start from it.
  claim if @period.readings > 0 { @tally.unpaired.size > 0 }

pub Summary is Bytes { is_saved = true }

// Why two sets of rows can't be combined.
pub type Refusal = different_sensors | overlap

spec fn temperatures_of(series: [Row]) -> [Temperature] {
  series.filter_map(row => row.temperature)
}

// Whether this is what one run over these rows gives.
pub spec fn Summary.is_summary_of(self, series: [Row]) -> Bool {
  opaque

  @period.is_period_of(series) and @tally.is_count_of(temperatures_of(series))
}

// The claims below are about lists of rows, and no list holds more than this.
pub spec fn fits_in_list(series: [Row]) -> Bool { series.size <= 1 << 48 }

pub fn Summary.new(sensor: Sensor, row: Row) -> Summary {
  claim result.sensor == sensor and result.is_summary_of([row])

  var tally = Tally()
  if row.temperature is some(temperature) { tally.add(temperature) }
  Summary { sensor, period: Period(row), tally }
}

pub fn Summary.sort_counts(edit self) {
  claim self == old self

  @tally.sort_counts()
}

// Fails unless rows of this sensor that start at this time can come next.
fn Summary.check_next(self, sensor: Str, start: Moment) {
  if sensor != @sensor { fail Refusal.different_sensors }
  if start <= @period.last { fail Refusal.overlap }
}

pub fn Summary.add(edit self, sensor: Str, row: Row) {
  claim succeeds == (sensor == old @sensor and row.time > old @period.last)
  claim @sensor == old @sensor
  claim if fails { identical(self, old self) }
  claim every series: List<Row> {
    if succeeds and (old self).is_summary_of(series) { @is_summary_of(series + [row]) }
  }

  @check_next(sensor, row.time)
  @period.append(Period(row))
  if row.temperature is some(temperature) { @tally.add(temperature) }
}

pub fn Summary.append(edit self, later: Summary) {
  // Only a later period of the same sensor is accepted, and it always is.
  claim succeeds == (later.sensor == old @sensor and later.period.first > old @period.last)
  claim @sensor == old @sensor and @period.first == old @period.first
  claim if succeeds { @period.last == later.period.last }

  // Joining two summaries gives exactly the summary of one run over their rows.
  claim every first: List<Row> {
    every second: List<Row> {
      if succeeds and (old self).is_summary_of(first) and later.is_summary_of(second) {
        @is_summary_of(first + second)
      }
    }
  }

  // No gap is lost.
  claim if succeeds {
    every gap in old @period.gaps + later.period.gaps { @period.has_gap_over(gap.from, gap.to) }
  }

  @check_next(later.sensor, later.period.first)
  @period.append(later.period)
  @tally.append(later.tally)
}
