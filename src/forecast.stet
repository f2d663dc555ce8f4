// Estimates the wear that the gaps hide, and when a pipe will reach its limit.
import ./floats { held_digits, shown_digits, to_digits }
import ./life { Stage }
import ./wear_table { Weight }

pub type WearLimit = Weight where it > 0.0, "must be more than zero"

// No date is given for more days than this.
pub const horizon = 36_500

pub type DaysLeft = used_up | unknown | days(Int) | beyond_horizon

// The wear per day of watched time.
pub data Rate { per_day: F64, since: Moment }

// The likely wear and the rate are none if their stages have no watched time, and the rate is also
// none if its stages are thin.
pub data Forecast { likely_in_gaps: F64?, rate: Rate?, limit: WearLimit, days_left: DaysLeft }

// The wear that these stages would add over this span, at their rate while they were watched.
fn wear_over(span: Duration, stages: [Stage]) -> F64? {
  watched = stages.sum(stage => stage.watched())
  if watched == 0s { return none }
  stages.sum(stage => stage.added) * (F64(span.micros()) / F64(watched.micros()))
}

// Whether too little of these stages was watched to take a rate from them.
fn are_thin(stages: [Stage]) -> Bool {
  watched = stages.sum(stage => stage.watched())
  watched < 24h * 7 and stages.sum(stage => stage.in_gaps) > watched
}

fn days_left(spent: F64, rate: Rate?, limit: WearLimit) -> DaysLeft {
  if to_digits(spent, shown_digits) >= limit { return :used_up }
  per_day = rate?.per_day else return :unknown
  if per_day == 0.0 { return :beyond_horizon }

  // If the limit has more digits than are shown, the sum may be just past it.
  sum = to_digits(spent, held_digits)
  if sum >= limit { return :days(0) }

  // The rounding of floats is left out first, since it could cost a whole day.
  whole_days = to_digits(floats.difference(limit, sum) / per_day, shown_digits).floor()
  if whole_days > F64(horizon) { return :beyond_horizon }
  :days(whole_days.to_int() else panic("it's from 0 to the horizon"))
}

// The rate is that of the last `recent` stages.
pub fn Forecast.new(stages: [Stage], recent: Size, limit: WearLimit) -> Forecast {
  require 0 < recent <= stages.size
  spec in_gaps = stages[stages.size - recent..].sum(stage => stage.in_gaps)
  spec watched =
    stages[stages.size - recent..].sum(stage => stage.up_to - stage.from - stage.in_gaps)

  // There's a rate if its stages were watched for 7 days, or for half of their time, and only then.
  claim (result.rate is not none) == (watched >= 168h or (watched != 0s and watched >= in_gaps))

  // No days left are forecast from stages that are mostly gaps and have under 7 watched days.
  claim if in_gaps > watched and watched < 168h { result.days_left is :used_up | :unknown }

  likely_in_gaps = wear_over(stages.sum(stage => stage.in_gaps), stages)
  latest = stages.last_items(recent)
  daily_wear = if are_thin(latest) { none } else { wear_over(24h, latest) }
  rate = daily_wear.map(per_day => Rate { per_day, since: latest[0].from })
  spent = stages[stages.size - 1].total + (likely_in_gaps else 0.0)
  Forecast { likely_in_gaps, rate, limit, days_left: days_left(spent, rate, limit) }
}
