// The text that planners read.
import printf
import time
import unicode
import ./block { Block }
import ./floats
import ./forecast { DaysLeft, Forecast }
import ./joining { Conflict }
import ./life
import ./summary { Summary }
import ./wear { Usage }

fn time_text(moment: Moment) -> Text { time.Timestamp.of(moment).text() }

fn period_text(summary: Summary) -> Text {
  "{time_text(summary.period.first)} to {time_text(summary.period.last)}"
}

// Every report starts with this, so that no figure is shown without its gaps.
fn overview(summary: Summary) -> List<List<Text>> {
  [
    ["Sensor", summary.sensor],
    ["Period", period_text(summary)],
    ["Readings", "{summary.period.readings}"],
    ["Gaps", "{summary.period.gaps.size}"],
  ]
}

fn heading(summary: Summary) -> Text {
  var rows = overview(summary)
  for gap in summary.period.gaps {
    rows.push([
      "",
      "{time_text(gap.from)} to {time_text(gap.to)} ({time.format_duration(gap.to - gap.from)})",
    ])
  }

  unicode.format_table(rows, [])
}

pub fn contents(summary: Summary) -> Text {
  counts = summary.tally.counts
  var rows: List<List<Text>> = [["Swing °C", "Cycles"]]
  for swing in counts.keys().sorted() { rows.push(["{swing}", "{counts[swing]}"]) }
  points = summary.tally.unpaired
  unpaired = if points.is_empty() { "none" } else { points.map(point => "{point}").join(" ") }
  "{heading(summary)}\n{unicode.format_table(rows, [:right, :right])}\nUnpaired °C  {unpaired}\n"
}

// Adding 0 turns a table's -0 into 0.
fn wear_text(amount: F64) -> Text { printf.format_double(amount + 0.0, 'g', floats.shown_digits) }

fn total_text(total: F64, summary: Summary) -> Text {
  shown = wear_text(total)
  if summary.period.gaps.is_empty() { shown } else { "{shown}, plus any in the gaps" }
}

pub fn wear_by_band(summary: Summary, usages: [Usage]) -> Text {
  proved require wear.never_falls(usages)

  var bands: List<List<Text>> = [["Up to °C", "Cycles", "Unfinished", "Wear"]]
  for usage in usages {
    amount = usage.cycle_wear() + usage.unfinished_wear()
    bands.push(["{usage.band.up_to}", "{usage.cycles}", "{usage.unfinished}", wear_text(amount)])
  }

  totals = wear.Totals(usages)
  closing: List<List<Text>> = [
    ["Wear from cycles", wear_text(totals.of_cycles)],
    ["Wear from unfinished swings", wear_text(totals.of_unfinished)],
    ["Total wear", total_text(totals.overall(), summary)],
  ]

  by_band = unicode.format_table(bands, [:right, :right, :right, :right])
  "{heading(summary)}\n{by_band}\n{unicode.format_table(closing, [])}"
}

// The date that's this many days later. A Date ends with the year 9999, but the calendar repeats
// every 400 years, so a later one is worked out that much earlier.
fn date_text(start: Moment, days: Int) -> Text {
  if time.date(start).plus_days(days) is some(date) { return "{date}" }
  early = time.date(start).plus_days(days - 146_097) else panic("the horizon is under 400 years")
  "{early.year + 400}-{early.month.zero_pad(2)}-{early.day.zero_pad(2)}"
}

fn days_left_text(days_left: DaysLeft, end: Moment) -> Text {
  match days_left {
    :used_up => "none"
    :unknown => "unknown"
    :days(days) => "{days}, until {date_text(end, days)}"
    :beyond_horizon => "over {forecast.horizon}"
  }
}

pub fn wear_over_time(
  joined: Summary,
  stages: [life.Stage],
  before: F64,
  outlook: Forecast,
) -> Text {
  var history: List<List<Text>> = [["Up to", "In gaps", "Added", "Total"]]
  for stage in stages {
    history.push([
      time_text(stage.up_to),
      time.format_duration(stage.in_gaps),
      wear_text(stage.added),
      wear_text(stage.total),
    ])
  }

  per_year =
    outlook.rate.map(rate => "{wear_text(365.0 * rate.per_day)}, since {time_text(rate.since)}")
  closing: List<List<Text>> = [
    ["Wear before", wear_text(before)],
    ["Total wear", total_text(stages[stages.size - 1].total, joined)],
    ["Likely in gaps", outlook.likely_in_gaps.map(amount => wear_text(amount)) else "unknown"],
    ["Wear per year", per_year else "unknown"],
    ["Limit", wear_text(outlook.limit)],
    ["Days left", days_left_text(outlook.days_left, joined.period.last)],
  ]

  [
    unicode.format_table(overview(joined), []),
    unicode.format_table(history, [:right, :right, :right, :right]),
    unicode.format_table(closing, []),
  ].join("\n")
}

pub fn conflict(found: Conflict) -> Text {
  (a, b) = (found.earlier.summary, found.later.summary)
  reason = match found.refusal {
    :different_sensors => "are from different sensors: {a.sensor} and {b.sensor}"
    :overlap => "overlap: {period_text(a)} and {period_text(b)}"
  }

  "{found.earlier.name} and {found.later.name} {reason}"
}

// What `count` says of a block that may not be what it seems.
pub fn warning(found: Block) -> Text? {
  if found.summary is none { return "it has no rows, so it adds nothing" }
  run = try found.longest_run
  if not run.may_be_frozen() { return none }
  times = "from {time_text(run.from)} to {time_text(run.to)}"
  "the logger may be frozen, since it read {run.temperature} °C {times}"
}
