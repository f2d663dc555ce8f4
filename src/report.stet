// The text that planners read.
import time
import unicode
import ./joining { Conflict }
import ./summary { Summary }

fn time_text(moment: Moment) -> Text { time.Timestamp.of(moment).text() }

fn period_text(summary: Summary) -> Text {
  "{time_text(summary.period.first)} to {time_text(summary.period.last)}"
}

// Every report starts with this, so that no figure is shown without its gaps.
fn heading(summary: Summary) -> Text {
  period = summary.period
  var rows: List<List<Text>> = [
    ["Sensor", summary.sensor],
    ["Period", period_text(summary)],
    ["Readings", "{period.readings}"],
    ["Gaps", "{period.gaps.size}"],
  ]

  for gap in period.gaps {
    rows.push([
      "",
      "{time_text(gap.from)} to {time_text(gap.to)} ({time.format_duration(gap.to - gap.from)})",
    ])
  }

  unicode.format_table(rows, [])
}

pub fn contents(summary: Summary) -> Text {
  counts = summary.tally.counts
  var rows: List<List<Text>> = [["Swing °C", "Cycles"]]
  for swing in counts.keys().sorted() { rows.push(["{swing}", "{counts[swing]}"]) }
  unpaired = summary.tally.unpaired.map(point => "{point}").join(" ")
  "{heading(summary)}\n{unicode.format_table(rows, [:right, :right])}\nUnpaired °C  {unpaired}\n"
}

pub fn conflict(found: Conflict) -> Text {
  (a, b) = (found.earlier.summary, found.later.summary)
  reason = match found.refusal {
    :different_sensors => "are from different sensors: {a.sensor} and {b.sensor}"
    :overlap => "overlap: {period_text(a)} and {period_text(b)}"
  }

  "{found.earlier.name} and {found.later.name} {reason}"
}
