// The text that planners read.
import time
import unicode
import ./summary { Summary }

pub fn time_text(moment: Moment) -> Text { time.Timestamp.of(moment).text() }

// Every report starts with this, so that no figure is shown without its gaps.
fn heading(summary: Summary) -> Text {
  period = summary.period
  var rows: List<List<Text>> = [
    ["Sensor", summary.sensor],
    ["Period", "{time_text(period.first)} to {time_text(period.last)}"],
    ["Readings", "{period.readings}"],
    ["Gaps", "{period.gaps.size}"],
  ]

  for gap in period.gaps {
    rows.push([
      "",
      "{time_text(gap.from)} to {time_text(gap.to)} ({time.format_duration(gap.to - gap.from)})",
    ])
  }

  unicode.format_table(rows, [])
}

pub fn contents(summary: Summary) -> Text {
  counts = summary.tally.counts
  var rows: List<List<Text>> = [["Swing °C", "Cycles"]]
  for swing in counts.keys().sorted() { rows.push(["{swing}", "{counts[swing]}"]) }
  unpaired = summary.tally.unpaired.map(point => "{point}").join(" ")
  "{heading(summary)}\n{unicode.format_table(rows, [:right, :right])}\nUnpaired °C  {unpaired}\n"
}
