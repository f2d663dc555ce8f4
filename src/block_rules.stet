// What a row of a block means, for the claims. Of the code that it judges, this only calls
// `parse_celsius`.
part of block

// The claims of Summary are about lists of rows, and a list holds at most 2^48.
pub spec fn summarizes(summary: Summary?, series: [Row]) -> Bool {
  found = summary else return series.size == 0
  series.size > 1 << 48 or found.is_summary_of(series)
}

spec fn text_in(rows: csv.LineReader, column: Str) -> Str? {
  text = try rows.row.get(try rows.names.find_where(name => name.trim() == column))
  text.trim()
}

spec fn reading_in(rows: csv.LineReader) -> Celsius? { parse_celsius(try text_in(rows, "celsius")) }

spec fn is_header(names: [Text]) -> Bool {
  opaque

  names.count(name => name.trim() == "sensor") == 1
    and names.count(name => name.trim() == "time") == 1
    and names.count(name => name.trim() == "celsius") == 1
}

spec fn is_blank(rows: csv.LineReader) -> Bool {
  text_in(rows, "sensor") == "" and text_in(rows, "time") == "" and text_in(rows, "celsius") == ""
}

// The row that these cells spell, or none if they're blank or malformed.
spec fn row_in(rows: csv.LineReader, interval: Interval, ignored: [FalseValue]) -> Row? {
  moment = try time.parse(try text_in(rows, "time"))
  celsius = try text_in(rows, "celsius")
  if celsius == "" { return Row { time: moment, temperature: none, interval } }
  reading = try parse_celsius(celsius)
  if any value in ignored { value == reading } {
    return Row { time: moment, temperature: none, interval }
  }

  if reading < -273.15 or reading > 5000 { return none }
  Row { time: moment, temperature: Temperature(reading), interval }
}

spec fn rows_in(rows: csv.LineReader, interval: Interval, ignored: [FalseValue]) -> [Row] {
  if row_in(rows, interval, ignored) is some(row) { [row] } else { [] }
}

// The row, if any, that a step of the CSV reader completed.
spec fn completed_by(
  outcome: csv.LineResult,
  rows: csv.LineReader,
  interval: Interval,
  ignored: [FalseValue],
) -> [Row] {
  if outcome is :row { rows_in(rows, interval, ignored) } else { [] }
}

spec fn can_follow(
  rows: csv.LineReader,
  interval: Interval,
  ignored: [FalseValue],
  summary: Summary?,
) -> Bool {
  row = row_in(rows, interval, ignored) else return false
  sensor = text_in(rows, "sensor") else return false
  so_far = summary else return sensor != ""
  sensor == so_far.sensor and row.time > so_far.period.last
}

spec fn is_acceptable(
  outcome: csv.LineResult,
  rows: csv.LineReader,
  interval: Interval,
  ignored: [FalseValue],
  summary: Summary?,
) -> Bool {
  if rows.is_mid_row() { return false }
  match outcome {
    :row => is_blank(rows) or can_follow(rows, interval, ignored, summary)
    :need_input => true
    :invalid(_) => false
  }
}
