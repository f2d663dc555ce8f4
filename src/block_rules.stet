// What a row of a block means, for the claims. Of the code that it judges, this only calls
// `parse_celsius`.
part of block

pub spec fn summarizes(summary: Summary?, series: [Row]) -> Bool {
  found = summary else return series.size == 0
  not fits_in_list(series) or found.is_summary_of(series)
}

spec fn text_in(parser: csv.LineReader, column: Str) -> Str? {
  text = try parser.row.get(try parser.names.find_where(name => name.trim() == column))
  text.trim()
}

spec fn reading_in(parser: csv.LineReader) -> Celsius? {
  parse_celsius(try text_in(parser, "celsius"))
}

spec fn is_header(names: [Text]) -> Bool {
  opaque

  names.count(name => name.trim() == "sensor") == 1
    and names.count(name => name.trim() == "time") == 1
    and names.count(name => name.trim() == "celsius") == 1
}

spec fn is_blank(parser: csv.LineReader) -> Bool {
  text_in(parser, "sensor") == ""
    and text_in(parser, "time") == ""
    and text_in(parser, "celsius") == ""
}

// The row that these cells spell, or none if they're blank or malformed.
spec fn row_in(parser: csv.LineReader, interval: Interval, ignored: [FalseValue]) -> Row? {
  moment = try time.parse(try text_in(parser, "time"))
  celsius = try text_in(parser, "celsius")
  if celsius == "" { return Row { time: moment, temperature: none, interval } }
  reading = try parse_celsius(celsius)
  if any value in ignored { value == reading } {
    return Row { time: moment, temperature: none, interval }
  }

  if reading < -273.15 or reading > 5000 { return none }
  Row { time: moment, temperature: Temperature(reading), interval }
}

spec fn rows_in(parser: csv.LineReader, interval: Interval, ignored: [FalseValue]) -> [Row] {
  if row_in(parser, interval, ignored) is some(row) { [row] } else { [] }
}

// The row, if any, that a step of the CSV reader completed.
spec fn completed_by(
  outcome: csv.LineResult,
  parser: csv.LineReader,
  interval: Interval,
  ignored: [FalseValue],
) -> [Row] {
  if outcome is :row { rows_in(parser, interval, ignored) } else { [] }
}

spec fn can_follow(
  parser: csv.LineReader,
  interval: Interval,
  ignored: [FalseValue],
  summary: Summary?,
) -> Bool {
  row = row_in(parser, interval, ignored) else return false
  sensor = text_in(parser, "sensor") else return false
  so_far = summary else return sensor != ""
  sensor == so_far.sensor and row.time > so_far.period.last
}

spec fn is_acceptable(
  outcome: csv.LineResult,
  parser: csv.LineReader,
  interval: Interval,
  ignored: [FalseValue],
  summary: Summary?,
) -> Bool {
  if parser.is_mid_row() { return false }
  match outcome {
    :row => is_blank(parser) or can_follow(parser, interval, ignored, summary)
    :need_input => true
    :invalid(_) => false
  }
}
