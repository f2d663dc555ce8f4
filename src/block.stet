// A temperature block is a CSV file of one sensor's readings, from the earliest to the latest.
part block_rules

import csv
import decimal
import time
import ./period { Interval, Row }
import ./rainflow { Celsius, Temperature }
import ./runs { Run, Runs }
import ./summary { Sensor, Summary, fits_in_list }

// The summary is none if the block has no rows, and the run is none if it has no readings.
pub data Block { summary: Summary?, longest_run: Run? }

pub data BadLine { line: Int, message: Text }

// What a logger writes in place of a reading when something goes wrong.
pub type FalseValue = Celsius where -1_000_000 <= it <= 1_000_000

// Summarizes a block a line at a time, so that its readings needn't fit in memory.
pub unique type Reader {
  pub readonly interval: Interval,
  pub readonly ignored: List<FalseValue>,
  pub readonly lines_read: Int = 0,
  parser: csv.LineReader,
  header_line: Int? = none,
  summary: Summary? = none,
  runs: Runs = Runs(),
  // The rows so far, which only the claims see.
  pub readonly series: ProofOnly<List<Row>> = proof_only([]),
}
  claim summarizes(@summary, @series)

  // The longest run is that of those rows.
  claim if fits_in_list(@series) { @runs.are_runs_of(@series) }

  // No temperature that's counted is a false value.
  claim every row in @series {
    every value in @ignored { row.temperature != value }
  }

pub fn Reader.new(interval: Interval, ignored: List<FalseValue>) -> Reader {
  claim result.interval == interval and result.ignored == ignored and result.series == []
  claim result.lines_read == 0

  Reader { interval, ignored, parser: csv.named_line_reader(',') }
}

// A line without its ending, or the byte-order mark that may start a file.
fn content_of(line: [u8], is_first: Bool) -> [u8] {
  content = line.strip_suffix("\r\n") else line[..line.size - 1]
  if is_first { content.strip_prefix("\u{feff}") else content } else { content }
}

// Takes the file's next line, with its ending.
pub fn Reader.add_line(edit self, line: [u8]) {
  proved require line.size > 0 and line[line.size - 1] == '\n'
  claim @interval == old @interval and @ignored == old @ignored
  claim @lines_read == old @lines_read + 1

  // The line goes to the CSV reader, once.
  claim csv.LineReader.add_line.calls.size == 1
    and csv.LineReader.add_line(_, content_of(line, old @lines_read == 0)) called

  // No row runs on into the next line, so none can swallow the rows below it.
  claim if succeeds { not @parser.is_mid_row() }

  // It's refused if it leaves a quote open, is malformed, is from another sensor or is out of
  // order, and only then. Otherwise its row is counted with its own time, and with its own
  // temperature unless that's ignored.
  claim every csv.LineReader.add_line(parser, _) returned outcome {
    succeeds == is_acceptable(outcome, parser, @interval, @ignored, old @summary)
      and if succeeds {
        @series == old @series + completed_by(outcome, parser, @interval, @ignored)
      }
  }

  // The summary has the sensor of that row, and of those before it.
  claim every csv.LineReader.add_line(parser, _) returned outcome {
    if succeeds and outcome is :row and not is_blank(parser) {
      @summary is some(so_far) and text_in(parser, "sensor") == so_far.sensor
    }
  }

  claim if old @summary is some(was) { @summary is some(now) and now.sensor == was.sensor }

  outcome = @parser.add_line(content_of(line, @lines_read == 0))
  @lines_read += 1
  if @parser.is_mid_row() {
    fail bad_row(@parser, "a quote isn't closed on the line where it opens")
  }

  if @header_line is none and not @parser.names.is_empty() { @header_line = @parser.line }
  match outcome {
    :row => @add_row()
    :need_input => {}
    :invalid(kind) => fail BadLine { line: @parser.error_line(), message: "{kind.message()}" }
  }
}

const no_line_ending = "it has no line ending, so the file may be cut short."
  + " If the file is whole, adding one will do"

// `rest` is whatever the file has after its last line ending.
pub fn Reader.finish(take self, rest: [u8]) -> Block {
  // The result has the sensor of the rows so far.
  claim if succeeds and @summary is some(so_far) {
    result.summary is some(found) and found.sensor == so_far.sensor
  }

  // It's exactly what one run over the block's rows gives.
  claim if succeeds {
    summarizes(result.summary, @series) and result.longest_run == @runs.longest
  }

  // It's refused if it's cut inside a line or its header is bad, and only then.
  claim succeeds == (rest.is_empty() and is_header(@parser.names))

  if not rest.is_empty() {
    fail BadLine { line: @lines_read + 1, message: no_line_ending }
  }

  check_header(@parser.names, @header_line else 1)
  Block { summary: @summary, longest_run: @runs.longest }
}

fn Reader.add_row(edit self) {
  // A row that has a time is never dropped, and if it has no temperature it's in a gap.
  claim if succeeds
      and text_in(@parser, "time") is some(text)
      and time.parse(text) is some(moment) {
    @summary is some(so_far)
      and so_far.period.last == moment
      and if text_in(@parser, "celsius") == "" { so_far.period.has_gap_over(moment, moment) }
  }

  // An ignored reading changes no swing, isn't under Readings and is in a gap. Any other counts.
  claim if succeeds and reading_in(@parser) is some(reading) {
    @summary is some(now)
      and if any value in @ignored { value == reading } {
        now.tally == (old @summary?.tally else rainflow.Tally())
          and now.period.readings == (old @summary?.period.readings else 0)
          and now.period.has_gap_over(now.period.last, now.period.last)
      } else {
        now.tally.unpaired.last() == reading
          and now.period.readings == (old @summary?.period.readings else 0) + 1
      }
  }

  // Only a blank row leaves the summary without the row's sensor.
  claim if succeeds and not is_blank(@parser) {
    @summary is some(so_far) and text_in(@parser, "sensor") == so_far.sensor
  }

  sensor = cell(@parser, "sensor")
  if sensor.is_empty()
      and cell(@parser, "celsius").is_empty()
      and cell(@parser, "time").is_empty() {
    return
  }

  row = parse_row(@parser, @interval, @ignored)
  if edit @summary is some(so_far) {
    so_far.add(sensor, row) catch refusal { fail bad_row(@parser, explain(refusal)) }
  } else {
    name = Sensor.of(sensor) else fail bad_row(@parser, "the sensor has no name")
    @summary = Summary(name, row)
  }

  @runs.add(row)
  @series = proof_only(@series + [row])
}

table explain(refusal: summary.Refusal) -> Str {
  :different_sensors => "the sensor isn't the one on the lines above"
  :overlap           => "the time isn't after the reading before it"
}

fn bad_row(parser: csv.LineReader, message: Str) -> BadLine {
  BadLine { line: parser.line, message }
}

// A header is judged in three places, and the fault that's met first is the one that's reported.
// 1. The CSV reader refuses a name that's repeated exactly, as soon as it reads the header.
// 2. `cell` refuses a missing column when the first row needs it, and gives that row's line.
// 3. `check_header` has the last word, once every line has passed, and gives the header's line. It
//    finds a missing column if there was no row, and a repeat that differs in its spaces.
// So to call `check_header` any sooner would change which message and line a planner gets.
fn cell(parser: csv.LineReader, column: Str) -> Str {
  at = parser.names.find_where(name => name.trim() == column)
    else fail bad_row(parser, "the header has no column named {column}")
  parser.row[at].trim()
}

// Without this, an empty file or a single line of anything would pass as a block.
fn check_header(names: [Text], line: Int) {
  claim succeeds == is_header(names)

  for column in ["sensor", "time", "celsius"] {
    match names.count(name => name.trim() == column) {
      0 => fail BadLine { line, message: "expected a header with sensor, time and celsius" }
      1 => {}
      // The CSV reader only finds those that have the same spaces around them.
      else => fail BadLine { line, message: "two columns have the same name" }
    }
  }
}

const not_a_temperature = "expected a temperature from -273.15 to 5000"

// Loggers leave the temperature empty when the sensor didn't answer. One that writes a false value
// has missed the reading too, so its row stays, and makes a gap.
fn parse_row(parser: csv.LineReader, interval: Interval, ignored: [FalseValue]) -> Row {
  celsius = cell(parser, "celsius")
  moment = time.parse(cell(parser, "time"))
    else fail bad_row(parser, "expected a time with a zone, such as 2026-01-31T23:59:00Z")
  missed = Row { time: moment, temperature: none, interval }
  if celsius.is_empty() { return missed }
  reading = parse_celsius(celsius) else fail bad_row(parser, not_a_temperature)
  if ignored.any(value => value == reading) { return missed }
  temperature = Temperature.of(reading) else fail bad_row(parser, not_a_temperature)
  Row { time: moment, temperature, interval }
}

// Rounds to the nearest hundredth of a degree.
fn parse_celsius(text: Str) -> Celsius? {
  // One that needs no rounding is kept exactly.
  claim if Celsius.read(text) is some(written) { result == written }

  // Nothing but a number is taken for a temperature, so a logger's "-" or "ERR" can't become 0.
  claim if result is not none {
    Celsius.read(text) is not none or decimal.split(text) is not none
  }

  Celsius.read(text) else round_to_hundredths(text)
}

// This goes by the digits as written, since a float would turn 2.6749999999999998 into a tie.
fn round_to_hundredths(text: Str) -> Celsius? {
  number = try decimal.split(text)
  var kept = 0, wanted = number.whole.size + number.exponent + 3, has_more = false
  for digits in [number.whole, number.fraction] {
    for digit in digits.bytes {
      if wanted > 0 {
        kept = try (try kept.checked_mul(10)).checked_add(Int(digit) - '0')
        wanted -= 1
      } else if digit != '0' {
        has_more = true
      }
    }
  }

  // The digits after the thousandths can only break a tie, so a single 1 stands in for them.
  padded = try decimal.from_digits(kept, max(wanted, 0) - 3, 4)
  ten_thousandths = if has_more { padded + 1 } else { padded }
  Celsius.from_ratio(ten_thousandths, if number.is_negative { -10_000 } else { 10_000 }, :half_even)
}
