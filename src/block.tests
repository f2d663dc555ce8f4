import ./models/logs { Digit }

const header = "sensor,time,celsius\n"

fn summarize(text: Str, ignored: List<FalseValue> = []) -> Summary? {
  var reader = Reader(1m, ignored)
  for line in text.lines() { reader.add_line("{line}\n") }
  reader.finish("").summary
}

fn problem_in(text: Str, ignored: List<FalseValue> = []) -> Text {
  _ = summarize(text, ignored) catch bad { return "{bad.line}: {bad.message}" }
  "none"
}

// What a block's only row is counted as, or none if it's refused.
fn temperature_of(text: Str) -> Temperature? {
  found = summarize("{header}p,2026-01-01T00:00:00Z,{text}") catch _ { return none }
  (try found).tally.unpaired[0]
}

test temperature_of {
  "20"                       => 20
  "-273.15"                  => -273.15
  "5e3"                      => 5000
  "20.125"                   => 20.12
  "538.13599999999997"       => 538.14
  "20.135"                   => 20.14
  "-20.125"                  => -20.12
  "2.6749999999999998"       => 2.67
  "20.125000000000000001"    => 20.13
  "-273.154"                 => -273.15
  "5000.005"                 => 5000
  "1e-400"                   => 0
  "2e0001"                   => 20
  "0e99999999999999999999"   => 0
  "1e-99999999999999999999"  => 0
  "1e99999999999999999999"   => none
  "922337203685477.580001"   => none
  "99999999999999999999.125" => none
  "5000.006"                 => none
  "."                        => none
  "-273.16"                  => none
  "9999"                     => none
  "1e400"                    => none
  "NaN"                      => none
  "20C"                      => none
}

type Hundredths = Int where -27_315 < it < 500_000
type Repeats = Int where 0 <= it <= 30

test "a temperature is rounded from all of its digits" (
  hundredths: Hundredths,
  third_place: Digit,
  filler: Digit,
  repeats: Repeats,
  last: Digit,
) {
  size = hundredths.abs()
  rest = "{third_place}{"{filler}".repeat(repeats)}{last}"
  half = "5{"0".repeat(repeats + 1)}"
  rounded = if rest > half or (rest == half and size % 2 == 1) { size + 1 } else { size }
  sign = if hundredths < 0 { "-" } else { "" }
  text = each(
    "{sign}{size / 100}.{(size % 100).zero_pad(2)}{rest}",
    "{sign}0.{size.zero_pad(6)}{rest}e+04",
    "{sign}{size}{rest}E-{rest.size + 2}",
  )

  expect temperature_of(text) is some(found)
    and found.units == if hundredths < 0 { -rounded } else { rounded }
}

test "columns go by name, and times may be in any zone" {
  expect summarize("celsius,note,time,sensor\n 20 ,\"a, b\",2026-01-01T01:00:00+01:00,\"pipe\"\n\n")
    == summarize("{header}pipe,2026-01-01T00:00:00Z,20")
}

test "an empty temperature leaves a gap" {
  rows = "p,2026-01-01T00:00:00Z,20\np,2026-01-01T00:01:00Z,\np,2026-01-01T00:02:00Z,30"
  expect summarize(header + rows) is some(found)
    and found.period.readings == 2
    and found.period.gaps.size == 1
}

test "a block may have no readings" {
  expect summarize("{header}p,2026-01-01T00:00:00Z,") is some(found) and found.period.readings == 0
}

test "a block may have no rows" { expect summarize(header + each("", ",,")) is none }

test "a row with all three cells empty is skipped" {
  row = "p,2026-01-01T00:00:00Z,20"
  expect summarize("{header},,\n{row}\n , ,\"\"") == summarize(header + row)
  expect summarize("sensor,time,celsius,note\n{row},\n,,,checked") == summarize(header + row)
}

test "an empty row's sensor and time are checked" {
  start = "{header}p,2026-01-01T00:01:00Z,{each("", "20")}\n"
  expect problem_in("{start}{each("q", "")},2026-01-01T00:02:00Z,")
    == "3: the sensor isn't the one on the lines above"
  expect problem_in("{start}p,2026-01-01T00:0{each(0, 1)}:00Z,")
    == "3: the time isn't after the reading before it"
  expect problem_in("{start}p,{each("", "2026-01-01 00:02:00")},")
    == "3: expected a time with a zone, such as 2026-01-31T23:59:00Z"
  expect problem_in("{header},2026-01-01T00:02:00Z,") == "2: the sensor has no name"
}

// What becomes of a block's only row, if these values are ignored.
fn fate_of(text: Str) -> Text {
  ignored: List<FalseValue> = [0, 850.25, -9999, 1_000_000, -1_000_000]
  found = summarize("{header}p,2026-01-01T00:00:00Z,{text}", ignored) catch _ { return "refused" }
  if found == summarize("{header}p,2026-01-01T00:00:00Z,") { return "missed" }
  if found == summarize("{header}p,2026-01-01T00:00:00Z,{text}") { "counted" } else { "changed" }
}

test fate_of {
  "0.00"                   => "missed"
  "-0.0"                   => "missed"
  "0.004"                  => "missed"
  "-0.005"                 => "missed"
  "1e-400"                 => "missed"
  "0.00500000000000000001" => "counted"
  "0.01"                   => "counted"
  "-0.01"                  => "counted"
  "850.254"                => "missed"
  "850.245"                => "counted"
  "850.255"                => "counted"
  "-9999.0"                => "missed"
  "-9.999E+03"             => "missed"
  "-9998.995"              => "missed"
  "-9999.01"               => "refused"
  "9999"                   => "refused"
  "1000000.005"            => "missed"
  "-999999.99999999999999" => "missed"
  "1000000.006"            => "refused"
  "1e400"                  => "refused"
  "ERR"                    => "refused"
  "NaN"                    => "refused"
  "-"                      => "refused"
}

test "an ignored reading's sensor and time are checked, and its row isn't blank" {
  start = "{header}p,2026-01-01T00:01:00Z,{each("0", "20")}\n"
  expect problem_in("{start}{each("q", "")},2026-01-01T00:02:00Z,0", [0])
    == "3: the sensor isn't the one on the lines above"
  expect problem_in("{start}p,2026-01-01T00:0{each(0, 1)}:00Z,0", [0])
    == "3: the time isn't after the reading before it"
  expect problem_in("{start},,0", [0])
    == "3: expected a time with a zone, such as 2026-01-31T23:59:00Z"
}

test "a temperature alone isn't skipped" {
  expect problem_in("{header},,20")
    == "2: expected a time with a zone, such as 2026-01-31T23:59:00Z"
}

test "a file with no header isn't taken for an empty block" {
  expect problem_in(each("", "p,2026-01-01T00:00:00Z,20"))
    == "1: expected a header with sensor, time and celsius"
}

test "a header that lacks a column is refused, even with no rows below it" {
  expect problem_in(each("time,celsius", "sensor,celsius", "sensor,time"))
    == "1: expected a header with sensor, time and celsius"
}

test "a header that names a column twice is refused" {
  expect problem_in("sensor,time,celsius,celsius\np,2026-01-01T00:00:00Z,20,30")
    == "1: two columns have the same name"
}

test "a header may have spaces after its commas, as its rows may" {
  expect summarize("sensor, time, celsius\np, 2026-01-01T00:00:00Z, 20")
    == summarize("{header}p,2026-01-01T00:00:00Z,20")
}

test "a space doesn't hide that a column is named twice" {
  expect problem_in("sensor,time,celsius, celsius\np,2026-01-01T00:00:00Z,20,540")
    == "1: two columns have the same name"
}

test "a header is accepted if it names each column once, however the names are written" (
  spellings: [logs.Quoting; 3],
  extra: (logs.Column, logs.Quoting)?,
) {
  needed: List<(logs.Column, logs.Quoting)> = [
    (:sensor, spellings[0]),
    (:time, spellings[1]),
    (:celsius, spellings[2]),
  ]
  columns = if extra is some(added) { needed + [added] } else { needed }
  line = logs.Line { time: Moment.epoch(), heat: :degrees(5) }
  names = columns.map(((column, quoting)) => quoting.around(column.name)).join(",")
  cells = columns.map(((column, quoting)) => logs.cell_text(line, column, quoting)).join(",")
  if extra is some((column, _)) and column != :note {
    expect problem_in("{names}\n{cells}") == "1: two columns have the same name"
  } else {
    expect summarize("{names}\n{cells}") == summarize("{header}pipe,1970-01-01T00:00:00Z,5")
  }
}

test "a bad row is refused with its line" {
  start = "{header}p,2026-01-01T00:01:00Z,20\n"
  expect problem_in("{start}q,2026-01-01T00:02:00Z,20")
    == "3: the sensor isn't the one on the lines above"
  expect problem_in("{start}p,2026-01-01T00:0{each(0, 1)}:00Z,20")
    == "3: the time isn't after the reading before it"
  expect problem_in("{start}p,2026-01-01 00:02:00,20")
    == "3: expected a time with a zone, such as 2026-01-31T23:59:00Z"
  expect problem_in("{start}p,2026-01-01T00:02:00Z,-9999")
    == "3: expected a temperature from -273.15 to 5000"
  expect problem_in("{start}p,2026-01-01T00:02:00Z,20,5").starts_with("3: ")
  expect problem_in("{start}p,2026-01-01T00:02:00Z,\"20").starts_with("3: ")
  expect problem_in("{header},2026-01-01T00:02:00Z,20") == "2: the sensor has no name"
  expect problem_in("sensor,time,kelvin\np,2026-01-01T00:02:00Z,20")
    == "2: the header has no column named celsius"
}

test "whatever its notes hold, a block is refused or has a reading for each line" {
  for first in logs.odd_notes() {
    for second in logs.odd_notes() {
      text = "sensor,time,celsius,note\n"
        + "p,2026-01-01T00:00:00Z,20,{first}\np,2026-01-01T00:01:00Z,30,{second}\n"
      found = summarize(text) catch _ { continue }
      expect found?.period.readings == 2
    }
  }
}
