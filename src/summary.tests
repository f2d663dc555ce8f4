import ./models/logs
import ./period { row_at }

// A summary of two readings.
fn spanning(sensor: Sensor, first: Int, last: Int) -> Summary {
  var summary = Summary(sensor, row_at(first, 20))
  summary.add(sensor, row_at(last, 500)) catch _ { panic("the readings are in order") }
  summary
}

test "another sensor's readings are refused" {
  var summary = spanning("pipe", 0, 10)
  expect summary.add("Pipe", row_at(11, 20)) fails :different_sensors
  expect summary.append(spanning("pipe ", 11, 12)) fails :different_sensors
  expect summary == spanning("pipe", 0, 10)
}

test "a period that shares even an instant is refused, as is one inside a gap" {
  var summary = spanning("pipe", 0, 10)
  expect summary.add("pipe", row_at(10, 20)) fails :overlap
  expect summary.append(spanning("pipe", each(-5, 0, 4, 10), each(11, 12))) fails :overlap
  expect summary.append(spanning("pipe", 4, 6)) fails :overlap
  expect summary == spanning("pipe", 0, 10)
}

// Takes any heat to one of six levels, so that ties and plateaus are common.
fn row_of(line: logs.Line) -> Row {
  level = line.heat.map(heat => (logs.hundredths_of(heat) / 100).floor_mod(6))
  Row { time: line.time, temperature: level.map(n => Temperature(n)), interval: line.interval }
}

fn summary_of(lines: [logs.Line]) -> Summary {
  var summary = Summary("pipe", row_of(lines[0]))
  for line in lines[1..] { summary.add("pipe", row_of(line)) }
  summary
}

test "joined parts equal one run" (first: logs.Step, later: List<logs.Step>) {
  blocks = logs.blocks_of([first] + later)
  var joined = summary_of(blocks[0])
  for lines in blocks[1..] { joined.append(summary_of(lines)) }

  whole = logs.lines_of([first] + later)
  expect joined == summary_of(whole)
  expect joined.period.gaps.size == logs.gaps_of(whole).size
}
