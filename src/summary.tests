type Level = Int where 0 <= it <= 5

// The minutes since the reading before. Anything over one is a gap.
type Wait = Int where 1 <= it <= 3

data Step { level: Level, wait: Wait, starts_part: Bool }

fn reading(minute: Int, degrees: Int) -> Row {
  Row {
    time: Moment.from_seconds(60 * minute),
    temperature: rainflow.Celsius(degrees),
    interval: 1m,
  }
}

// A summary of two readings.
fn spanning(sensor: Sensor, first: Int, last: Int) -> Summary {
  var summary = Summary(sensor, reading(first, 20))
  summary.add(sensor, reading(last, 500)) catch _ { panic("the readings are in order") }
  summary
}

test "another sensor's readings are refused" {
  var summary = spanning("pipe", 0, 10)
  expect summary.add("Pipe", reading(11, 20)) fails :different_sensors
  expect summary.append(spanning("pipe ", 11, 12)) fails :different_sensors
  expect summary == spanning("pipe", 0, 10)
}

test "a period that shares even an instant is refused, as is one inside a gap" {
  var summary = spanning("pipe", 0, 10)
  expect summary.add("pipe", reading(10, 20)) fails :overlap
  expect summary.append(spanning("pipe", each(-5, 0, 4, 10), each(11, 12))) fails :overlap
  expect summary.append(spanning("pipe", 4, 6)) fails :overlap
  expect summary == spanning("pipe", 0, 10)
}

test "joined parts equal one run" (steps: List<Step>) {
  var whole = Summary("pipe", reading(0, 2)), minute = 0
  var parts: List<Summary> = [whole]
  for step in steps {
    minute += step.wait
    next = reading(minute, step.level)
    whole.add("pipe", next)
    if step.starts_part {
      parts.push(Summary("pipe", next))
    } else {
      parts[parts.size - 1].add("pipe", next)
    }
  }

  var joined = copy parts[0]
  for later in parts[1..] { joined.append(later) }
  expect joined == whole
  expect joined.period.gaps.size == steps.count(step => step.wait > 1)
}
