// Draws what a logger might write, and says what a report on it must begin with. This is written
// from the planners' rules, and calls none of the program's code.
import time

// So few levels make ties and plateaus common.
type Level = Int where 0 <= it <= 5

// The minutes since the row before. With this interval, a row may be early, on time or late.
type Wait = Int where 1 <= it <= 3
pub const interval = 2m

// A row that has no level is empty.
pub data Step { level: Level?, wait: Wait, starts_block: Bool }

pub data Line { sensor: Text = "pipe", time: Moment, level: Level? }

// The steps' lines, cut into consecutive blocks.
pub fn blocks_of(steps: [Step]) -> List<List<Line>> {
  var blocks = List<List<Line>>(), now = Moment.epoch()
  for step in steps {
    now += 1m * step.wait
    if step.starts_block or blocks.is_empty() { blocks.push([]) }
    blocks[blocks.size - 1].push(Line { time: now, level: step.level })
  }

  blocks
}

fn time_text(moment: Moment) -> Text { time.Timestamp.of(moment).text() }

pub fn csv_of(lines: [Line]) -> Text {
  var text = "sensor,time,celsius\n"
  for line in lines {
    text.add("{line.sensor},{time_text(line.time)},{line.level.map(level => "{level}") else ""}\n")
  }

  text
}

pub fn Line.is_reading(self) -> Bool { @level is not none }

// The gap around each empty row, and the one before each late reading.
fn gaps_of(lines: [Line]) -> List<(Moment, Moment)> {
  var gaps = List<(Moment, Moment)>()
  for at, line in lines {
    before = lines[..at].last_where(other => other.is_reading())?.time
    after = lines[at..].first_where(other => other.is_reading())?.time
    if not line.is_reading() {
      gaps.push_unique((before else lines[0].time, after else lines[lines.size - 1].time))
    } else if before is some(previous) and line.time - previous > interval {
      gaps.push_unique((previous, line.time))
    }
  }

  gaps
}

pub fn heading_of(lines: [Line]) -> Text {
  gaps = gaps_of(lines)
  var text = "Sensor    pipe\n"
  text.add("Period    {time_text(lines[0].time)} to {time_text(lines[lines.size - 1].time)}\n")
  text.add("Readings  {lines.count(line => line.is_reading())}\nGaps      {gaps.size}")
  for (from, to) in gaps {
    text.add("\n          {time_text(from)} to {time_text(to)} ({time.format_duration(to - from)})")
  }

  text
}
