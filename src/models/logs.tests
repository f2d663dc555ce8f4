// Draws what a logger might write, and says what a report on it must be. This is written from the
// planners' rules, and calls none of the program's code.
import time
import ./textbook

// So few levels make ties and plateaus common.
pub type Level = Int where 0 <= it <= 5

pub type Digit = Int where 0 <= it <= 9

// Any temperature, with one more digit than is kept.
type Thousandths = Int where -273_150 <= it <= 5_000_000

pub type Heat = degrees(Level) | thousandths(Thousandths)

// The ticks since the row before, which are usually minutes. With this interval, a row may be
// early, on time or late.
type Wait = Int where 1 <= it <= 3
const usual_interval = 2m

// The microseconds that are added to a wait, so that a row may be only just late.
type Jitter = Int where -1 <= it <= 1

// The minutes that a row's zone is ahead of UTC.
type Zone = Int where -1439 <= it <= 1439

// A row that has no heat is empty.
pub data Step { heat: Heat?, wait: Wait, jitter: Jitter, zone: Zone, starts_block: Bool }

pub data Line {
  sensor: Text = "pipe",
  time: Moment,
  zone: Zone = 0,
  heat: Heat?,
  filler: Text = "",                    // what's written if there's no heat
  interval: Duration = usual_interval,  // the one that its block is counted with
}

// The steps' lines, cut into consecutive blocks.
pub fn blocks_of(steps: [Step], tick: Duration = 1m) -> List<List<Line>> {
  var blocks = List<List<Line>>(), now = Moment.epoch()
  for step in steps {
    now += tick * step.wait + 1us * step.jitter
    if step.starts_block or blocks.is_empty() { blocks.push([]) }
    blocks[blocks.size - 1].push(Line { time: now, zone: step.zone, heat: step.heat })
  }

  blocks
}

// The steps' lines, as one block.
pub fn lines_of(steps: [Step]) -> List<Line> { blocks_of(steps).flat_map(lines => lines) }

pub fn time_text(moment: Moment) -> Text { time.Timestamp.of(moment).text() }

pub fn decimal_text(units: Int, places: Int) -> Text {
  (size, one) = (units.abs(), 10.pow(places))
  "{if units < 0 { "-" } else { "" }}{size / one}.{(size % one).zero_pad(places)}"
}

fn heat_text(line: Line) -> Text {
  match line.heat {
    none => line.filler
    some(:degrees(level)) => "{level}"
    some(:thousandths(units)) => decimal_text(units, 3)
  }
}

fn local_time_text(moment: Moment, zone: Zone) -> Text {
  if zone == 0 { return time_text(moment) }
  (sign, minutes) = (if zone < 0 { "-" } else { "+" }, zone.abs())
  offset = "{sign}{(minutes / 60).zero_pad(2)}:{(minutes % 60).zero_pad(2)}"
  time_text(moment + 1m * zone).replace("Z", offset)
}

pub type Column = sensor | time | celsius | note
pub type Quoting = bare | spaced | quoted

// The ways that two loggers' files may differ and still mean the same.
pub data Layout {
  // The columns that come first. Any others that a block needs follow them.
  leading: List<Column> = [],
  quoting: Quoting = :bare,
  has_byte_order_mark: Bool = false,
  has_carriage_returns: Bool = false,
  has_blank_rows: Bool = false,
}

pub fn Quoting.around(self, text: Str) -> Text {
  match self {
    :bare => text
    :spaced => " {text} "
    :quoted => "\"{text}\""
  }
}

pub fn cell_text(line: Line, column: Column, quoting: Quoting) -> Text {
  match column {
    :sensor => quoting.around(line.sensor)
    :time => quoting.around(local_time_text(line.time, line.zone))
    :celsius => quoting.around(heat_text(line))
    :note => "\"valve 2\"\", open, then shut\""
  }
}

// Every text of up to three quotes, commas and letters, whether or not it's a valid cell.
pub fn odd_notes() -> Set<Text> {
  marks = ["", "\"", ",", "a"]
  Set.of(marks.flat_map(a => marks.flat_map(b => marks.map(c => "{a}{b}{c}"))))
}

pub fn csv_of(lines: [Line], layout: Layout) -> Text {
  var columns = List<Column>()
  for column in layout.leading + [:sensor, :time, :celsius] { columns.push_unique(column) }
  var rows: List<Text> = [columns.map(column => layout.quoting.around(column.name)).join(",")]
  for line in lines {
    if layout.has_blank_rows { rows.push(",".repeat(columns.size - 1)) }
    rows.push(columns.map(column => cell_text(line, column, layout.quoting)).join(","))
  }

  mark = if layout.has_byte_order_mark { "\u{feff}" } else { "" }
  ending = if layout.has_carriage_returns { "\r\n" } else { "\n" }
  "{mark}{rows.join(ending)}{ending}"
}

pub fn Line.is_reading(self) -> Bool { @heat is not none }

// The gap around each empty row, and the one before each late reading.
pub fn gaps_of(lines: [Line]) -> List<(Moment, Moment)> {
  var gaps = List<(Moment, Moment)>()
  for at, line in lines {
    before = lines[..at].last_where(other => other.is_reading())?.time
    after = lines[at..].first_where(other => other.is_reading())?.time
    if not line.is_reading() {
      gaps.push_unique((before else lines[0].time, after else lines[lines.size - 1].time))
    } else if before is some(previous) and line.time - previous > lines[at - 1].interval {
      gaps.push_unique((previous, line.time))
    }
  }

  gaps
}

pub fn heading_of(lines: [Line]) -> Text {
  gaps = gaps_of(lines)
  var text = "Sensor    pipe\n"
  text.add("Period    {time_text(lines[0].time)} to {time_text(lines[lines.size - 1].time)}\n")
  text.add("Readings  {lines.count(line => line.is_reading())}\nGaps      {gaps.size}")
  for (from, to) in gaps {
    text.add("\n          {time_text(from)} to {time_text(to)} ({time.format_duration(to - from)})")
  }

  text
}

// Rounds to the nearest, and a tie to the even one.
pub fn hundredths_of(heat: Heat) -> Int {
  match heat {
    :degrees(level) => 100 * level
    :thousandths(units) => {
      (below, rest) = (units.floor_div(10), units.floor_mod(10))
      if rest > 5 or (rest == 5 and below % 2 != 0) { below + 1 } else { below }
    }
  }
}

// A reading is missed if it rounds to one of these hundredths of a degree.
pub fn ignoring(lines: [Line], values: [Int]) -> List<Line> {
  lines.map(line => {
    is_ignored = line.heat is some(heat) and values.has(hundredths_of(heat))
    Line { ..line, heat: if is_ignored { none } else { line.heat }, filler: "" }
  })
}

// The cycles and the unpaired points, in hundredths of a degree.
pub fn counts_of(lines: [Line]) -> textbook.Counted {
  textbook.count(lines.filter_map(line => line.heat).map(heat => hundredths_of(heat)))
}

pub fn right_aligned(rows: [List<Text>]) -> Text {
  var text = ""
  for row in rows {
    cells = List.filled_by(row.size, column => {
      row[column].pad_start(rows.map(other => other[column].char_count()).max() else 0)
    })

    text.add("{cells.join("  ")}\n")
  }

  text
}

// What `show` prints.
pub fn contents_of(lines: [Line]) -> Text {
  counted = counts_of(lines)
  var rows: List<List<Text>> = [["Swing °C", "Cycles"]]
  for size in counted.cycles.sorted() {
    rows.push_unique([decimal_text(size, 2), "{counted.cycles.count(other => other == size)}"])
  }

  points = counted.unpaired.map(point => decimal_text(point, 2))
  unpaired = if points.is_empty() { "none" } else { points.join(" ") }
  "{heading_of(lines)}\n\n{right_aligned(rows)}\nUnpaired °C  {unpaired}\n"
}

// A block's longest run of one temperature, or the earliest on a tie, as its first and last line.
fn longest_run(lines: [Line]) -> (Line, Line)? {
  gaps = gaps_of(lines)
  var best: (Line, Line)? = none
  for at, first in lines {
    heat = first.heat else continue
    for last in lines[at..] {
      if last.heat.map(other => hundredths_of(other)) != hundredths_of(heat) { break }
      if gaps.any(((from, to)) => first.time <= from and to <= last.time) { break }
      if best is some((start, end)) and end.time - start.time >= last.time - first.time { continue }
      best = (first, last)
    }
  }

  best
}

// What `count` warns of for this block, if anything.
pub fn warnings_of(name: Str, lines: [Line]) -> List<Text> {
  if lines.is_empty() { return ["{name}: it has no rows, so it adds nothing"] }
  (first, last) = longest_run(lines) else return []
  if last.time - first.time < 12h { return [] }
  degrees = decimal_text(hundredths_of(first.heat else panic("a run has readings")), 2)
  times = "from {time_text(first.time)} to {time_text(last.time)}"
  ["{name}: the logger may be frozen, since it read {degrees} °C {times}"]
}
