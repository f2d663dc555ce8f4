// Draws the options of `life`, and says what it must print. This is written from the planners'
// rules, and calls none of the program's code. Wears are in the units of the drawn table.
import printf
import time
import ./logs { Line, time_text }
import ./wear_tables { Table, Units }

// How far the limit is above the total wear.
type Headroom = Int where -2 <= it <= 500_000_000

type Last = Int where 1 <= it <= 4

pub data Plan { before: Units, headroom: Headroom, last: Last? }

pub data Case { blocks: List<List<Line>>, weights: Table, plan: Plan }

// Wears are counted in half units, and so are exact.
data Stage { from: Moment, up_to: Moment, in_gaps: Duration, added: Int, total: Int }

fn Case.lines(self, blocks: Int) -> List<Line> { @blocks[..blocks].flat_map(lines => lines) }

fn Case.total(self, blocks: Int) -> Int { 2 * @plan.before + @weights.half_units(@lines(blocks)) }

fn Case.limit(self) -> Int { max(@total(@blocks.size) / 2 + @plan.headroom, 1) }

pub fn Case.options(self) -> Text {
  last = @plan.last.map(count => " --last {count}") else ""
  "--before {@plan.before}e{@weights.exponent} --limit {@limit()}e{@weights.exponent}{last}"
}

fn Case.stage(self, at: Int) -> Stage {
  lines = @lines(at + 1)
  from = lines[max(@lines(at).size - 1, 0)].time
  up_to = lines[lines.size - 1].time
  in_gaps = logs.gaps_of(@lines(@blocks.size))
    .sum(((start, end)) => max(min(end, up_to) - max(start, from), 0s))
  Stage { from, up_to, in_gaps, added: @total(at + 1) - @total(at), total: @total(at + 1) }
}

// A quotient's ten significant digits. If it's halfway between two roundings, either is right.
fn roundings(amount: F64) -> List<F64> {
  [1.0 - 1e-14, 1.0 + 1e-14].map(
    error => printf.format_double(amount * error, 'g', 10).to_float() else panic("it's finite")
  )
}

fn Case.wear_texts(self, units: F64) -> List<Text> {
  roundings(units * F64.from_decimal(1, @weights.exponent))
    .map(amount => printf.format_double(amount, 'g', 10))
}

fn per_microsecond(stages: [Stage]) -> F64? {
  watched = stages[stages.size - 1].up_to - stages[0].from - stages.sum(stage => stage.in_gaps)
  if watched == 0s {
    none
  } else {
    F64(stages.sum(stage => stage.added)) / 2.0 / F64(watched.micros())
  }
}

// Whether these stages have under 7 days of watched time, and are mostly gaps.
fn are_thin(stages: [Stage]) -> Bool {
  (span, in_gaps) =
    (stages[stages.size - 1].up_to - stages[0].from, stages.sum(stage => stage.in_gaps))
  span - in_gaps < 24h * 7 and in_gaps * 2 > span
}

// The sum is the last stage's total plus the likely wear, and `spent` is that to ten digits.
fn Case.days_left(self, last: Stage, likely: F64, spent: F64, rate: F64?) -> List<Text> {
  if spent >= F64(@limit()) { return ["none"] }
  per_day = rate.map(amount => amount * 86_400e6) else return ["unknown"]
  if per_day == 0.0 { return ["over 36500"] }
  left = F64(2 * @limit() - last.total) / 2.0 - likely
  roundings(left / per_day).map(exact => {
    days = exact.to_int() else panic("it's under 1e18")
    if days > 36_500 { "over 36500" } else { "{days}, until {time.date(last.up_to + 24h * days)}" }
  })
}

// What each closing line may be.
fn Case.closing(self, stages: [Stage]) -> List<(Text, List<Text>)> {
  last = stages[stages.size - 1]
  warning = if logs.gaps_of(@lines(stages.size)).is_empty() { "" } else { ", plus any in the gaps" }
  likely =
    per_microsecond(stages).map(rate => rate * F64(stages.sum(stage => stage.in_gaps).micros()))
  recent = stages.last_items(@plan.last else stages.size)
  rate = if are_thin(recent) { none } else { per_microsecond(recent) }
  per_year = rate.map(amount => {
    @wear_texts(amount * 365.0 * 86_400e6).map(text => "{text}, since {time_text(recent[0].from)}")
  })

  spent = roundings(F64(last.total) / 2.0 + (likely else 0.0))
  [
    ("Wear before     ", [@weights.wear_text(2 * @plan.before)]),
    ("Total wear      ", ["{@weights.wear_text(last.total)}{warning}"]),
    ("Likely in gaps  ", likely.map(amount => @wear_texts(amount)) else ["unknown"]),
    ("Wear per year   ", per_year else ["unknown"]),
    ("Limit           ", [@weights.wear_text(2 * @limit())]),
    ("Days left       ", spent.flat_map(amount => @days_left(last, likely else 0.0, amount, rate))),
  ]
}

// What `life` may print, if every swing is covered. There's only one report, but for a tie.
pub fn Case.reports(self) -> Set<Text> {
  stages = List.filled_by(@blocks.size, at => @stage(at))
  var cells: List<List<Text>> = [["Up to", "In gaps", "Added", "Total"]]
  for stage in stages {
    cells.push([
      time_text(stage.up_to),
      time.format_duration(stage.in_gaps),
      @weights.wear_text(stage.added),
      @weights.wear_text(stage.total),
    ])
  }

  heading = logs.heading_of(@lines(stages.size)).lines()[..4].join("\n")
  var reports: List<Text> = ["{heading}\n\n{logs.right_aligned(cells)}\n"]
  for (label, values) in @closing(stages) {
    reports = reports.flat_map(start => values.map(value => "{start}{label}{value}\n"))
  }

  Set.of(reports)
}
