// Rainflow counting by the four-point method. A peak and a valley make a cycle once the turning
// points on either side of them reach at least as far.

pub type Celsius = Decimal(2)

// From absolute zero to well above where any metal melts.
pub type Temperature = Celsius where -273.15 <= it <= 5000

// The distance between a peak and a valley.
pub type Swing = Celsius where 0 < it <= 5273.15

// The cycles found in a series of temperatures, and what's needed to go on counting.
pub type Tally {
  // The number of cycles of each size. A size that never occurred has no entry.
  pub readonly counts: Map<Swing, Int> = Map(),
  // The first temperature, the peaks and valleys that aren't in a cycle yet, and the latest one.
  pub readonly unpaired: List<Temperature> = [],
}

// Whether the temperature went straight through `middle`, which is then no peak or valley.
fn passes_through(before: Temperature, middle: Temperature, after: Temperature) -> Bool {
  min(before, after) <= middle <= max(before, after)
}

// Whether the swing from `start` to `end` turns back inside the one from `before` to `after`.
fn is_nested(
  before: Temperature,
  start: Temperature,
  end: Temperature,
  after: Temperature,
) -> Bool {
  if start > end { before <= end and after >= start } else { before >= end and after <= start }
}

pub fn Tally.add(edit self, temperature: Temperature) {
  loop {
    size = @unpaired.size
    if size < 2 { break }
    start = @unpaired[size - 2]
    end = @unpaired[size - 1]
    if passes_through(start, end, temperature) {
      @unpaired.truncate(size - 1)
    } else if size >= 3 and is_nested(@unpaired[size - 3], start, end, temperature) {
      @counts.get_or_insert((start - end).abs(), 0) += 1
      @unpaired.truncate(size - 2)
    } else {
      break
    }
  }

  if @unpaired.last() != temperature { @unpaired.push(temperature) }
}

// Goes on with the temperatures that `later` counted. Only its unpaired points can still pair with
// ours, so its cycles are just added.
pub fn Tally.append(edit self, later: Tally) {
  for temperature in later.unpaired { @add(temperature) }
  for swing, cycles in later.counts { @counts.get_or_insert(swing, 0) += cycles }
}
