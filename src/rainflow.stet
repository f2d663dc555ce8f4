// Rainflow counting by the four-point method. A peak and a valley make a cycle once the turning
// points on either side of them reach at least as far.
part rainflow_rules, proofs/rainflow

import bytes { Bytes }

pub type Celsius = Decimal(2)

// From absolute zero to well above where any metal melts.
pub type Temperature = Celsius where -273.15 <= it <= 5000

// The distance between a peak and a valley.
pub type Swing = Celsius where 0 < it <= 5273.15

// The cycles found in a series of temperatures, and what's needed to go on counting.
pub type Tally {
  // The number of cycles of each size. A size that never occurred has no entry.
  pub readonly counts: Map<Swing, Int> = Map(),
  // The first temperature, the peaks and valleys that aren't in a cycle yet, and the latest one.
  pub readonly unpaired: List<Temperature> = [],
}
  claim is_settled(@unpaired)
  claim every _, cycles in @counts { cycles > 0 }

pub Tally is Bytes

pub spec fn Tally.cycles(self, swing: Swing) -> Int { @counts.get(swing) else 0 }

// The number of temperatures that are in a cycle or unpaired.
pub spec fn Tally.points(self) -> Int { 2 * @counts.values().sum() + @unpaired.size }

pub spec fn cycles_above(counts: Map<Swing, Int>, size: Celsius) -> Int {
  counts.entry_list().sum(entry => if entry.key > size { entry.value } else { 0 })
}

// The half cycles that are larger than this. An unfinished swing is one, and a cycle is two.
pub spec fn Tally.halves_above(self, size: Celsius) -> Int {
  2 * cycles_above(@counts, size) + swings_above(@unpaired, size)
}

// Whether this is what one run over these temperatures gives.
pub spec fn Tally.is_count_of(self, temperatures: [Temperature]) -> Bool {
  opaque

  @unpaired == unpaired_after([], temperatures) and every swing: Swing {
    @cycles(swing) == cycles_in([], temperatures).count_of(swing)
  }
}

pub fn Tally.new() -> Tally {
  claim result.is_count_of([]) and result.points() == 0

  Tally {}
}

// Whether the temperature went straight through `middle`, which is then no peak or valley.
fn passes_through(before: Temperature, middle: Temperature, after: Temperature) -> Bool {
  min(before, after) <= middle <= max(before, after)
}

// Whether the swing from `start` to `end` turns back inside the one from `before` to `after`.
fn is_nested(
  before: Temperature,
  start: Temperature,
  end: Temperature,
  after: Temperature,
) -> Bool {
  if start > end { before <= end and after >= start } else { before >= end and after <= start }
}

pub fn Tally.add(edit self, temperature: Temperature) {
  claim every series: List<Temperature> {
    if (old self).is_count_of(series) { @is_count_of(series + [temperature]) }
  } by {
    run_one_more([], series, temperature)
  }

  claim @points() <= (old self).points() + 1
  claim @unpaired == with_point(old @unpaired, temperature)
  claim every swing: Swing {
    @cycles(swing)
      == (old self).cycles(swing) + closed_by(old @unpaired, temperature).count_of(swing)
  }

  // Swings only grow.
  claim every size: Celsius { @halves_above(size) >= (old self).halves_above(size) } by {
    step_shrinks_no_swing(old @unpaired, temperature, size)
  }

  loop {
    invariant every least: Celsius {
      cycles_above(@counts, least) + closed_by(@unpaired, temperature).count(swing => swing > least)
        == cycles_above(old @counts, least)
          + closed_by(old @unpaired, temperature).count(swing => swing > least)
    }

    invariant 2 * @counts.values().sum() + @unpaired.size <= (old self).points()
    invariant with_point(@unpaired, temperature) == with_point(old @unpaired, temperature)
    invariant every swing: Swing {
      (@counts.get(swing) else 0) + closed_by(@unpaired, temperature).count_of(swing)
        == (old self).cycles(swing) + closed_by(old @unpaired, temperature).count_of(swing)
    }

    size = @unpaired.size
    if size < 2 { break }
    start = @unpaired[size - 2]
    end = @unpaired[size - 1]
    if passes_through(start, end, temperature) {
      @unpaired.truncate(size - 1)
    } else if size >= 3 and is_nested(@unpaired[size - 3], start, end, temperature) {
      @counts.get_or_insert((start - end).abs(), 0) += 1
      @unpaired.truncate(size - 2)
    } else {
      break
    }
  }

  if @unpaired.last() != temperature { @unpaired.push(temperature) }
}

// Goes on with the temperatures that `later` counted. Only its unpaired points can still pair with
// ours, so its cycles are just added.
pub fn Tally.append(edit self, later: Tally) {
  // Joining two tallies gives exactly the tally of one run over both series.
  claim every first: List<Temperature> {
    every second: List<Temperature> {
      if (old self).is_count_of(first) and later.is_count_of(second) {
        @is_count_of(first + second)
      }
    }
  }

  claim @points() <= (old self).points() + later.points()
  claim every size: Celsius { @halves_above(size) >= (old self).halves_above(size) }

  for at, temperature in later.unpaired {
    invariant @points() <= (old self).points() + at
    invariant @unpaired == unpaired_after(old @unpaired, later.unpaired[..at])
    invariant every swing: Swing {
      @cycles(swing)
        == (old self).cycles(swing) + cycles_in(old @unpaired, later.unpaired[..at]).count_of(swing)
    }

    @add(temperature)
  }

  @add_counts(later.counts)
  proof append_is_one_run(old self, later, self)
}

// Lists the counts from the smallest swing to the largest, in place of the order they were found
// in.
pub fn Tally.sort_counts(edit self) {
  claim self == old self and @points() == (old self).points()

  var sorted = Map<Swing, Int>()
  for swing in @counts.keys().sorted() { sorted[swing] = @counts[swing] }
  proof permutation_of_equal_maps(sorted, @counts)
  @counts = sorted
}

fn Tally.add_counts(edit self, counts: Map<Swing, Int>) {
  proved require every _, cycles in counts { cycles > 0 }
  claim @unpaired == old @unpaired
  claim @counts.values().sum() == old @counts.values().sum() + counts.values().sum()
  claim every size: Celsius {
    cycles_above(@counts, size) >= cycles_above(old @counts, size)
  }

  claim every swing: Swing {
    @cycles(swing) == (old self).cycles(swing) + (counts.get(swing) else 0)
  }

  for swing, cycles in counts { @counts.get_or_insert(swing, 0) += cycles }
}
