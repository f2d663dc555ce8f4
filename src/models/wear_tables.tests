// Draws a wear table, and says what `wear` must print with it. The wear is worked out exactly, in
// whole numbers, and none of the program's code is called.
import printf
import sim
import ./logs { Line, decimal_text }

// Sizes are in hundredths of a degree.
const widest_swing = 527_315
type UpTo = Int where 1 <= it <= widest_swing
type Offset = Int where -1 <= it <= 1

// Where a band ends. A random limit would seldom be next to one of the log's swings.
pub type End = at(UpTo) | beside_a_swing(Offset)

// A cycle's wear is in units of 10^exponent. These are few enough that an exact total has no more
// than the ten digits that are shown.
pub type Units = Int where 0 <= it <= 999_999
type Exponent = Int where -20 <= it <= 12

pub data Plan { bands: List<(End, Units)>, exponent: Exponent, covers_any_swing: Bool }

pub data Band { up_to: Int, units: Int }
pub data Table { bands: List<Band>, exponent: Int }

fn unfinished_sizes(lines: [Line]) -> List<Int> {
  points = logs.counts_of(lines).unpaired
  List.filled_by(max(points.size - 1, 0), at => (points[at] - points[at + 1]).abs())
}

fn all_sizes(lines: [Line]) -> List<Int> { logs.counts_of(lines).cycles + unfinished_sizes(lines) }

pub fn table_for(lines: [Line], plan: Plan) -> Table {
  var units_by_limit = Map<Int, Int>()
  for (end, units) in plan.bands {
    limit = match end {
      :at(size) => Int(size)
      :beside_a_swing(offset) => max(sim.one_of(all_sizes(lines) + [1]) + offset, 1)
    }

    units_by_limit[limit] = units
  }

  if plan.covers_any_swing or plan.bands.is_empty() { units_by_limit[widest_swing] = 7 }
  bands = units_by_limit.map((up_to, units) => Band { up_to, units })
  Table { bands: bands.sorted_by(band => band.up_to), exponent: plan.exponent }
}

// The same bands and wears, with the wears in rising order.
pub fn Table.rising(self) -> Table {
  units = @bands.map(band => band.units).sorted()
  Table { ..self, bands: List.filled_by(units.size, at => Band { ..@bands[at], units: units[at] }) }
}

// The `up_to` of the first band that wears less than the one before it.
pub fn Table.first_fall(self) -> Text? {
  for at in 1..@bands.size {
    if @bands[at].units < @bands[at - 1].units { return decimal_text(@bands[at].up_to, 2) }
  }

  none
}

pub fn Table.csv(self) -> Text {
  rows = @bands.map(band => "{decimal_text(band.up_to, 2)},{band.units}e{@exponent}\n")
  "up_to,wear\n{rows.join("")}"
}

// The swings that are beyond the last band.
pub fn Table.uncovered(self, lines: [Line]) -> List<Text> {
  all_sizes(lines)
    .filter(size => @bands.all(band => band.up_to < size))
    .map(size => decimal_text(size, 2))
}

fn Table.count_in(self, band: Band, sizes: [Int]) -> Int {
  sizes.count(size => @bands.first_where(other => other.up_to >= size) == band)
}

pub fn Table.wear_text(self, half_units: Int) -> Text {
  exact = "{5 * half_units}e{@exponent - 1}".to_float() else panic("that's a number")
  printf.format_double(exact, 'g', 10)
}

// The total wear, if every swing is covered.
pub fn Table.half_units(self, lines: [Line]) -> Int {
  cycles = logs.counts_of(lines).cycles
  sizes = cycles + cycles + unfinished_sizes(lines)
  @bands.sum(band => @count_in(band, sizes) * band.units)
}

// What `wear` prints, if every swing is covered.
pub fn Table.report_on(self, lines: [Line]) -> Text {
  var rows: List<List<Text>> = [["Up to °C", "Cycles", "Unfinished", "Wear"]]
  var of_cycles = 0, of_unfinished = 0
  for band in @bands {
    cycles = @count_in(band, logs.counts_of(lines).cycles)
    unfinished = @count_in(band, unfinished_sizes(lines))
    amount = @wear_text((2 * cycles + unfinished) * band.units)
    rows.push([decimal_text(band.up_to, 2), "{cycles}", "{unfinished}", amount])
    of_cycles += 2 * cycles * band.units
    of_unfinished += unfinished * band.units
  }

  warning = if logs.gaps_of(lines).is_empty() { "" } else { ", plus any in the gaps" }
  """
    {logs.heading_of(lines)}

    {logs.right_aligned(rows)}
    Wear from cycles             {@wear_text(of_cycles)}
    Wear from unfinished swings  {@wear_text(of_unfinished)}
    Total wear                   {@wear_text(of_cycles + of_unfinished)}{warning}

    """
}
