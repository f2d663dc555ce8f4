// Weights a tally with the planners' wear table, by Miner's rule: the wear of all cycles adds up.
part proofs/wear

import csv
import system
import ./floats { NonNegative }
import ./rainflow { Celsius, Tally, Temperature }

// A summary has fewer than 1e19 swings, so their total wear is far below the largest float.
pub type Weight = NonNegative where it <= 1e280, "must be at most 1e280"

type UpTo = Celsius where it > 0, "must be more than zero"

// The swings above the previous band's limit and up to this one's, and the wear of one such cycle.
pub data Band { up_to: UpTo, wear: Weight }
Band is csv.Csv

pub type Table { pub readonly bands: List<Band> }
  claim every j in 0..@bands.size {
    every i in 0..j { @bands[i].up_to < @bands[j].up_to }
  }

pub data BadTable { message: Text }

// A swing that's larger than any in the table. Giving it the last band's wear would understate it.
pub data OffTable { swing: Celsius }

// The whole cycles and the unfinished swings that fall in one band.
pub data Usage { band: Band, cycles: Int, unfinished: Int }

data Swings { size: Celsius, count: Int }

// CSV lets a quoted cell span lines, so two stray quotes would swallow the bands between them.
fn check_quotes(text: Str) {
  var parser = csv.line_reader(',')
  parser.max_row_bytes = system.no_limit
  for line in text.lines() {
    _ = parser.add_line(line)  // Any other fault is reported when the table is decoded.
    if parser.is_mid_row() {
      fail BadTable {
        message: "line {parser.line}: a quote isn't closed on the line where it opens",
      }
    }
  }
}

// What `trim_cells` takes off a name.
const padding = ascii_set(" \t")

// If two names differ in the spaces around them, `csv.decode` only finds the repeat in a row, and
// gives that row's line.
fn check_header(text: Str) {
  var parser = csv.reader(text, ',')
  _ = parser.next() catch _ { return }  // The later checks report a malformed header.
  for column in ["up_to", "wear"] {
    if parser.row.count(name => name.trim_chars(padding) == column) > 1 {
      fail BadTable { message: "two columns have the same name, on line {parser.line}" }
    }
  }
}

pub fn Table.parse(file: [u8]) -> Table {
  text = file.utf8() else fail BadTable { message: "it isn't UTF-8 text" }
  check_header(text)
  check_quotes(text)
  bands = csv.decode<Band>(text, ',', csv.RecordOptions { trim_cells: true }) catch e {
    fail BadTable { message: "{e}" }
  }

  if bands.is_empty() { fail BadTable { message: "the table has no rows" } }
  for at in 1..bands.size {
    if bands[at].up_to <= bands[at - 1].up_to {
      fail BadTable {
        message: "up_to must rise, but {bands[at].up_to} follows {bands[at - 1].up_to}",
      }
    }
  }

  Table { bands }
}

spec fn Table.covers(self, size: Celsius) -> Bool {
  @bands.last() is some(top) and size <= top.up_to
}

spec fn Table.is_in_band(self, size: Celsius, band: Int) -> Bool {
  0 <= band < @bands.size
    and size <= @bands[band].up_to
    and (band == 0 or size > @bands[band - 1].up_to)
}

// How many of these swings each band has.
fn Table.count_by_band(self, swings: [Swings]) -> List<Int> {
  claim if succeeds and every group in swings { group.size >= 0 } {
    every band in 0..@bands.size {
      result[band..].sum()
        == swings.sum(group => if group.size > @floor_of(band) { group.count } else { 0 })
    }
  }

  claim succeeds == every group in swings { @covers(group.size) }
  claim if succeeds {
    result.size == @bands.size and result.sum() == swings.sum(group => group.count)
  }

  claim if succeeds {
    every band in 0..@bands.size {
      result[band]
        == swings.sum(group => if @is_in_band(group.size, band) { group.count } else { 0 })
    }
  }

  var totals = List.filled(@bands.size, 0)
  for found in swings {
    band = @bands.partition_point(band => band.up_to < found.size)
    if band == @bands.size { fail OffTable { swing: found.size } }
    totals[band] += found.count
  }

  totals
}

fn whole_cycles(tally: Tally) -> List<Swings> {
  tally.counts.map((size, count) => Swings { size, count })
}

fn unfinished_swings(points: [Temperature]) -> List<Swings> {
  claim result.sum(group => group.count) == max(points.size - 1, 0)
  claim every least: Celsius {
    result.sum(group => if group.size > least { group.count } else { 0 })
      == rainflow.swings_above(points, least)
  } by {
    one_group_per_swing(points, result, least)
  }

  List.filled_by(max(points.size - 1, 0), at => Swings {
    size: (points[at + 1] - points[at]).abs(),
    count: 1,
  })
}

// The size of the swing from the unpaired point at this index to the next one.
spec fn swing_at(tally: Tally, at: Int) -> Celsius {
  require 0 <= at < tally.unpaired.size - 1

  rainflow.distance(tally.unpaired[at], tally.unpaired[at + 1])
}

spec fn Table.covers_all(self, tally: Tally) -> Bool {
  (every size, _ in tally.counts { @covers(size) })
    and every at in 0..tally.unpaired.size - 1 { @covers(swing_at(tally, at)) }
}

// The size that this band's swings are larger than.
pub spec fn Table.floor_of(self, band: Int) -> Celsius {
  if 0 < band <= @bands.size { @bands[band - 1].up_to } else { -1 }
}

// The half cycles in this band and all higher ones.
pub spec fn halves_from(usages: [Usage], band: Int) -> Int {
  require 0 <= band <= usages.size

  usages[band..].sum(usage => 2 * usage.cycles + usage.unfinished)
}

pub fn Table.weigh(self, tally: Tally) -> List<Usage> {
  // A tally is refused if it has a swing beyond the table, and only then.
  claim succeeds == @covers_all(tally)

  // Every cycle is counted in the band that its size is in, and in no other.
  claim if succeeds {
    result.size == @bands.size and every band in 0..@bands.size {
      identical(result[band].band, @bands[band])
        and result[band].cycles
          == tally.counts.entry_list()
            .sum(entry => if @is_in_band(entry.key, band) { entry.value } else { 0 })
    }
  }

  // So is every swing between two unpaired points.
  claim if succeeds {
    every band in 0..@bands.size {
      result[band].unfinished == range_list(0, max(tally.unpaired.size - 1, 0))
        .count(at => @is_in_band(swing_at(tally, at), band))
    }
  }

  // So the bands from any one on hold just the half cycles that are too large for those below it.
  claim if succeeds {
    every band in 0..@bands.size {
      halves_from(result, band) == tally.halves_above(@floor_of(band))
    }
  }

  // No cycle or unfinished swing is left out.
  claim if succeeds {
    result.sum(usage => usage.cycles) == tally.counts.values().sum()
  }

  claim if succeeds {
    result.sum(usage => usage.unfinished) == max(tally.unpaired.size - 1, 0)
  }

  cycles = @count_by_band(whole_cycles(tally))
  unfinished = @count_by_band(unfinished_swings(tally.unpaired))
  usages = List.filled_by(@bands.size, at => Usage {
    band: @bands[at],
    cycles: cycles[at],
    unfinished: unfinished[at],
  })

  prove every band in 0..@bands.size {
    halves_from(usages, band) == 2 * cycles[band..].sum() + unfinished[band..].sum()
  } by {
    halves_of_columns(usages, cycles, unfinished, band)
  }

  prove every band in 0..@bands.size {
    cycles[band..].sum() == rainflow.cycles_above(tally.counts, @floor_of(band))
  }

  prove every band in 0..@bands.size {
    unfinished[band..].sum() == rainflow.swings_above(tally.unpaired, @floor_of(band))
  }

  usages
}

pub fn Usage.cycle_wear(self) -> F64 {
  tested claim result.is_finite()

  F64(@cycles) * @band.wear
}

// An unfinished swing is half a cycle.
pub fn Usage.unfinished_wear(self) -> F64 {
  tested claim result.is_finite()

  F64(@unfinished) / 2.0 * @band.wear
}

// Whether no band's cycle wears less than one in the band before it.
pub spec fn never_falls(usages: [Usage]) -> Bool {
  every at in 1..usages.size { usages[at - 1].band.wear <= usages[at].band.wear }
}

pub fn total(usages: [Usage]) -> F64 {
  // No total comes from a table whose wear falls, which may have been cut short.
  proved require never_falls(usages)

  usages.sum(usage => usage.cycle_wear()) + usages.sum(usage => usage.unfinished_wear())
}

// This isn't part of `parse`, since a swing beyond the table is reported first.
pub fn Table.check_no_fall(self) {
  // A table is refused if its wear falls from one row to the next, and only then.
  claim succeeds == every at in 1..@bands.size { @bands[at - 1].wear <= @bands[at].wear }

  for at in 1..@bands.size {
    if @bands[at].wear < @bands[at - 1].wear {
      fail BadTable {
        message: "the wear falls at up_to {@bands[at].up_to}, so a growing swing would undo wear",
      }
    }
  }
}

// How much more a cycle wears in each band than in the band before it.
pub fn Table.rises(self) -> List<NonNegative> {
  claim succeeds == every at in 1..@bands.size { @bands[at - 1].wear <= @bands[at].wear }

  @check_no_fall()
  var rises = List<NonNegative>(), below: Weight = 0.0
  for band in @bands {
    rises.push(floats.difference(band.wear, below))
    below = band.wear
  }

  rises
}

fn Usage.half_cycles(self) -> Int { 2 * @cycles + @unfinished }

// The wear that was added between two weighings of a growing tally. Subtracting their totals would
// lose a small wear beside a large one. So each band's rise is charged for the half cycles that
// have newly reached that band or a higher one. Swings only grow, so no term is negative.
pub fn added(earlier: [Usage], later: [Usage], rises: [NonNegative]) -> F64 {
  require earlier.size == rises.size, later.size == rises.size
  proved require every band in 0..rises.size {
    halves_from(earlier, band) <= halves_from(later, band)
  }

  claim result >= 0.0

  var amount = 0.0, arrivals = 0
  for band in reverse 0..rises.size {
    invariant amount >= 0.0 and arrivals == halves_from(later, band) - halves_from(earlier, band)

    arrivals += later[band].half_cycles() - earlier[band].half_cycles()
    prove arrivals == halves_from(later, band) - halves_from(earlier, band) by {
      peel_band(later, band)
      peel_band(earlier, band)
    }

    prove arrivals >= 0
    prove 0.0 <= F64(arrivals) / 2.0 <= 1e19
    prove F64(arrivals) / 2.0 * rises[band] >= 0.0
    amount += F64(arrivals) / 2.0 * rises[band]
  }

  amount
}
