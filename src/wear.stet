// Weights a tally with the planners' wear table, by Miner's rule: the wear of all cycles adds up.
part proofs/wear

import ./rainflow { Celsius, Tally, Temperature }
import ./wear_table { Band, Table }

// A swing that's larger than any in the table. Giving it the last band's wear would understate it.
pub data OffTable { swing: Celsius }

// The whole cycles and the unfinished swings that fall in one band.
pub data Usage { band: Band, cycles: Int, unfinished: Int }

data Swings { size: Celsius, count: Int }

// How many of these swings each band has.
fn count_by_band(weights: Table, swings: [Swings]) -> List<Int> {
  claim if succeeds and every group in swings { group.size >= 0 } {
    every band in 0..weights.bands.size {
      result[band..].sum()
        == swings.sum(group => if group.size > weights.floor_of(band) { group.count } else { 0 })
    }
  }

  claim succeeds == every group in swings { weights.covers(group.size) }
  claim if succeeds {
    result.size == weights.bands.size and result.sum() == swings.sum(group => group.count)
  }

  claim if succeeds {
    every band in 0..weights.bands.size {
      result[band]
        == swings.sum(group => if weights.is_in_band(group.size, band) { group.count } else { 0 })
    }
  }

  var totals = List.filled(weights.bands.size, 0)
  for found in swings {
    band = weights.bands.partition_point(band => band.up_to < found.size)
    if band == weights.bands.size { fail OffTable { swing: found.size } }
    totals[band] += found.count
  }

  totals
}

fn whole_cycles(tally: Tally) -> List<Swings> {
  tally.counts.map((size, count) => Swings { size, count })
}

fn unfinished_swings(points: [Temperature]) -> List<Swings> {
  claim result.sum(group => group.count) == max(points.size - 1, 0)
  claim every least: Celsius {
    result.sum(group => if group.size > least { group.count } else { 0 })
      == rainflow.swings_above(points, least)
  } by {
    one_group_per_swing(points, result, least)
  }

  List.filled_by(max(points.size - 1, 0), at => Swings {
    size: (points[at + 1] - points[at]).abs(),
    count: 1,
  })
}

// The size of the swing from the unpaired point at this index to the next one.
spec fn swing_at(tally: Tally, at: Int) -> Celsius {
  require 0 <= at < tally.unpaired.size - 1

  rainflow.distance(tally.unpaired[at], tally.unpaired[at + 1])
}

spec fn covers_all(weights: Table, tally: Tally) -> Bool {
  (every size, _ in tally.counts { weights.covers(size) })
    and every at in 0..tally.unpaired.size - 1 { weights.covers(swing_at(tally, at)) }
}

// The half cycles in this band and all higher ones.
pub spec fn halves_from(usages: [Usage], band: Int) -> Int {
  require 0 <= band <= usages.size

  usages[band..].sum(usage => 2 * usage.cycles + usage.unfinished)
}

pub fn weigh(weights: Table, tally: Tally) -> List<Usage> {
  // A tally is refused if it has a swing beyond the table, and only then.
  claim succeeds == covers_all(weights, tally)

  // Every cycle is counted in the band that its size is in, and in no other.
  claim if succeeds {
    result.size == weights.bands.size and every band in 0..weights.bands.size {
      identical(result[band].band, weights.bands[band])
        and result[band].cycles
          == tally.counts.entry_list()
            .sum(entry => if weights.is_in_band(entry.key, band) { entry.value } else { 0 })
    }
  }

  // So is every swing between two unpaired points.
  claim if succeeds {
    every band in 0..weights.bands.size {
      result[band].unfinished == range_list(0, max(tally.unpaired.size - 1, 0))
        .count(at => weights.is_in_band(swing_at(tally, at), band))
    }
  }

  // So the bands from any one on hold just the half cycles that are too large for those below it.
  claim if succeeds {
    every band in 0..weights.bands.size {
      halves_from(result, band) == tally.halves_above(weights.floor_of(band))
    }
  }

  // No cycle or unfinished swing is left out.
  claim if succeeds {
    result.sum(usage => usage.cycles) == tally.counts.values().sum()
  }

  claim if succeeds {
    result.sum(usage => usage.unfinished) == max(tally.unpaired.size - 1, 0)
  }

  cycles = count_by_band(weights, whole_cycles(tally))
  unfinished = count_by_band(weights, unfinished_swings(tally.unpaired))
  usages = List.filled_by(weights.bands.size, at => Usage {
    band: weights.bands[at],
    cycles: cycles[at],
    unfinished: unfinished[at],
  })

  prove every band in 0..weights.bands.size {
    halves_from(usages, band) == 2 * cycles[band..].sum() + unfinished[band..].sum()
  } by {
    halves_of_columns(usages, cycles, unfinished, band)
  }

  prove every band in 0..weights.bands.size {
    cycles[band..].sum() == rainflow.cycles_above(tally.counts, weights.floor_of(band))
  }

  prove every band in 0..weights.bands.size {
    unfinished[band..].sum() == rainflow.swings_above(tally.unpaired, weights.floor_of(band))
  }

  usages
}

pub fn Usage.cycle_wear(self) -> F64 {
  tested claim result.is_finite()

  F64(@cycles) * @band.wear
}

// An unfinished swing is half a cycle.
pub fn Usage.unfinished_wear(self) -> F64 {
  tested claim result.is_finite()

  F64(@unfinished) / 2.0 * @band.wear
}

// Whether no band's cycle wears less than one in the band before it.
pub spec fn never_falls(usages: [Usage]) -> Bool {
  every at in 1..usages.size { usages[at - 1].band.wear <= usages[at].band.wear }
}

pub data Totals { of_cycles: F64, of_unfinished: F64 }

pub fn Totals.new(usages: [Usage]) -> Totals {
  // No total comes from a table whose wear falls, which may have been cut short.
  proved require never_falls(usages)

  Totals {
    of_cycles: usages.sum(usage => usage.cycle_wear()),
    of_unfinished: usages.sum(usage => usage.unfinished_wear()),
  }
}

pub fn Totals.overall(self) -> F64 { @of_cycles + @of_unfinished }

// A tally that's been weighed with a table which passed every check. `wear` and `life` both start
// from one, so they refuse the same tables, in the same words.
pub type Weighing { pub readonly weights: Table, pub readonly usages: List<Usage> }
  claim @weights.never_falls() and never_falls(@usages)

// A swing beyond the table is reported before a fall in its wear.
pub fn Weighing.new(take weights: Table, tally: Tally) -> Weighing {
  // A table is refused for one of those, and for nothing else.
  claim succeeds == (covers_all(weights, tally) and weights.never_falls())

  usages = weigh(weights, tally)
  weights.check_no_fall()
  Weighing { weights, usages }
}
