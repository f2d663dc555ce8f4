// A pipe's wear, summary by summary.
part proofs/life

import ./floats { NonNegative }
import ./joining { Part }
import ./period { Period }
import ./rainflow { Tally }
import ./wear { Usage, halves_from }
import ./wear_table { Table, Weight }

// What happened from the previous summary's end, or the first one's start, to this one's end. The
// report has a row for each stage.
pub data Stage { from: Moment, up_to: Moment, in_gaps: Duration, added: F64, total: F64 }

pub fn Stage.watched(self) -> Duration { @up_to - @from - @in_gaps }

// How much more a cycle wears in each band than in the band before it.
fn rises_of(weights: Table) -> List<NonNegative> {
  proved require weights.never_falls()

  var rises = List<NonNegative>(), below: Weight = 0.0
  for band in weights.bands {
    rises.push(floats.difference(band.wear, below))
    below = band.wear
  }

  rises
}

fn half_cycles(usage: Usage) -> Int { 2 * usage.cycles + usage.unfinished }

// The wear that was added between two weighings of a growing tally. Subtracting their totals would
// lose a small wear beside a large one. So each band's rise is charged for the half cycles that
// have newly reached that band or a higher one. Swings only grow, so no term is negative.
fn added_wear(earlier: [Usage], later: [Usage], rises: [NonNegative]) -> F64 {
  require earlier.size == rises.size, later.size == rises.size
  proved require every band in 0..rises.size {
    halves_from(earlier, band) <= halves_from(later, band)
  }

  claim result >= 0.0

  var amount = 0.0, arrivals = 0
  for band in reverse 0..rises.size {
    invariant amount >= 0.0 and arrivals == halves_from(later, band) - halves_from(earlier, band)

    arrivals += half_cycles(later[band]) - half_cycles(earlier[band])
    prove arrivals == halves_from(later, band) - halves_from(earlier, band) by {
      peel_band(later, band)
      peel_band(earlier, band)
    }

    prove arrivals >= 0
    prove 0.0 <= F64(arrivals) / 2.0 <= 1e19
    prove F64(arrivals) / 2.0 * rises[band] >= 0.0
    amount += F64(arrivals) / 2.0 * rises[band]
  }

  amount
}

// One stage for each part, in order of time. `joined` is the period of their join.
pub fn stages(parts: [Part], joined: Period, weights: Table, before: Weight) -> List<Stage> {
  spec ordered = joining.by_start(parts)
  proved require parts.size > 0 and ordered[parts.size - 1].summary.period.last == joined.last
  proved require weights.never_falls()

  // Each stage runs from where the one before it ended, to its own summary's end.
  claim if succeeds {
    result.size == parts.size and every i in 0..result.size {
      result[i].from == (if i == 0 { joined.first } else { result[i - 1].up_to })
        and result[i].up_to == ordered[i].summary.period.last
    }
  }

  // It has its own share of each gap, and only the rest of its time is watched.
  claim if succeeds {
    every stage in result {
      stage.in_gaps.micros() == joined.gaps.sum(gap => gap.overlap(stage.from, stage.up_to))
        and 0s <= stage.in_gaps <= stage.up_to - stage.from
    }
  }

  // No time in gaps is lost or counted twice.
  claim if succeeds {
    result.sum(stage => stage.in_gaps.micros())
      == joined.gaps.sum(gap => gap.to.micros() - gap.from.micros())
  }

  // No stage undoes any wear.
  claim if succeeds {
    every stage in result { stage.added >= 0.0 }
  }

  rises = rises_of(weights)
  var found = List<Stage>(), tally = Tally(), from = joined.first
  var earlier = wear.weigh(weights, tally)
  for part in joining.by_start(parts) {
    invariant earlier.size == weights.bands.size and every band in 0..earlier.size {
      halves_from(earlier, band) == tally.halves_above(weights.floor_of(band))
    }

    invariant joined.first <= from
    invariant found.sum(stage => stage.in_gaps.micros())
      == joined.gaps.sum(gap => gap.overlap(joined.first, from))

    tally.append(part.summary.tally)
    usages = wear.weigh(weights, tally)
    up_to = part.summary.period.last
    found.push(Stage {
      from,
      up_to,
      in_gaps: joined.time_in_gaps(from, up_to),
      added: added_wear(earlier, usages, rises),
      total: before + wear.Totals(usages).overall(),
    })

    from = up_to
    earlier = usages
  }

  found
}
