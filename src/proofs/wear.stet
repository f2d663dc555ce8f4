// Sums over bands and swings, each proved one item at a time.
part of wear

proof fn one_group_per_swing(points: [Temperature], groups: [Swings], least: Celsius) {
  require groups.size == max(points.size - 1, 0)
  require every at in 0..groups.size {
    groups[at].count == 1 and groups[at].size == rainflow.distance(points[at], points[at + 1])
  }

  claim groups.sum(group => if group.size > least { group.count } else { 0 })
    == rainflow.swings_above(points, least)
  decreases groups.size

  if groups.size > 0 {
    one_group_per_swing(points[..points.size - 1], groups[..groups.size - 1], least)
  }
}

proof fn halves_of_columns(usages: [Usage], cycles: [Int], unfinished: [Int], band: Int) {
  require 0 <= band <= usages.size, cycles.size == usages.size, unfinished.size == usages.size
  require every at in 0..usages.size {
    usages[at].cycles == cycles[at] and usages[at].unfinished == unfinished[at]
  }

  claim halves_from(usages, band) == 2 * cycles[band..].sum() + unfinished[band..].sum()
  decreases usages.size - band

  if band < usages.size { halves_of_columns(usages, cycles, unfinished, band + 1) }
}
