// Rainflow counting by the textbook method, for tests to compare with. It calls none of the
// program's code.

// The size of each cycle, and the points that are left over.
pub data Counted { cycles: List<Int>, unpaired: List<Int> }

// Takes the whole series at once: it keeps the turning points, and then removes any swing that's no
// larger than both of its neighbors. It works from the end, unlike the real code.
pub fn count(series: [Int]) -> Counted {
  var levels = copy series
  levels.dedup()
  var points = List<Int>()
  for at, level in levels {
    is_end = at == 0 or at == levels.size - 1
    if is_end or (levels[at - 1] < level) == (levels[at + 1] < level) { points.push(level) }
  }

  var cycles = List<Int>()
  while last_inner_swing(points) is some(at) {
    cycles.push((points[at] - points[at + 1]).abs())
    points.remove_range(at, at + 2)
  }

  Counted { cycles, unpaired: points }
}

fn last_inner_swing(points: [Int]) -> Int? {
  for at in reverse 1..points.size - 2 {
    swing = (points[at] - points[at + 1]).abs()
    before = (points[at - 1] - points[at]).abs()
    after = (points[at + 1] - points[at + 2]).abs()
    if swing <= before and swing <= after { return at }
  }

  none
}
