// What rainflow counting means, for the claims. None of this calls the code that it judges.
part of rainflow

spec fn is_straight(a: Temperature, b: Temperature, c: Temperature) -> Bool {
  a <= b <= c or a >= b >= c
}

// Whether b and c are a cycle between a and d.
spec fn is_cycle(a: Temperature, b: Temperature, c: Temperature, d: Temperature) -> Bool {
  a <= c < b <= d or a >= c > b >= d
}

// Whether these points go up and down by turns, and have no cycle left in them.
pub spec fn is_settled(points: [Temperature]) -> Bool {
  (every i in 1..points.size { points[i - 1] != points[i] })
    and (every i in 2..points.size { not is_straight(points[i - 2], points[i - 1], points[i]) })
    and every i in 3..points.size {
      not is_cycle(points[i - 3], points[i - 2], points[i - 1], points[i])
    }
}

// The unpaired points after one more temperature.
pub spec fn with_point(points: [Temperature], next: Temperature) -> [Temperature] {
  claim result.size > 0 and result[result.size - 1] == next
  claim if is_settled(points) { is_settled(result) }

  n = points.size
  if n >= 2 and is_straight(points[n - 2], points[n - 1], next) {
    with_point(points[..n - 1], next)
  } else if n >= 3 and is_cycle(points[n - 3], points[n - 2], points[n - 1], next) {
    with_point(points[..n - 2], next)
  } else if n == 1 and points[0] == next {
    points
  } else {
    points + [next]
  }
}

pub spec fn distance(a: Temperature, b: Temperature) -> Celsius { max(a, b) - min(a, b) }

// The sizes of the cycles that one more temperature closes.
pub spec fn closed_by(points: [Temperature], next: Temperature) -> [Celsius] {
  n = points.size
  if n >= 2 and is_straight(points[n - 2], points[n - 1], next) {
    closed_by(points[..n - 1], next)
  } else if n >= 3 and is_cycle(points[n - 3], points[n - 2], points[n - 1], next) {
    [distance(points[n - 2], points[n - 1])] + closed_by(points[..n - 2], next)
  } else {
    []
  }
}

// The unpaired points after a run over `series` that started with `points` unpaired.
pub spec fn unpaired_after(points: [Temperature], series: [Temperature]) -> [Temperature] {
  claim if is_settled(points) { is_settled(result) }

  last = series.last() else return points
  with_point(unpaired_after(points, series[..series.size - 1]), last)
}

// The sizes of the cycles that the same run closes.
pub spec fn cycles_in(points: [Temperature], series: [Temperature]) -> [Celsius] {
  last = series.last() else return []
  earlier = series[..series.size - 1]
  cycles_in(points, earlier) + closed_by(unpaired_after(points, earlier), last)
}

// How many of the swings from each of these points to the next are larger than this.
pub spec fn swings_above(points: [Temperature], size: Celsius) -> Int {
  n = points.size
  if n < 2 { return 0 }
  swings_above(points[..n - 1], size)
    + if distance(points[n - 2], points[n - 1]) > size { 1 } else { 0 }
}

// How far the temperature moved in all, up and down.
spec fn travel(series: [Temperature]) -> Int {
  n = series.size
  if n < 2 {
    0
  } else {
    travel(series[..n - 1]) + distance(series[n - 2], series[n - 1]).units
  }
}

// No swing is lost or made up. Each degree that the pipe moved is in a cycle, which goes there and
// back, or else between two unpaired points.
pub proof fn movement_is_kept(series: [Temperature]) {
  claim travel(series)
    == 2 * cycles_in([], series).sum(swing => swing.units) + travel(unpaired_after([], series))
  decreases series.size

  if series.last() is some(last) {
    rest = series[..series.size - 1]
    movement_is_kept(rest)
    step_keeps_movement(unpaired_after([], rest), last)
  }
}
