// Why a run over a series' unpaired points can stand in for a run over the whole series: each point
// that the series dropped, as no turning point or as part of a cycle, is dropped by any longer run.
part of rainflow

// A repeated temperature changes nothing.
proof fn repeat_is_ignored(points: [Temperature], a: Temperature) {
  require is_settled(points), points.last() == a
  claim with_point(points, a) == points and closed_by(points, a) == []
}

// Nor does a temperature that's on the way to the next one.
proof fn waypoint_is_ignored(points: [Temperature], b: Temperature, c: Temperature) {
  require is_settled(points), points.size > 0, is_straight(points[points.size - 1], b, c)
  claim with_point(with_point(points, b), c) == with_point(points, c)
  claim closed_by(points, b) + closed_by(with_point(points, b), c) == closed_by(points, c)
  decreases points.size

  n = points.size
  if points[n - 1] == b {
    repeat_is_ignored(points, b)
  } else if n >= 2 and is_straight(points[n - 2], points[n - 1], b) {
    waypoint_is_ignored(points[..n - 1], b, c)
  } else if n >= 3 and is_cycle(points[n - 3], points[n - 2], points[n - 1], b) {
    waypoint_is_ignored(points[..n - 2], b, c)
  }
}

// After a move to b, the last swing starts at least as far back as that move did.
proof fn last_swing_covers_move(points: [Temperature], b: Temperature) {
  require points.size > 0, points[points.size - 1] != b
  claim with_point(points, b).size >= 2
  claim is_straight(
    with_point(points, b)[with_point(points, b).size - 2],
    points[points.size - 1],
    b,
  )
  decreases points.size

  n = points.size
  if n >= 2 and is_straight(points[n - 2], points[n - 1], b) {
    last_swing_covers_move(points[..n - 1], b)
  } else if n >= 3 and is_cycle(points[n - 3], points[n - 2], points[n - 1], b) {
    last_swing_covers_move(points[..n - 2], b)
  }
}

// A cycle adds itself to the counts and changes nothing else, whatever came before it.
proof fn cycle_is_counted(
  points: [Temperature],
  b: Temperature,
  c: Temperature,
  d: Temperature,
  swing: Celsius,
) {
  require is_settled(points), points.size > 0, is_cycle(points[points.size - 1], b, c, d)
  claim with_point(with_point(with_point(points, b), c), d) == with_point(points, d)
  claim closed_by(points, b).count_of(swing)
      + closed_by(with_point(points, b), c).count_of(swing)
      + closed_by(with_point(with_point(points, b), c), d).count_of(swing)
    == closed_by(points, d).count_of(swing) + [distance(b, c)].count_of(swing)

  at_b = with_point(points, b)
  n = at_b.size
  last_swing_covers_move(points, b)
  waypoint_is_ignored(points, b, d)
  before_b = at_b[..n - 1]
  prove with_point(at_b, d) == with_point(before_b, d)
  if n >= 3 and is_cycle(at_b[n - 3], at_b[n - 2], b, c) {
    // c ties with the point before b, so it closes a cycle of the same size a step early.
    prove at_b[n - 2] == c
    prove with_point(at_b[..n - 2], c) == before_b
    prove closed_by(at_b[..n - 2], c) == []
  } else {
    // Otherwise c stays unpaired, until d closes the cycle.
    prove closed_by(at_b + [c], d) == [distance(b, c)] + closed_by(before_b, d)
  }
}

// One step of a run.
proof fn run_one_more(points: [Temperature], series: [Temperature], next: Temperature) {
  claim unpaired_after(points, series + [next]) == with_point(unpaired_after(points, series), next)
  claim cycles_in(points, series + [next])
    == cycles_in(points, series) + closed_by(unpaired_after(points, series), next)
}

// It's the same whether a temperature is added to `later` before or after that's run from `points`.
proof fn add_before_or_after(
  points: [Temperature],
  later: [Temperature],
  next: Temperature,
  swing: Celsius,
) {
  require is_settled(points)
  claim unpaired_after(points, with_point(later, next))
    == with_point(unpaired_after(points, later), next)
  claim cycles_in(points, with_point(later, next)).count_of(swing)
      + closed_by(later, next).count_of(swing)
    == cycles_in(points, later).count_of(swing)
      + closed_by(unpaired_after(points, later), next).count_of(swing)
  decreases later.size

  n = later.size
  if n >= 2 and is_straight(later[n - 2], later[n - 1], next) {
    rest = later[..n - 1]
    add_before_or_after(points, rest, next, swing)
    waypoint_is_ignored(unpaired_after(points, rest), later[n - 1], next)
  } else if n >= 3 and is_cycle(later[n - 3], later[n - 2], later[n - 1], next) {
    rest = later[..n - 2]
    add_before_or_after(points, rest, next, swing)
    cycle_is_counted(unpaired_after(points, rest), later[n - 2], later[n - 1], next, swing)
  } else if n == 1 and later[0] == next {
    repeat_is_ignored(unpaired_after(points, later), next)
  }
}

// Running over the later series' unpaired points, and adding its cycles, equals one run over both.
proof fn join_equals_one_run(first: [Temperature], second: [Temperature], swing: Celsius) {
  claim unpaired_after([], first + second)
    == unpaired_after(unpaired_after([], first), unpaired_after([], second))
  claim cycles_in([], first + second).count_of(swing)
    == cycles_in([], first).count_of(swing)
      + cycles_in([], second).count_of(swing)
      + cycles_in(unpaired_after([], first), unpaired_after([], second)).count_of(swing)
  decreases second.size

  if second.last() is some(last) {
    rest = second[..second.size - 1]
    join_equals_one_run(first, rest, swing)
    add_before_or_after(unpaired_after([], first), unpaired_after([], rest), last, swing)
  }
}

// The same, for tallies.
proof fn append_is_one_run(earlier: Tally, later: Tally, joined: Tally) {
  require joined.unpaired == unpaired_after(earlier.unpaired, later.unpaired)
  require every swing: Swing {
    joined.cycles(swing)
      == earlier.cycles(swing)
        + later.cycles(swing)
        + cycles_in(earlier.unpaired, later.unpaired).count_of(swing)
  }

  claim every first: List<Temperature> {
    every second: List<Temperature> {
      if earlier.is_count_of(first) and later.is_count_of(second) {
        joined.is_count_of(first + second)
      }
    }
  } by {
    join_equals_one_run(first, second, 1)
    prove every swing: Swing {
      joined.cycles(swing) == cycles_in([], first + second).count_of(swing)
    } by {
      join_equals_one_run(first, second, swing)
    }
  }
}

proof fn step_keeps_movement(points: [Temperature], next: Temperature) {
  claim travel(with_point(points, next)) + 2 * closed_by(points, next).sum(swing => swing.units)
    == travel(points) + if points.last() is some(last) { distance(last, next).units } else { 0 }
  decreases points.size

  n = points.size
  if n >= 2 and is_straight(points[n - 2], points[n - 1], next) {
    step_keeps_movement(points[..n - 1], next)
  } else if n >= 3 and is_cycle(points[n - 3], points[n - 2], points[n - 1], next) {
    step_keeps_movement(points[..n - 2], next)
  }
}

// One more temperature never leaves fewer half cycles above any size. A swing that it takes away
// comes back as half of a cycle, or as part of a larger swing.
proof fn step_shrinks_no_swing(points: [Temperature], next: Temperature, size: Celsius) {
  require is_settled(points)
  claim swings_above(with_point(points, next), size)
      + 2 * closed_by(points, next).count(swing => swing > size)
    >= swings_above(points, size)
  decreases points.size

  n = points.size
  if n >= 4 and is_cycle(points[n - 4], points[n - 3], points[n - 2], next) {
    step_shrinks_no_swing(points[..n - 2], next, size)
  }

  if n >= 3 and is_cycle(points[n - 3], points[n - 2], points[n - 1], next) {
    step_shrinks_no_swing(points[..n - 1], next, size)
  }
}
