import ./rainflow { tally_of }

const sample = "up_to,wear\n10,0\n100, 2.5e-7\n600,0.001\n"

fn counts_by_band(temperatures: [Temperature]) -> List<(Int, Int)> {
  weigh(Table.parse(sample), tally_of(temperatures)).map(usage => (usage.cycles, usage.unfinished))
}

test "a band includes its limit" {
  expect counts_by_band([0, 600, 590, 600, 589.99, 600, 500, 600]) == [(1, 0), (2, 0), (0, 1)]
}

test "each pair of unpaired points is one unfinished swing" {
  expect counts_by_band([20]) == [(0, 0), (0, 0), (0, 0)]
  expect counts_by_band([20, 540, 440, 450]) == [(0, 1), (0, 1), (0, 1)]
}

test "a swing beyond the table is refused, finished or not" {
  expect counts_by_band([0, 600.01]) fails OffTable { swing: 600.01 }
  expect counts_by_band([0, 700, 0, 700]) fails OffTable { swing: 700 }
}

test "an unfinished swing wears half as much as a cycle" {
  usage = Usage { band: Band { up_to: 10, wear: 4.0 }, cycles: 3, unfinished: 3 }
  expect usage.cycle_wear() == 12.0 and usage.unfinished_wear() == 6.0
}
