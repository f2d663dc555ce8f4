import ./models/logs
import ./rainflow { tally_of }

const sample = "up_to,wear\n10,0\n100, 2.5e-7\n600,0.001\n"

fn counts_by_band(temperatures: [Temperature]) -> List<(Int, Int)> {
  Table.parse(sample).weigh(tally_of(temperatures)).map(usage => (usage.cycles, usage.unfinished))
}

fn problem_in(text: Str) -> Text {
  _ = Table.parse(text) catch bad { return bad.message }
  "none"
}

test "a band includes its limit" {
  expect counts_by_band([0, 600, 590, 600, 589.99, 600, 500, 600]) == [(1, 0), (2, 0), (0, 1)]
}

test "each pair of unpaired points is one unfinished swing" {
  expect counts_by_band([20]) == [(0, 0), (0, 0), (0, 0)]
  expect counts_by_band([20, 540, 440, 450]) == [(0, 1), (0, 1), (0, 1)]
}

test "a swing beyond the table is refused, finished or not" {
  expect counts_by_band([0, 600.01]) fails OffTable { swing: 600.01 }
  expect counts_by_band([0, 700, 0, 700]) fails OffTable { swing: 700 }
}

test "an unfinished swing wears half as much as a cycle" {
  usage = Usage { band: Band { up_to: 10, wear: 4.0 }, cycles: 3, unfinished: 3 }
  expect usage.cycle_wear() == 12.0 and usage.unfinished_wear() == 6.0
}

test problem_in {
  "up_to,wear\n"           => "the table has no rows"
  "up_to,wear\n10,1\n10,2" => "up_to must rise, but 10.00 follows 10.00"
  "up_to,wear\n10,-1"      => "wear: must be zero or more, on line 2"
  "up_to,wear\n10,NaN"     => "wear: must be zero or more, on line 2"
  "up_to,wear\n10,inf"     => "wear: must be zero or more, on line 2"
  "up_to,wear\n10.005,1"   => "up_to: must be a number with at most 2 decimal places, on line 2"
  "up_to,wear\n10,1,5"     => "a row has a different number of cells than the header, on line 2"
  "up_to,wear\n10,"        => "wear: is empty, but must be a number, on line 2"
  "up_to,wear\n0,1"        => "up_to: must be more than zero, on line 2"
  "up_to,wear,a,a \n1,1,," => "none"
  "size,wear\n10,1"        => "up_to: there's no column with this name (no field matches 'size'), on line 1"
}

test "whatever its notes hold, a table is refused or has a band for each line" {
  for first in logs.odd_notes() {
    for second in logs.odd_notes() {
      found = Table.parse("up_to,wear,note\n10,0,{first}\n100,1,{second}\n") catch _ { continue }
      expect found.bands.size == 2
    }
  }
}
