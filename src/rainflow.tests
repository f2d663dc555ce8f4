import ./models/logs { Level }
import ./models/textbook

pub fn tally_of(temperatures: [Temperature]) -> Tally {
  var tally = Tally()
  for temperature in temperatures { tally.add(temperature) }
  tally
}

fn in_celsius(degrees: [Int]) -> List<Temperature> { degrees.map(degree => Temperature(degree)) }

fn tally_with(counts: [(Int, Int)], unpaired: [Int]) -> Tally {
  require counts.all(((_, cycles)) => cycles > 0), textbook.count(unpaired).unpaired == unpaired

  var tally = Tally {}
  for (swing, cycles) in counts { tally.counts[Celsius(swing)] = cycles }
  for degree in unpaired { tally.unpaired.push(Celsius(degree)) }
  tally
}

fn slow_tally(degrees: [Int]) -> Tally {
  counted = textbook.count(degrees)
  counts = counted.cycles.map(swing => (swing, counted.cycles.count(other => other == swing)))
  tally_with(counts, counted.unpaired)
}

test "the example in ASTM E1049 has one whole cycle" {
  expect tally_of([-2, 1, -3, 5, -1, 3, -4, 4, -2])
    == tally_with([(4, 1)], [-2, 1, -3, 5, -4, 4, -2])
}

test "steady and rising temperatures make no cycle" {
  expect tally_of([]) == Tally {}
  expect tally_of([20, 20, 20]) == tally_with([], [20])
  expect tally_of([20, 20, 90, 90, 300]) == tally_with([], [20, 300])
}

test "a swing that just reaches its neighbors is a cycle" {
  expect tally_of([20, 500, 20, 500, 20, 500]) == tally_with([(480, 2)], [20, 500])
}

test "the widest swing is counted" {
  var tally = Tally {}
  for _ in 0..2 {
    tally.add(-273.15)
    tally.add(5000)
  }

  expect tally.counts.get(5273.15) == 1
}

test "a cycle that starts in one tally ends in the next" {
  var tally = tally_of([0, 500, 400])
  tally.append(tally_of([300, 20, 540]))
  expect tally == tally_with([(480, 1)], [0, 540])
}

test "counting agrees with the textbook method" (levels: List<Level>) {
  degrees = levels.map(level => Int(level))
  expect tally_of(in_celsius(degrees)) == slow_tally(degrees)
}

test "every short series gives the same tally, wherever it's cut" {
  for number in 0..4.pow(6) {
    degrees = List.filled_by(6, digit => number / 4.pow(digit) % 4)
    expected = slow_tally(degrees)
    for cut in 0..=degrees.size {
      var tally = tally_of(in_celsius(degrees[..cut]))
      tally.append(tally_of(in_celsius(degrees[cut..])))
      expect tally == expected
    }
  }
}
