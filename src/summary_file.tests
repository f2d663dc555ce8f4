import codec
import ./period { row_at }
import ./rainflow { Celsius }

// Has cycles, unpaired points and a gap.
fn sample(degrees: [Int] = [500, 100, 400, 390, 450, 0]) -> Summary {
  var summary = Summary("pipe", row_at(0, -20))
  for at, degree in degrees { summary.add("pipe", row_at(at + 5, degree)) }
  summary
}

test "a summary reads back" { expect decode(encode(sample())) == sample() }

test "the order in which cycles were found doesn't show in the file" {
  expect encode(sample([90, 80, 90, 50, 90])) == encode(sample([90, 50, 90, 80, 90]))
}

test "other files are refused" {
  expect decode(each("", "sensor,time,celsius\n")) fails :not_a_summary
}

test "any flipped bit, cut or added byte is refused" {
  file = encode(sample())
  for at in 0..file.size {
    expected = if at < signature.size { Unreadable.not_a_summary } else { :damaged }
    expect decode(file[..at]) fails problem and problem == expected
    for bit in 0..8 {
      var changed = copy file
      changed[at] ^= u8(1 << bit)
      expect decode(changed) fails problem and problem == expected
    }
  }

  expect decode(file + [0]) fails :damaged
}

// These have the same fields as a Summary and its parts, without their rules.
data LoosePeriod {
  first: Moment,
  last: Moment,
  readings: Int,
  interval: Duration,
  gaps: List<period.Gap>,
  starts_empty: Bool = false,
  ends_empty: Bool = false,
}

data LooseTally { counts: Map<Celsius, Int>, unpaired: List<Celsius> }
data LooseSummary is bytes.Bytes { sensor: Text, period: LoosePeriod, tally: LooseTally }

// A file with a right checksum, whatever it holds.
fn forged(covered: LoosePeriod, cycles: Int, unpaired: [Int]) -> List<u8> {
  tally = LooseTally {
    counts: Map.of_pairs([(Celsius(10), cycles)]),
    unpaired: unpaired.map(degrees => Celsius(degrees)),
  }

  var file =
    concat([signature, bytes.encode(LooseSummary { sensor: "pipe", period: covered, tally })])
  file.put_be32(crc.crc32(0, file))
  file
}

// Has these gaps, which are given in seconds, in a period of one minute.
fn with_gaps(gaps: [(Int, Int)], readings: Int = 6) -> LoosePeriod {
  LoosePeriod {
    first: Moment.epoch(),
    last: Moment.from_seconds(60),
    readings,
    interval: 1s,
    gaps: gaps.map(((from, to)) => period.Gap {
      from: Moment.from_seconds(from),
      to: Moment.from_seconds(to),
    }),
  }
}

test "impossible counts are refused even with a right checksum" {
  covered = LoosePeriod {
    first: Moment.epoch(),
    last: Moment.from_seconds(60),
    readings: 6,
    interval: 1m,
    gaps: [],
  }

  expect decode(forged(covered, 2, [20, 90])) succeeds
  expect decode(forged(covered, each(-1, 0, 3, Int.max_value()), [20, 90])) fails :invalid
  expect decode(forged(covered, 1, [20, 50, 90])) fails :invalid
  expect decode(forged(covered, 1, [20, 9000])) fails :invalid
  expect decode(forged(LoosePeriod { ..covered, readings: Int.max_value() }, 2, [
    20, 90,
  ])) fails :invalid
}

test "an empty edge with no gap at it is refused even with a right checksum" {
  (start, end) = (Moment.epoch(), Moment.from_seconds(60))
  middle = Moment.from_seconds(30)
  covered = LoosePeriod {
    first: start,
    last: end,
    readings: 6,
    interval: 1m,
    gaps: [period.Gap { from: middle, to: end }],
    ends_empty: true,
  }

  expect decode(forged(covered, 2, [20, 90])) succeeds
  impossible = each(
    LoosePeriod { ..covered, starts_empty: true },
    LoosePeriod { ..covered, gaps: [] },
    LoosePeriod { ..covered, gaps: [period.Gap { from: start, to: middle }] },
    LoosePeriod { ..covered, gaps: [period.Gap { from: end, to: end }] },
  )

  expect decode(forged(impossible, 2, [20, 90])) fails :invalid
}

test "gaps that overlap or are out of order are refused even with a right checksum" {
  expect decode(forged(with_gaps([(0, 20), (20, 30), (40, 60)]), 2, [20, 90])) succeeds
  impossible = each(
    with_gaps([(20, 30), (0, 20)]),
    with_gaps([(0, 21), (20, 30)]),
    with_gaps([(0, 20), (0, 20)]),
    with_gaps([(0, 60), (20, 30)]),
    with_gaps([(0, 20), (40, 60), (20, 30)]),
  )

  expect decode(forged(impossible, 2, [20, 90])) fails :invalid
}

test "more gaps than the readings can separate are refused even with a right checksum" {
  gaps: List<(Int, Int)> = [(0, 10), (10, 20), (20, 30), (30, 60)]
  expect decode(forged(with_gaps(gaps, readings: 5), 1, [20, 90])) succeeds
  covered = with_gaps(gaps, readings: 4)
  expect decode(forged(covered, 1, [20, 90])) fails :invalid
  expect decode(forged(LoosePeriod { ..covered, starts_empty: true }, 1, [20, 90])) succeeds
  expect decode(forged(LoosePeriod { ..covered, ends_empty: true }, 1, [20, 90])) succeeds
}

test "readings with no unpaired point are refused even with a right checksum" {
  expect decode(forged(with_gaps([]), 2, [])) fails :invalid
}

pub fn from_hex(hex: Str) -> List<u8> { codec.from_hex(hex) else panic("that's hex") }

// Summaries are kept for decades, so the format mustn't drift.
test "a file from the first version still reads" {
  file = from_hex(
    "895443480d0a83997dcdb5cdde82a7667ae2ee0330f8ffff50c30000000000006419e8030119b888014470"
      + "697065859e22a54bc0903b9ff8bba102610ab8151b00a3e111001b0087930300071b0046c323f63eee0b"
  )
  expect decode(file) == sample()
}

test "files from the second version, which has empty rows, still read" {
  var with_empty_edges = Summary("pipe", row_at(0, none))
  for row in [row_at(1, -20), row_at(2, 500), row_at(5, 100), row_at(6, 540), row_at(7, none)] {
    with_empty_edges.add("pipe", row)
  }

  (hex, expected) = each(
    (
      "895443480d0a83997dcdb5cdde82a7667ae2ee0230f8fffff0d200006219409c014470697065879e22a54be54fc0"
        + "903b9f1fa1f8bba302610ab8151b00879303001b00a3e1111b000e27071b00b108191b002a75151b00879303"
        + "010004011b00b1081962c964f1",
      with_empty_edges,
    ),
    (
      "895443480d0a83997dcdb5cdde82a7667ae240604470697065879e22a54be54fc0903b9f1fa1f8bba102610ab815"
        + "00001b008793030100000100f466fcbf",
      Summary("pipe", row_at(0, none)),
    ),
  )

  expect decode(from_hex(hex)) == expected
}
