// Leaving out a logger's false values with --ignore.
import sim
import server/scenarios { CommandResult, read_file_bytes, run_command, write_file }
import /src/main { Folder, count_lines, empty, example, failure, printed, run_in, shuffled_names }
import /src/models/logs

// These loggers write 0, -9999, 32767 or ERR when something goes wrong.
const faulty = Folder {
  files: [
    (
      "zero.csv",
      """
        sensor,time,celsius
        HP-7,2026-01-31T18:00:00Z,540
        HP-7,2026-01-31T19:00:00Z,535
        HP-7,2026-01-31T20:00:00Z,540
        HP-7,2026-01-31T21:00:00Z,0
        HP-7,2026-01-31T22:00:00Z,540
        HP-7,2026-01-31T23:00:00Z,300

        """,
    ),
    (
      "near_zero.csv",
      """
        sensor,time,celsius
        HP-7,2026-01-31T18:00:00Z,20
        HP-7,2026-01-31T19:00:00Z,0.00
        HP-7,2026-01-31T20:00:00Z,-0.0
        HP-7,2026-01-31T21:00:00Z,400
        HP-7,2026-01-31T22:00:00Z,0.01
        HP-7,2026-01-31T23:00:00Z,0.004
        HP-7,2026-02-01T00:00:00Z,250

        """,
    ),
    (
      "codes.csv",
      """
        sensor,time,celsius
        HP-7,2026-02-01T01:00:00Z,100
        HP-7,2026-02-01T02:00:00Z,-9999.0
        HP-7,2026-02-01T03:00:00Z,540
        HP-7,2026-02-01T04:00:00Z,32767
        HP-7,2026-02-01T05:00:00Z,200

        """,
    ),
    (
      "err.csv",
      """
        sensor,time,celsius
        HP-7,2026-01-31T18:00:00Z,540
        HP-7,2026-01-31T19:00:00Z,ERR
        HP-7,2026-01-31T20:00:00Z,300

        """,
    ),
    ("wear.csv", "up_to,wear\n10,0\n100,1e-6\n300,0.0001\n600,0.001\n"),
  ],
}

test "an ignored 0 is no cold stop" with scenarios {
  run_in(faulty, () => {
    expect run_command("count zero.csv --interval 1h --ignore 0 -o zero.tch") == CommandResult {}
    expect run_command("show zero.tch") == printed("""
      Sensor    HP-7
      Period    2026-01-31T18:00:00Z to 2026-01-31T23:00:00Z
      Readings  5
      Gaps      1
                2026-01-31T20:00:00Z to 2026-01-31T22:00:00Z (2h0m0s)

      Swing °C  Cycles
          5.00       1

      Unpaired °C  540.00 300.00

      """)

    expect run_command("wear zero.tch --table wear.csv") == printed("""
      Sensor    HP-7
      Period    2026-01-31T18:00:00Z to 2026-01-31T23:00:00Z
      Readings  5
      Gaps      1
                2026-01-31T20:00:00Z to 2026-01-31T22:00:00Z (2h0m0s)

      Up to °C  Cycles  Unfinished   Wear
         10.00       1           0      0
        100.00       0           0      0
        300.00       0           1  5e-05
        600.00       0           0      0

      Wear from cycles             0
      Wear from unfinished swings  5e-05
      Total wear                   5e-05, plus any in the gaps

      """)
  })
}

test "several values are ignored in every block, even if they're repeated or unused"
    with scenarios {
  run_in(faulty, () => {
    options = "--ignore 0 --ignore -9999 --ignore 32767 --ignore 850.25 --ignore 0.00"
    expect run_command("count codes.csv near_zero.csv --interval 1h {options} -o both.tch")
      == CommandResult {}
    expect run_command("show both.tch") == printed("""
      Sensor    HP-7
      Period    2026-01-31T18:00:00Z to 2026-02-01T05:00:00Z
      Readings  7
      Gaps      4
                2026-01-31T18:00:00Z to 2026-01-31T21:00:00Z (3h0m0s)
                2026-01-31T22:00:00Z to 2026-02-01T00:00:00Z (2h0m0s)
                2026-02-01T01:00:00Z to 2026-02-01T03:00:00Z (2h0m0s)
                2026-02-01T03:00:00Z to 2026-02-01T05:00:00Z (2h0m0s)

      Swing °C  Cycles
        150.00       1

      Unpaired °C  20.00 400.00 0.01 540.00 200.00

      """)
  })
}

test "an ignored reading is in a gap whatever the interval, even at a block's edge" with scenarios {
  run_in(faulty, () => {
    expect run_command("count zero.csv --interval 24h --ignore 0 --ignore 300 -o zero.tch")
      == CommandResult {}
    expect run_command("show zero.tch").stdout.starts_with("""
      Sensor    HP-7
      Period    2026-01-31T18:00:00Z to 2026-01-31T23:00:00Z
      Readings  4
      Gaps      2
                2026-01-31T20:00:00Z to 2026-01-31T22:00:00Z (2h0m0s)
                2026-01-31T22:00:00Z to 2026-01-31T23:00:00Z (1h0m0s)

      """)
  })
}

test "a bad reading that isn't ignored is still refused" with scenarios {
  run_in(faulty, () => {
    expect run_command("count codes.csv --interval 1h --ignore -9999 -o out")
      == failure(1, "codes.csv: line 5: expected a temperature from -273.15 to 5000")
    expect run_command("count err.csv --interval 1h --ignore 0 -o out")
      == failure(1, "err.csv: line 3: expected a temperature from -273.15 to 5000")
    expect read_file_bytes("out") is none
  })
}

type FalseHundredths = Int where -100_000_000 <= it <= 100_000_000

test "ignored readings are missed ones, and all the others count" (
  first: logs.Step,
  later: List<logs.Step>,
  layout: logs.Layout,
  code: FalseHundredths,
) with scenarios {
  // The logger writes its code for a missed reading. Some true readings are ignored too, and so are
  // some values that are a hundredth away from one.
  blocks = logs.blocks_of([first] + later)
  var values: List<Int> = [code]
  for heat in blocks.flat_map(lines => lines).filter_map(line => line.heat) {
    if Sim.below(3) == 0 {
      values.push(logs.hundredths_of(heat) + sim.one_of([0, 0, -1, 1]))
    }
  }

  filler = logs.decimal_text(10 * code + Sim.below(9) - 4, 3)
  options = values.map(value => "--ignore {logs.decimal_text(value, 2)}").join(" ")
  run_in(empty, () => {
    for at, lines in blocks {
      written = lines.map(line => logs.Line { ..line, filler })
      write_file("block{at}.csv", logs.csv_of(written, layout))
    }

    names = shuffled_names(blocks.size, "csv")
    expect run_command("count {names} --interval 2m {options} -o out") == CommandResult {}
    kept = logs.ignoring(blocks.flat_map(lines => lines), values)
    expect run_command("show out") == printed(logs.contents_of(kept))

    // The summary has no trace of the values, so it joins as that of the emptied rows would.
    expect count_lines("emptied", kept) == CommandResult {}
    expect read_file_bytes("out") == read_file_bytes("emptied.tch")
  })
}

test "--ignore takes a number up to a million either way, with two decimals" with scenarios {
  run_in(faulty, () => {
    value = each("1000000", "-1000000.00", "-0.01", "-.5", "+7", "-9999.000", "-9.999e3")
    expect run_command("count near_zero.csv --interval 1h --ignore {value} -o near_zero.tch")
      == CommandResult {}
    expect run_command("count near_zero.csv --interval 1h -o plain.tch") == CommandResult {}
    expect read_file_bytes("near_zero.tch") == read_file_bytes("plain.tch")
  })
}

test "any other value exits with 2, names --ignore and saves nothing" with scenarios {
  run_in(faulty, () => {
    value = each("0.004", "1000000.01", "-1000000.01", "1e400", "ERR", "NaN", "-inf", "0,1", "")
    outcome =
      run_command("count near_zero.csv --interval 1h --ignore 0 --ignore {value} -o near_zero.tch")
    expect outcome.exit_code == 2 and outcome.stdout == ""
    expect outcome.stderr.lines()[0].contains("--ignore")
    expect read_file_bytes("near_zero.tch") is none
  })
}

test "only count takes --ignore" with scenarios {
  run_in(example, () => {
    write_file("wear.csv", "up_to,wear\n600,1\n")
    command = each(
      "join jan.tch -o out",
      "show jan.tch",
      "wear jan.tch --table wear.csv",
      "life jan.tch --table wear.csv",
    )

    expect run_command("{command} --ignore 0").exit_code == 2
  })
}
