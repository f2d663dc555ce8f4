// These tests run the real main on a simulated machine.
import sim
import server/scenarios { CommandResult, run_command, write_file }
import ./lives
import ./logs
import ./wear_tables

// The files that a test starts with. Each name in `counted` is a block that has been counted too.
pub data Folder { files: [(Str, [u8])] = [], counted: [Str] = [], interval: Duration = 1h }

pub fn run_in(folder: Folder, scene: fn()) {
  scenarios.run(main, autostart: false, files: folder.files, () => {
    for name in folder.counted {
      expect count_block(name, folder.interval) == CommandResult {}
    }

    scene()
  })
}

pub const empty = Folder {}

pub const january = """
  sensor,time,celsius
  HP-7,2026-01-31T19:00:00Z,20
  HP-7,2026-01-31T20:00:00Z,540
  HP-7,2026-01-31T21:00:00Z,510.5
  HP-7,2026-01-31T22:00:00Z,530
  HP-7,2026-01-31T23:00:00Z,300

  """

pub const february = """
  sensor,time,celsius
  HP-7,2026-02-01T00:00:00Z,40
  HP-7,2026-02-01T01:00:00Z,
  HP-7,2026-02-01T03:00:00Z,545
  HP-7,2026-02-01T04:00:00Z,200

  """

// The README's example.
pub const example = Folder {
  files: [("jan.csv", january), ("feb.csv", february)],
  counted: ["jan", "feb"],
}

pub fn printed(stdout: Text) -> CommandResult { CommandResult { stdout } }

pub fn warned(warnings: [Text]) -> CommandResult {
  CommandResult { stderr: warnings.map(warning => "cycles: warning: {warning}\n").join("") }
}

pub fn failure(exit_code: Int, message: Str) -> CommandResult {
  CommandResult { exit_code, stderr: "cycles: {message}\n" }
}

pub fn cut_short(name: Str, line: Int) -> CommandResult {
  failure(
    1,
    "{name}: line {line}: it has no line ending, so the file may be cut short."
      + " If the file is whole, adding one will do",
  )
}

pub fn off_table(name: Str, swing: Str) -> CommandResult {
  failure(1, "{name}: no row covers a swing of {swing} °C")
}

pub fn wear_falls(name: Str, up_to: Str) -> CommandResult {
  failure(1, "{name}: the wear falls at up_to {up_to}, so a growing swing would undo wear")
}

// Counts NAME.csv into NAME.tch.
pub fn count_block(name: Str, interval: Duration) -> CommandResult {
  run_command("count {name}.csv --interval {interval} -o {name}.tch")
}

// Writes these lines to NAME.csv, and counts that.
pub fn count_lines(
  name: Str,
  lines: [logs.Line],
  layout: logs.Layout = logs.Layout {},
) -> CommandResult {
  write_file("{name}.csv", logs.csv_of(lines, layout))
  count_block(name, lines[0].interval)
}

// The cells of each row of a report of `life`.
pub fn life_rows(arguments: Str) -> List<List<Text>> {
  [_, rows, _] = run_command("life {arguments}").stdout.split_text("\n\n").map(part => "{part}")
    else panic("a report has three parts")
  rows.lines()[1..].map(line => line.words().map(cell => "{cell}"))
}

pub fn shuffled<T: Copy>(items: [T]) -> List<T> {
  var result = List<T>()
  for at, item in items { result.insert(Sim.below(at + 1), item) }
  result
}

// The names block0, block1 and so on, in any order.
pub fn shuffled_names(count: Int, extension: Str = "tch") -> Text {
  shuffled(List.filled_by(count, at => "block{at}.{extension}")).join(" ")
}

pub fn expect_same_verdict(arguments: Str) {
  (of_wear, of_life) = (run_command("wear {arguments}"), run_command("life {arguments}"))
  expect of_wear.exit_code == of_life.exit_code and of_wear.stderr == of_life.stderr
}

// The sensor is dead all through February, and March finishes a swing that began in January.
pub const quarter = Folder {
  files: [
    (
      "winter.csv",
      """
        sensor,time,celsius
        HP-7,2026-01-01T00:00:00Z,20
        HP-7,2026-01-11T00:00:00Z,540
        HP-7,2026-01-16T00:00:00Z,420
        HP-7,2026-01-21T00:00:00Z,540
        HP-7,2026-01-31T00:00:00Z,300

        """,
    ),
    ("dead.csv", "sensor,time,celsius\nHP-7,2026-02-10T00:00:00Z,\nHP-7,2026-02-20T00:00:00Z,\n"),
    (
      "spring.csv",
      """
        sensor,time,celsius
        HP-7,2026-03-02T00:00:00Z,40
        HP-7,2026-03-12T00:00:00Z,545
        HP-7,2026-03-17T00:00:00Z,250
        HP-7,2026-03-27T00:00:00Z,540

        """,
    ),
    ("wear.csv", "up_to,wear\n50,0\n150,0.00002\n300,0.0002\n600,0.001\n"),
  ],
  counted: ["winter", "dead", "spring"],
  interval: 240h,
}

// Counts a reading a day into NAME.tch. The first is this many days into 1970.
pub fn count_days(name: Str, first_day: Int, degrees: [Int]) {
  lines = List.filled_by(degrees.size, at => logs.Line {
    time: Moment.epoch() + 24h * (first_day + at),
    heat: :thousandths(1000 * degrees[at]),
    interval: 24h,
  })

  expect count_lines(name, lines) == CommandResult {}
}

test "life has a row for each summary, in order of time" with scenarios {
  run_in(quarter, () => {
    expect run_command("life spring.tch winter.tch dead.tch --table wear.csv --before 0.25")
      == printed("""
        Sensor    HP-7
        Period    2026-01-01T00:00:00Z to 2026-03-27T00:00:00Z
        Readings  9
        Gaps      1

                       Up to   In gaps    Added    Total
        2026-01-31T00:00:00Z        0s  0.00062  0.25062
        2026-02-20T00:00:00Z  480h0m0s        0  0.25062
        2026-03-27T00:00:00Z  240h0m0s   0.0011  0.25172

        Wear before     0.25
        Total wear      0.25172, plus any in the gaps
        Likely in gaps  0.0009381818182
        Wear per year   0.01141454545, since 2026-01-01T00:00:00Z
        Limit           1
        Days left       23897, until 2091-08-30

        """)
  })
}

test "life refuses the summaries that join does, in the same way" with scenarios {
  run_in(quarter, () => {
    count_days("other", 0, [20])
    names = each(
      "spring.tch winter.tch spring.tch",
      "winter.tch other.tch",
      "winter.tch dead.csv",
      "lost winter.tch",
    )
    outcome = run_command("life {names} --table {each("wear.csv", "lost.csv")}")
    expect outcome.exit_code != 0 and outcome == run_command("join {names} -o out")
  })
}

test "an option of life that's out of range exits with 2" with scenarios {
  run_in(quarter, () => {
    for option in [
      "--before -0.1", "--before 1.1e280", "--before nan", "--before some", "--limit 0",
      "--limit -1", "--limit 1.1e280", "--limit inf", "--last 0", "--last -1", "--last 1.5",
    ] {
      outcome = run_command("life winter.tch --table wear.csv {option}")
      expect outcome.exit_code == 2 and outcome.stdout == ""
    }

    for option in ["--before 0", "--before 1e280", "--limit 1e-300", "--limit 1e280"] {
      expect run_command("life winter.tch --table wear.csv {option}").exit_code == 0
    }

    expect run_command("life winter.tch").exit_code == 2
    expect run_command("life --table wear.csv").exit_code == 2
  })
}

test "a growing swing is charged as it grows, however large the total is" with scenarios {
  run_in(empty, () => {
    count_days("a", 0, [0, 500, 490])
    count_days("b", 3, [450])
    count_days("c", 4, [500])
    count_days("d", 5, [550])
    write_file("wear.csv", "up_to,wear\n10,1e-20\n50,3e-20\n500,1e6\n600,1000000.001\n")
    rows = life_rows("a.tch b.tch c.tch d.tch --table wear.csv --before {each("0", "1e280")}")
    expect rows.map(cells => cells[2]) == ["500000", "1e-20", "1.5e-20", "0.0005"]
  })
}

test "--last takes the rate from the latest rows, or from all if there are fewer" with scenarios {
  run_in(quarter, () => {
    command = "life winter.tch dead.tch spring.tch --table wear.csv --before 0.25 --limit 0.5"
    expect run_command("{command} --last 1") == printed("""
      Sensor    HP-7
      Period    2026-01-01T00:00:00Z to 2026-03-27T00:00:00Z
      Readings  9
      Gaps      1

                     Up to   In gaps    Added    Total
      2026-01-31T00:00:00Z        0s  0.00062  0.25062
      2026-02-20T00:00:00Z  480h0m0s        0  0.25062
      2026-03-27T00:00:00Z  240h0m0s   0.0011  0.25172

      Wear before     0.25
      Total wear      0.25172, plus any in the gaps
      Likely in gaps  0.0009381818182
      Wear per year   0.01606, since 2026-02-20T00:00:00Z
      Limit           0.5
      Days left       5621, until 2041-08-16

      """)
    expect run_command("{command} --last {each("3", "4", "9".repeat(30))}") == run_command(command)
  })
}

test "with no watched time, life makes no estimate" with scenarios {
  run_in(quarter, () => {
    expect run_command("life dead.tch --table wear.csv") == printed("""
      Sensor    HP-7
      Period    2026-02-10T00:00:00Z to 2026-02-20T00:00:00Z
      Readings  0
      Gaps      1

                     Up to   In gaps  Added  Total
      2026-02-20T00:00:00Z  240h0m0s      0      0

      Wear before     0
      Total wear      0, plus any in the gaps
      Likely in gaps  unknown
      Wear per year   unknown
      Limit           1
      Days left       unknown

      """)
  })
}

test "the wear that's likely in gaps can use up a pipe" with scenarios {
  run_in(quarter, () => {
    expect run_command("life winter.tch spring.tch --table wear.csv --before 0.998") == printed("""
      Sensor    HP-7
      Period    2026-01-01T00:00:00Z to 2026-03-27T00:00:00Z
      Readings  9
      Gaps      1

                     Up to   In gaps    Added    Total
      2026-01-31T00:00:00Z        0s  0.00062  0.99862
      2026-03-27T00:00:00Z  720h0m0s   0.0011  0.99972

      Wear before     0.998
      Total wear      0.99972, plus any in the gaps
      Likely in gaps  0.0009381818182
      Wear per year   0.01141454545, since 2026-01-01T00:00:00Z
      Limit           1
      Days left       none

      """)
  })
}

test "a date is given up to 36500 days ahead, even after the year 9999" with scenarios {
  run_in(empty, () => {
    write_file(
      "far.csv",
      "sensor,time,celsius\nHP-7,9999-12-30T12:00:00Z,20\nHP-7,9999-12-31T12:00:00Z,540\n",
    )

    write_file("wear.csv", "up_to,wear\n600,2\n")
    expect count_block("far", 24h) == CommandResult {}
    (limit, left) = each(
      ("1.5", "0, until 9999-12-31"),
      ("61", "60, until 10000-02-29"),
      ("36501", "36500, until 10099-12-06"),
      ("36502", "over 36500"),
    )

    expect run_command("life far.tch --table wear.csv --limit {limit}").stdout
      .ends_with("\nDays left       {left}\n")
  })
}

// Counts each block with an interval of its own, and returns the blocks with those intervals.
fn count_blocks(steps: [logs.Step], tick: Duration = 1m) -> List<List<logs.Line>> {
  var blocks = logs.blocks_of(steps, tick)
  for at, edit lines in blocks {
    interval = tick * sim.one_of([1, 2, 3])
    for edit line in lines { line.interval = interval }
    expect count_lines("block{at}", lines) == warned(logs.warnings_of("block{at}.csv", lines))
  }

  blocks
}

test "life prints what the planners' rules give, or refuses as wear does" (
  first: logs.Step,
  later: List<logs.Step>,
  table_plan: wear_tables.Plan,
  plan: lives.Plan,
) with scenarios {
  // With ticks of a day, the watched time falls on both sides of 7 days.
  tick = each(1m, 24h)
  run_in(empty, () => {
    blocks = count_blocks([first] + later, tick)
    lines = blocks.flat_map(block_lines => block_lines)
    case = lives.Case { blocks, weights: wear_tables.table_for(lines, table_plan).rising(), plan }
    write_file("wear.csv", case.weights.csv())
    names = shuffled_names(blocks.size)
    outcome = run_command("life {names} --table wear.csv {case.options()}")
    if case.weights.uncovered(lines).is_empty() {
      expect case.reports().map(text => printed(text)).has(outcome)
    } else {
      expect run_command("join {names} -o all.tch") == CommandResult {}
      expect outcome.exit_code == 1 and outcome == run_command("wear all.tch --table wear.csv")
    }
  })
}

test "whatever the wears, no row is negative or changed by a later one, and they add up" (
  first: logs.Step,
  later: List<logs.Step>,
  wears: [wear.Weight; 4],
) with scenarios {
  [a, b, c, d] = wears.sorted() else panic("there are four")
  run_in(empty, () => {
    count = count_blocks([first] + later).size
    write_file("wear.csv", "up_to,wear\n1,{a}\n3,{b}\n1000,{c}\n6000,{d}\n")
    rows = life_rows("{shuffled_names(count)} --table wear.csv")
    fewer = 1 + Sim.below(count)
    expect life_rows("{shuffled_names(fewer)} --table wear.csv") == rows[..fewer]
    expect rows.all(cells => not cells[2].starts_with("-"))

    total = rows[count - 1][3]
    expect run_command("join {shuffled_names(count)} -o all.tch") == CommandResult {}
    expect run_command("wear all.tch --table wear.csv").stdout
      .trim_end()
      .trim_suffix(", plus any in the gaps")
      .ends_with(" {total}")

    // Each side is off by up to half a unit in its tenth digit, and a wear below 1e-308 by more.
    expected = total.to_float() else panic("it's finite")
    sum = rows.sum(cells => cells[2].to_float() else panic("it's finite"))
    expect sum.is_near(expected, expected * 1e-9 + 1e-308)
  })
}

// January swings every day, and February's sensor dies after its first reading.
const troubled = Folder {
  files: [
    (
      "busy.csv",
      """
        sensor,time,celsius
        HP-7,2026-01-22T23:00:00Z,20
        HP-7,2026-01-23T23:00:00Z,540
        HP-7,2026-01-24T23:00:00Z,20
        HP-7,2026-01-25T23:00:00Z,540
        HP-7,2026-01-26T23:00:00Z,20
        HP-7,2026-01-27T23:00:00Z,540
        HP-7,2026-01-28T23:00:00Z,20
        HP-7,2026-01-29T23:00:00Z,540
        HP-7,2026-01-30T23:00:00Z,20
        HP-7,2026-01-31T23:00:00Z,540

        """,
    ),
    (
      "dying.csv",
      """
        sensor,time,celsius
        HP-7,2026-02-01T00:00:00Z,540
        HP-7,2026-02-15T00:00:00Z,
        HP-7,2026-02-28T23:00:00Z,

        """,
    ),
    ("wear.csv", "up_to,wear\n10,0\n100,1e-6\n600,0.001\n"),
  ],
  counted: ["busy", "dying"],
  interval: 24h,
}

test "one watched hour in a month gives no rate, but nine watched days do" with scenarios {
  (option, per_year, days_left) = each(
    (" --last 1", "unknown", "unknown"),
    ("", "0.1816589862, since 2026-01-22T23:00:00Z", "1972, until 2031-07-24"),
  )

  run_in(troubled, () => {
    expect run_command("life busy.tch dying.tch --table wear.csv{option}") == printed("""
      Sensor    HP-7
      Period    2026-01-22T23:00:00Z to 2026-02-28T23:00:00Z
      Readings  11
      Gaps      1

                     Up to   In gaps   Added   Total
      2026-01-31T23:00:00Z        0s  0.0045  0.0045
      2026-02-28T23:00:00Z  671h0m0s       0  0.0045

      Wear before     0
      Total wear      0.0045, plus any in the gaps
      Likely in gaps  0.01391474654
      Wear per year   {per_year}
      Limit           1
      Days left       {days_left}

      """)
  })
}
