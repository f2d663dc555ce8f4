// What the tests in scenes/ share. Those run the real main on a simulated machine, and each of
// their files has one subject.
import sim
import server/scenarios { CommandResult, run_command, write_file }
import ./models/logs

// The files that a test starts with. Each name in `counted` is a block that has been counted too.
pub data Folder { files: [(Str, [u8])] = [], counted: [Str] = [], interval: Duration = 1h }

pub fn run_in(folder: Folder, scene: fn()) {
  scenarios.run(main, autostart: false, files: folder.files, () => {
    for name in folder.counted {
      expect count_block(name, folder.interval) == CommandResult {}
    }

    scene()
  })
}

pub const empty = Folder {}

pub const january = """
  sensor,time,celsius
  HP-7,2026-01-31T19:00:00Z,20
  HP-7,2026-01-31T20:00:00Z,540
  HP-7,2026-01-31T21:00:00Z,510.5
  HP-7,2026-01-31T22:00:00Z,530
  HP-7,2026-01-31T23:00:00Z,300

  """

pub const february = """
  sensor,time,celsius
  HP-7,2026-02-01T00:00:00Z,40
  HP-7,2026-02-01T01:00:00Z,
  HP-7,2026-02-01T03:00:00Z,545
  HP-7,2026-02-01T04:00:00Z,200

  """

// The README's example.
pub const example = Folder {
  files: [("jan.csv", january), ("feb.csv", february)],
  counted: ["jan", "feb"],
}

// The sensor is dead all through February, and March finishes a swing that began in January.
pub const quarter = Folder {
  files: [
    (
      "winter.csv",
      """
        sensor,time,celsius
        HP-7,2026-01-01T00:00:00Z,20
        HP-7,2026-01-11T00:00:00Z,540
        HP-7,2026-01-16T00:00:00Z,420
        HP-7,2026-01-21T00:00:00Z,540
        HP-7,2026-01-31T00:00:00Z,300

        """,
    ),
    ("dead.csv", "sensor,time,celsius\nHP-7,2026-02-10T00:00:00Z,\nHP-7,2026-02-20T00:00:00Z,\n"),
    (
      "spring.csv",
      """
        sensor,time,celsius
        HP-7,2026-03-02T00:00:00Z,40
        HP-7,2026-03-12T00:00:00Z,545
        HP-7,2026-03-17T00:00:00Z,250
        HP-7,2026-03-27T00:00:00Z,540

        """,
    ),
    ("wear.csv", "up_to,wear\n50,0\n150,0.00002\n300,0.0002\n600,0.001\n"),
  ],
  counted: ["winter", "dead", "spring"],
  interval: 240h,
}

// January is mostly one gap. A new logger, with its own layout and zones, then watches two days.
pub const new_logger = Folder {
  files: [
    (
      "old.csv",
      """
        sensor,time,celsius
        HP-7,2026-01-01T00:00:00Z,20
        HP-7,2026-01-02T00:00:00Z,540
        HP-7,2026-01-03T00:00:00Z,
        HP-7,2026-01-31T00:00:00Z,300

        """,
    ),
    (
      "new.csv",
      """
        \u{feff}celsius, time, sensor\r
        40, 2026-02-01T01:00:00+01:00, HP-7\r
        545.025, 2026-02-01T19:00:00-05:00, HP-7\r

        """,
    ),
    ("wear.csv", "up_to,wear\n10,0\n100,1e-6\n400,0.0001\n600,0.001\n"),
  ],
  counted: ["old", "new"],
  interval: 24h,
}

pub fn printed(stdout: Text) -> CommandResult { CommandResult { stdout } }

pub fn warned(warnings: [Text]) -> CommandResult {
  CommandResult { stderr: warnings.map(warning => "cycles: warning: {warning}\n").join("") }
}

pub fn failure(exit_code: Int, message: Str) -> CommandResult {
  CommandResult { exit_code, stderr: "cycles: {message}\n" }
}

pub fn cut_short(name: Str, line: Int) -> CommandResult {
  failure(
    1,
    "{name}: line {line}: it has no line ending, so the file may be cut short."
      + " If the file is whole, adding one will do",
  )
}

pub fn off_table(name: Str, swing: Str) -> CommandResult {
  failure(1, "{name}: no row covers a swing of {swing} °C")
}

pub fn wear_falls(name: Str, up_to: Str) -> CommandResult {
  failure(1, "{name}: the wear falls at up_to {up_to}, so a growing swing would undo wear")
}

// Counts NAME.csv into NAME.tch.
pub fn count_block(name: Str, interval: Duration) -> CommandResult {
  run_command("count {name}.csv --interval {interval} -o {name}.tch")
}

// Writes these lines to NAME.csv, and counts that.
pub fn count_lines(
  name: Str,
  lines: [logs.Line],
  layout: logs.Layout = logs.Layout {},
) -> CommandResult {
  write_file("{name}.csv", logs.csv_of(lines, layout))
  count_block(name, lines[0].interval)
}

// Counts a reading a day into NAME.tch. The first is this many days into 1970.
pub fn count_days(name: Str, first_day: Int, degrees: [Int]) {
  lines = List.filled_by(degrees.size, at => logs.Line {
    time: Moment.epoch() + 24h * (first_day + at),
    heat: :thousandths(1000 * degrees[at]),
    interval: 24h,
  })

  expect count_lines(name, lines) == CommandResult {}
}

// The cells of each row of a report of `life`.
pub fn life_rows(arguments: Str) -> List<List<Text>> {
  [_, rows, _] = run_command("life {arguments}").stdout.split_text("\n\n").map(part => "{part}")
    else panic("a report has three parts")
  rows.lines()[1..].map(line => line.words().map(cell => "{cell}"))
}

// Expects `wear` and `life` both to take these arguments, or both to refuse them in the same way.
pub fn expect_same_verdict(arguments: Str) {
  (of_wear, of_life) = (run_command("wear {arguments}"), run_command("life {arguments}"))
  expect of_wear.exit_code == of_life.exit_code and of_wear.stderr == of_life.stderr
}

pub fn shuffled<T: Copy>(items: [T]) -> List<T> {
  var result = List<T>()
  for at, item in items { result.insert(Sim.below(at + 1), item) }
  result
}

// The names block0, block1 and so on, in any order.
pub fn shuffled_names(count: Int, extension: Str = "tch") -> Text {
  shuffled(List.filled_by(count, at => "block{at}.{extension}")).join(" ")
}
