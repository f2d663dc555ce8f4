// What `count` makes of a block, and what `show` prints of it.
import server/scenarios { CommandResult, read_file_bytes, run_command, write_file }
import /src/main {
  count_block, count_lines, empty, example, failure, february, january, printed, run_in,
}
import /src/models/logs

test "show prints what count found" with scenarios {
  run_in(example, () => {
    expect run_command("show jan.tch") == printed("""
      Sensor    HP-7
      Period    2026-01-31T19:00:00Z to 2026-01-31T23:00:00Z
      Readings  5
      Gaps      0

      Swing °C  Cycles
         19.50       1

      Unpaired °C  20.00 540.00 300.00

      """)
  })
}

test "every summary shows the period, gaps and cycles of its rows" (
  first: logs.Step,
  later: List<logs.Step>,
  layout: logs.Layout,
) with scenarios {
  blocks = logs.blocks_of([first] + later)
  run_in(empty, () => {
    var lines = List<logs.Line>()
    for at, block_lines in blocks {
      expect count_lines("block{at}", block_lines, layout) == CommandResult {}
      expect run_command("show block{at}.tch") == printed(logs.contents_of(block_lines))

      lines.extend(block_lines)
      earlier = if at == 0 { "" } else { " total{at - 1}.tch" }
      expect run_command("join block{at}.tch{earlier} -o total{at}.tch") == CommandResult {}
      expect run_command("show total{at}.tch") == printed(logs.contents_of(lines))
    }

    expect count_lines("run", lines) == CommandResult {}
    expect read_file_bytes("total{blocks.size - 1}.tch") == read_file_bytes("run.tch")

    // Empty rows change no count or unpaired point, as the model ignores them there.
    readings = lines.filter(line => line.is_reading())
    if not readings.is_empty() {
      expect count_lines("readings", readings) == CommandResult {}
      expect run_command("show readings.tch") == printed(logs.contents_of(readings))
    }
  })
}

test "a sensor's whole name is kept and compared, and can't add a line to a report" with scenarios {
  run_in(example, () => {
    name = "Kessel 2 Süd {"x".repeat(5000)}"
    write_file("a.csv", january.replace("HP-7", "{name}a"))
    write_file("b.csv", february.replace("HP-7", "{name}b"))
    expect count_block("a", 1h) == CommandResult {}
    expect run_command("show a.tch").stdout.starts_with("Sensor    {name}a\nPeriod ")
    expect run_command("count a.csv b.csv --interval 1h -o out").stderr
      .contains("are from different sensors")

    write_file("sly.csv", february.replace("HP-7", "\"HP-7\rGaps      0\""))
    expect count_block("sly", 1h) == CommandResult {}
    expect run_command("show sly.tch").stdout
      .starts_with("Sensor    HP-7\u{fffd}Gaps      0\nPeriod ")
  })
}

test "a leap second is the next day's midnight, so a block can't have both" with scenarios {
  run_in(example, () => {
    leap = "sensor,time,celsius\nHP-7,2016-12-31T23:59:60Z,530\n"
    write_file("both.csv", "{leap}HP-7,2017-01-01T00:00:00Z,531\n")
    expect run_command("count both.csv --interval 1h -o leap.tch")
      == failure(1, "both.csv: line 3: the time isn't after the reading before it")

    write_file("leap.csv", leap)
    expect count_block("leap", 1h) == CommandResult {}
    expect run_command("show leap.tch").stdout.contains("Period    2017-01-01T00:00:00Z to ")
  })
}

test "a bad block is refused, and nothing is saved" with scenarios {
  run_in(example, () => {
    write_file("hot.csv", january.replace("540", "9999"))
    write_file("empty.csv", "sensor,time,celsius\n")
    expect run_command("count hot.csv --interval 1h -o out")
      == failure(1, "hot.csv: line 3: expected a temperature from -273.15 to 5000")
    expect run_command("count empty.csv --interval 1h -o out") == failure(1, "there are no rows")
    expect run_command("count lost.csv --interval 1h -o out")
      == failure(2, "lost.csv: no such file or folder")
    expect run_command("count jan.csv --interval 0s -o out").exit_code == 2
    expect run_command("count jan.csv -o out").exit_code == 2
    expect read_file_bytes("out") is none
  })
}
