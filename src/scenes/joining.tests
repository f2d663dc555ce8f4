// Joining summaries, and what is never combined.
import sim
import server/scenarios { CommandResult, read_file_bytes, run_command, write_file }
import /src/main {
  count_block, count_lines, empty, example, failure, february, january, new_logger, printed, run_in,
  shuffled,
}
import /src/models/logs

test "joined months have the cycle that spans them, and the same bytes as one run" with scenarios {
  run_in(example, () => {
    write_file("both.csv", january + february.trim_prefix("sensor,time,celsius\n"))
    expect run_command("count both.csv --interval 1h -o run.tch") == CommandResult {}
    expect run_command("count feb.csv jan.csv --interval 1h -o blocks.tch") == CommandResult {}
    expect run_command("join {each("jan.tch feb.tch", "feb.tch jan.tch")} -o year.tch")
      == CommandResult {}
    expect read_file_bytes("year.tch") == read_file_bytes("run.tch")
    expect read_file_bytes("blocks.tch") == read_file_bytes("run.tch")
    expect run_command("show year.tch") == printed("""
      Sensor    HP-7
      Period    2026-01-31T19:00:00Z to 2026-02-01T04:00:00Z
      Readings  8
      Gaps      1
                2026-02-01T00:00:00Z to 2026-02-01T03:00:00Z (3h0m0s)

      Swing °C  Cycles
         19.50       1
        500.00       1

      Unpaired °C  20.00 545.00 200.00

      """)
  })
}

test "two loggers' blocks join, whatever their layouts and zones" with scenarios {
  run_in(new_logger, () => {
    expect run_command("join new.tch old.tch -o year.tch") == CommandResult {}
    expect run_command("show year.tch") == printed("""
      Sensor    HP-7
      Period    2026-01-01T00:00:00Z to 2026-02-02T00:00:00Z
      Readings  5
      Gaps      1
                2026-01-02T00:00:00Z to 2026-01-31T00:00:00Z (696h0m0s)

      Swing °C  Cycles
        500.00       1

      Unpaired °C  20.00 545.02

      """)
  })
}

test "summaries with different intervals can be joined in any grouping and order" (
  first: logs.Step,
  later: List<logs.Step>,
) with scenarios {
  blocks = logs.blocks_of([first] + later).map(lines => {
    interval = sim.one_of([1m, 2m, 3m])
    lines.map(line => logs.Line { ..line, interval })
  })

  run_in(empty, () => {
    var names = List<Text>()
    for at, lines in blocks {
      expect count_lines("block{at}", lines) == CommandResult {}
      names.push("block{at}.tch")
    }

    // Each round joins two or more neighbors, until one summary is left.
    while names.size > 1 {
      start = Sim.below(names.size - 1)
      end = start + 2 + Sim.below(names.size - start - 1)
      given = shuffled(names[start..end])
      joined = "joined{names.size}.tch"
      expect run_command("join {given.join(" ")} -o {joined}") == CommandResult {}
      names.remove_range(start, end)
      names.insert(start, joined)
    }

    expect run_command("show {names[0]}")
      == printed(logs.contents_of(blocks.flat_map(lines => lines)))
  })
}

test "a missing month is a gap in every later summary, and can't be slipped in" with scenarios {
  run_in(example, () => {
    write_file("mar.csv", "sensor,time,celsius\nHP-7,2026-03-01T00:00:00Z,20\n")
    write_file("next.csv", "sensor,time,celsius\nHP-7,2026-03-01T01:00:00Z,20\n")
    expect run_command("count jan.csv mar.csv --interval 1h -o q1.tch") == CommandResult {}
    expect count_block("next", 1h) == CommandResult {}
    expect run_command("join q1.tch next.tch -o year.tch") == CommandResult {}
    expect run_command("show year.tch").stdout
      .contains("2026-01-31T23:00:00Z to 2026-03-01T00:00:00Z (673h0m0s)")
    expect run_command("join year.tch feb.tch -o out") == failure(
      1,
      "year.tch and feb.tch overlap: 2026-01-31T19:00:00Z to 2026-03-01T01:00:00Z"
        + " and 2026-02-01T00:00:00Z to 2026-02-01T04:00:00Z",
    )
  })
}

test "a repeated month and another sensor are refused, and nothing is saved" with scenarios {
  run_in(example, () => {
    write_file("other.csv", february.replace("HP-7", "HP-8"))
    expect count_block("other", 1h) == CommandResult {}
    expect run_command("join other.tch jan.tch -o out")
      == failure(1, "jan.tch and other.tch are from different sensors: HP-7 and HP-8")
    expect run_command("count jan.csv other.csv --interval 1h -o out").exit_code == 1
    expect run_command("count jan.csv jan.csv --interval 1h -o out").exit_code == 1
    expect run_command("join jan.tch feb.tch jan.tch -o out").stderr
      .contains("jan.tch and jan.tch overlap")
    expect run_command("join -o out").exit_code == 2
    expect read_file_bytes("out") is none
  })
}

test "no row is combined with a period that it's in, or with another sensor" (
  first: logs.Step,
  later: List<logs.Step>,
) with scenarios {
  lines = logs.lines_of([first] + later)
  last = lines[lines.size - 1]
  heat = sim.one_of(lines).heat
  repeated = logs.Line { time: sim.one_of(lines).time, heat }
  foreign = logs.Line { sensor: "other", time: last.time + 1m, heat }
  run_in(empty, () => {
    expect count_lines("good", lines) == CommandResult {}
    for (name, stray, reason) in [
      ("repeated", repeated, "overlap"),
      ("foreign", foreign, "sensors"),
    ] {
      expect count_lines("mixed", lines + [stray]).stderr.contains("line {lines.size + 2}: ")
      expect count_lines(name, [stray]) == CommandResult {}
      expect run_command("join good.tch {name}.tch -o mixed.tch").stderr.contains(reason)
      expect read_file_bytes("mixed.tch") is none
    }
  })
}
