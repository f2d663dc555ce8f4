// The warnings of `count`, about a frozen logger and a block with no rows.
import sim
import server/scenarios { read_file_bytes, run_command, write_file }
import /src/main {
  Folder, count_block, cut_short, empty, example, failure, printed, run_in, shuffled, warned,
}
import /src/models/logs

const steady_march = """
  sensor,time,celsius
  HP-7,2026-03-01T00:00:00Z,300
  HP-7,2026-03-01T06:00:00Z,540
  HP-7,2026-03-01T12:00:00Z,540.0
  HP-7,2026-03-01T18:00:00Z,540.004
  HP-7,2026-03-02T00:00:00Z,300

  """

const frozen_march = "mar.csv: the logger may be frozen, since it read 540.00 °C"
  + " from 2026-03-01T06:00:00Z to 2026-03-01T18:00:00Z"

test "12 hours of one temperature get a warning, and still count as watched" with scenarios {
  run_in(Folder { files: [("mar.csv", steady_march)] }, () => {
    expect count_block("mar", 6h) == warned([frozen_march])
    expect run_command("show mar.tch").stdout.contains("\nReadings  5\nGaps      0\n")
  })
}

test "a block with no rows gets a warning, and can't be counted alone" with scenarios {
  run_in(example, () => {
    write_file("export.csv", "sensor,time,celsius\n\n")
    expect run_command("count jan.csv export.csv --interval 1h -o both.tch")
      == warned(["export.csv: it has no rows, so it adds nothing"])
    expect read_file_bytes("both.tch") == read_file_bytes("jan.tch")

    expect run_command("count export.csv --interval 1h -o out") == failure(1, "there are no rows")
    expect read_file_bytes("out") is none
  })
}

test "a count that fails gives no warning" with scenarios {
  run_in(example, () => {
    write_file("mar.csv", steady_march)
    write_file("export.csv", "sensor,time,celsius\n")
    write_file("cut.csv", "sensor,time,celsius")
    (arguments, refusal) = each(
      ("cut.csv -o out", cut_short("cut.csv", 1)),
      ("lost.csv -o out", failure(2, "lost.csv: no such file or folder")),
      ("-o jan.tch", failure(2, "jan.tch: it already exists")),
    )

    expect run_command("count --interval 6h mar.csv export.csv {arguments}") == refusal
  })
}

// Makes most of these steps' readings round to 540.00 °C, or only just miss it.
fn steadied(steps: [logs.Step]) -> List<logs.Step> {
  steps.map(step => logs.Step {
    ..step,
    heat: if Sim.below(5) == 0 { step.heat } else { :thousandths(539_994 + Sim.below(13)) },
    starts_block: step.starts_block and Sim.below(3) == 0,
  })
}

test "count warns of each frozen or rowless block, in the order given, and saves the same" (
  first: logs.Step,
  later: List<logs.Step>,
  layout: logs.Layout,
) with scenarios {
  // With ticks of 4 hours, a run may last just 12 hours, or a microsecond more or less.
  interval = sim.one_of([8h, 12h, 24h])
  blocks = logs.blocks_of(steadied([first] + later), 4h)
    .map(lines => lines.map(line => logs.Line { ..line, interval }))
  ignored = sim.one_of([0, 53_999, 54_000, 54_001])
  run_in(empty, () => {
    var given = List<(Text, List<logs.Line>)>()
    for at, lines in blocks {
      write_file("block{at}.csv", logs.csv_of(lines, layout))
      given.push(("block{at}.csv", logs.ignoring(lines, [ignored])))
    }

    for at in 0..Sim.below(3) {
      blank_rows = sim.one_of(["", "\n", ",,\r\n", " , ,\"\"\n\n"])
      write_file("export{at}.csv", "sensor,time,celsius\n{blank_rows}")
      given.push(("export{at}.csv", []))
    }

    given = shuffled(given)
    names = given.map(((name, _)) => name).join(" ")
    options = "--interval {interval} --ignore {logs.decimal_text(ignored, 2)}"
    expect run_command("count {names} {options} -o out")
      == warned(given.flat_map(((name, lines)) => logs.warnings_of(name, lines)))

    kept = logs.ignoring(blocks.flat_map(lines => lines), [ignored])
    expect run_command("show out") == printed(logs.contents_of(kept))
  })
}
