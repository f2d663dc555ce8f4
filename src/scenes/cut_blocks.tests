// A block that's cut anywhere but at a line's end is refused.
import sim
import server/scenarios { CommandResult, read_file_bytes, run_command, write_file }
import /src/main { Folder, cut_short, empty, printed, run_in }
import /src/models/logs

// January was copied while it was being written, so this lacks its last temperature, 540.
const unfinished_january = """
  sensor,time,celsius
  HP-7,2026-01-31T21:00:00Z,20
  HP-7,2026-01-31T22:00:00Z,540
  HP-7,2026-01-31T23:00:00Z,
  """

const noted_february = "sensor,time,celsius,note\r\n"
  + "HP-7,2026-02-01T00:00:00Z,540,\"steady, full load\"\r\n"
  + "HP-7,2026-02-01T01:00:00Z,\"300\",\"6\"\" valve shut\"\r\n"

test "a block that's cut in its last temperature is refused, even beside a good one"
    with scenarios {
  run_in(Folder { files: [("feb.csv", noted_february)] }, () => {
    write_file("cut.csv", unfinished_january + each("", "54", "540", "540\r"))
    blocks = each("cut.csv", "cut.csv feb.csv", "feb.csv cut.csv")
    expect run_command("count {blocks} --interval 1h -o out") == cut_short("cut.csv", 4)
    expect read_file_bytes("out") is none
  })
}

test "that block is counted once it's whole, and so are quoted cells on one line" with scenarios {
  run_in(Folder { files: [("feb.csv", noted_february)] }, () => {
    write_file("jan.csv", "{unfinished_january}540\n")
    write_file(
      "wear.csv",
      "up_to,wear,note\n10,0,\"noise, no wear\"\n100,1e-6,\n300,0.0001,\n600,0.001,cold start",
    )

    expect run_command("count jan.csv feb.csv --interval 1h -o both.tch") == CommandResult {}
    expect run_command("wear both.tch --table wear.csv") == printed("""
      Sensor    HP-7
      Period    2026-01-31T21:00:00Z to 2026-02-01T01:00:00Z
      Readings  5
      Gaps      0

      Up to °C  Cycles  Unfinished    Wear
         10.00       0           0       0
        100.00       0           0       0
        300.00       0           1   5e-05
        600.00       0           1  0.0005

      Wear from cycles             0
      Wear from unfinished swings  0.00055
      Total wear                   0.00055

      """)
  })
}

// Counts the start of a good block, as if the rest hadn't been written yet.
fn expect_refusal_unless_at_line_end(start: [u8]) {
  if start.ends_with("\n") { return }
  write_file("cut.csv", start)
  expect run_command("count cut.csv --interval 1h -o out")
    == cut_short("cut.csv", start.count(byte => byte == '\n') + 1)
  expect read_file_bytes("out") is none
}

test "any block that's cut inside a line is refused, with that line" (
  first: logs.Step,
  later: List<logs.Step>,
  layout: logs.Layout,
) with scenarios {
  whole = logs.csv_of(logs.lines_of([first] + later), layout)
  run_in(empty, () => {
    expect_refusal_unless_at_line_end(whole.bytes[..1 + Sim.below(whole.size)])
  })
}

test "a cut is found at every byte of every kind of line" with scenarios {
  whole = [
    "\u{feff}sensor,time,celsius,note",
    "Süd,2026-01-01T00:00:00Z,540,\"6\"\" valve, 20 °C\"",
    "",
    ",,,",
    "Süd,2026-01-01T01:00:00Z,,",
    "",
  ].join(each("\n", "\r\n"))
  run_in(empty, () => {
    for size in 1..=whole.size { expect_refusal_unless_at_line_end(whole.bytes[..size]) }
    write_file("whole.csv", whole)
    expect run_command("count whole.csv --interval 1h -o out") == CommandResult {}
  })
}
