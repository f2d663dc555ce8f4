// Summaries that earlier versions saved.
import server/scenarios { CommandResult, read_file_bytes, run_command, write_file }
import /src/main { Folder, count_block, example, life_rows, printed, run_in }
import /src/summary_file { from_hex }

// The first version wrote these. Each has a late reading's gap at both of its edges.
const first_a = from_hex(
  "895443480d0a83997dcdb5cdde82a7667ae2e903d007f0d23075604448502d37859e22a54bc0903b9ff8"
    + "bba202610ab8151e008847f34947061e004020464847061e00d06ea04b47061e008847f34947061b00a4"
    + "93d61e00402046484706031e00d06ea04b47065e90998a"
)

const first_b = from_hex(
  "895443480d0a83997dcdb5cdde82a7667ae2e902409cd007604448502d37859e22a54bc0903b9ff8bba1"
    + "02610ab8151e000451d14f47061e00bc29244e47061b00a493d61e00bc29244e4706021e000451d14f47"
    + "06b15bfa1d"
)

const first_version = Folder { files: [("a.tch", first_a), ("b.tch", first_b)] }

test "summaries from the first version join and show as they did" with scenarios {
  run_in(first_version, () => {
    expect run_command("join b.tch a.tch -o both.tch") == CommandResult {}
    expect run_command("show both.tch") == printed("""
      Sensor    HP-7
      Period    2026-01-01T00:00:00Z to 2026-01-01T09:00:00Z
      Readings  5
      Gaps      4
                2026-01-01T00:00:00Z to 2026-01-01T02:00:00Z (2h0m0s)
                2026-01-01T02:00:00Z to 2026-01-01T04:00:00Z (2h0m0s)
                2026-01-01T04:00:00Z to 2026-01-01T07:00:00Z (3h0m0s)
                2026-01-01T07:00:00Z to 2026-01-01T09:00:00Z (2h0m0s)

      Swing °C  Cycles
        100.00       1

      Unpaired °C  20.00 540.00 20.00

      """)
  })
}

test "a summary from the first version has a reading at each edge" with scenarios {
  run_in(first_version, () => {
    write_file("dead.csv", "sensor,time,celsius\nHP-7,2026-01-01T05:00:00Z,\n")
    expect count_block("dead", 1h) == CommandResult {}
    expect run_command("join a.tch dead.tch b.tch -o with.tch") == CommandResult {}
    expect run_command("join a.tch b.tch -o without.tch") == CommandResult {}
    expect read_file_bytes("with.tch") == read_file_bytes("without.tch")
  })
}

test "life takes summaries from both versions" with scenarios {
  run_in(first_version, () => {
    write_file("dead.csv", "sensor,time,celsius\nHP-7,2026-01-01T05:00:00Z,\n")
    write_file("wear.csv", "up_to,wear\n600,1\n")
    expect count_block("dead", 1h) == CommandResult {}
    expect life_rows("b.tch dead.tch a.tch --table wear.csv") == [
      ["2026-01-01T04:00:00Z", "4h0m0s", "1", "1"],
      ["2026-01-01T05:00:00Z", "1h0m0s", "0", "1"],
      ["2026-01-01T09:00:00Z", "4h0m0s", "1", "2"],
    ]
  })
}

// This was counted when a quoted cell could span lines.
const two_line_sensor = "895443480d0a83997dcdb5cdde82a7667ae2e901d007605048502d370a47617073202020"
  + "20202030879e22a54be54fc0903b9f1fa1f8bb601b00a493d6001e0040204648470601001e0040204648470610a19fc9"

test "a saved sensor's name of two lines still reads, and can't add a line to a report"
    with scenarios {
  run_in(example, () => {
    write_file("sly.tch", from_hex(two_line_sensor))
    expect run_command("show sly.tch").stdout
      .starts_with("Sensor    HP-7\u{fffd}Gaps      0\nPeriod ")
  })
}
