// An empty row is a missed reading, and always lies in a gap.
import server/scenarios { CommandResult, read_file_bytes, run_command, write_file }
import /src/main { Folder, count_block, failure, printed, run_in }

// The sensor dies on 2 January and is back on 1 March, and the logger writes rows all the while.
const outage = Folder {
  files: [
    (
      "dying.csv",
      """
        sensor,time,celsius
        HP-7,2026-01-01T23:00:00Z,20
        HP-7,2026-01-02T00:00:00Z,540
        HP-7,2026-01-02T01:00:00Z,
        HP-7,2026-01-31T23:00:00Z,

        """,
    ),
    ("dead.csv", "sensor,time,celsius\nHP-7,2026-02-01T00:00:00Z,\nHP-7,2026-02-28T23:00:00Z,\n"),
    (
      "revived.csv",
      """
        sensor,time,celsius
        HP-7,2026-03-01T00:00:00Z,
        HP-7,2026-03-01T01:00:00Z,40
        HP-7,2026-03-01T02:00:00Z,545
        HP-7,2026-03-01T02:10:00Z,
        HP-7,2026-03-01T02:20:00Z,200
        ,,

        """,
    ),
    ("early.csv", "sensor,time,celsius\nHP-7,2026-01-01T21:00:00Z,\n"),
    ("wear.csv", "up_to,wear\n100,1e-6\n600,0.001\n"),
  ],
}

test "a sensor that's dead at the end of a block leaves a gap" with scenarios {
  run_in(outage, () => {
    expect count_block("dying", 1h) == CommandResult {}
    expect run_command("show dying.tch") == printed("""
      Sensor    HP-7
      Period    2026-01-01T23:00:00Z to 2026-01-31T23:00:00Z
      Readings  2
      Gaps      1
                2026-01-02T00:00:00Z to 2026-01-31T23:00:00Z (719h0m0s)

      Swing °C  Cycles

      Unpaired °C  20.00 540.00

      """)

    expect run_command("wear dying.tch --table wear.csv").stdout
      .ends_with(" 0.0005, plus any in the gaps\n")
  })
}

test "a wholly dead month is one gap, with no wear" with scenarios {
  run_in(outage, () => {
    expect count_block("dead", 1h) == CommandResult {}
    expect run_command("show dead.tch") == printed("""
      Sensor    HP-7
      Period    2026-02-01T00:00:00Z to 2026-02-28T23:00:00Z
      Readings  0
      Gaps      1
                2026-02-01T00:00:00Z to 2026-02-28T23:00:00Z (671h0m0s)

      Swing °C  Cycles

      Unpaired °C  none

      """)

    expect run_command("wear dead.tch --table wear.csv").stdout
      .ends_with(" 0, plus any in the gaps\n")
    expect count_block("early", 1h) == CommandResult {}
    expect run_command("show early.tch").stdout
      .contains("Gaps      1\n          2026-01-01T21:00:00Z to 2026-01-01T21:00:00Z (0s)\n")
  })
}

test "an outage that spans several blocks is one gap" with scenarios {
  run_in(outage, () => {
    expect run_command("count revived.csv early.csv dying.csv dead.csv --interval 1h -o q1.tch")
      == CommandResult {}
    expect run_command("wear q1.tch --table wear.csv") == printed("""
      Sensor    HP-7
      Period    2026-01-01T21:00:00Z to 2026-03-01T02:20:00Z
      Readings  5
      Gaps      3
                2026-01-01T21:00:00Z to 2026-01-01T23:00:00Z (2h0m0s)
                2026-01-02T00:00:00Z to 2026-03-01T01:00:00Z (1393h0m0s)
                2026-03-01T02:00:00Z to 2026-03-01T02:20:00Z (20m0s)

      Up to °C  Cycles  Unfinished   Wear
        100.00       0           0      0
        600.00       1           2  0.002

      Wear from cycles             0.001
      Wear from unfinished swings  0.001
      Total wear                   0.002, plus any in the gaps

      """)

    for name in ["early", "dying", "dead", "revived"] {
      expect count_block(name, 1h) == CommandResult {}
    }

    expect run_command("join revived.tch early.tch dying.tch dead.tch -o joined.tch")
      == CommandResult {}
    expect read_file_bytes("joined.tch") == read_file_bytes("q1.tch")
  })
}

test "empty rows can overlap, or be from another sensor" with scenarios {
  run_in(outage, () => {
    header = "sensor,time,celsius\n"
    write_file("late.csv", "{header}HP-7,2026-01-31T23:00:00Z,300\nHP-7,2026-02-01T00:00:00Z,310\n")
    write_file("mixed.csv", "{header}HP-7,2026-01-01T00:00:00Z,20\nHP-8,2026-01-01T01:00:00Z,\n")
    write_file("other.csv", "{header}HP-8,2026-02-01T00:00:00Z,\n")
    expect run_command("count dying.csv late.csv --interval 1h -o out") == failure(
      1,
      "dying.csv and late.csv overlap: 2026-01-01T23:00:00Z to 2026-01-31T23:00:00Z"
        + " and 2026-01-31T23:00:00Z to 2026-02-01T00:00:00Z",
    )

    expect run_command("count mixed.csv --interval 1h -o out")
      == failure(1, "mixed.csv: line 3: the sensor isn't the one on the lines above")
    expect run_command("count dying.csv other.csv --interval 1h -o out")
      == failure(1, "dying.csv and other.csv are from different sensors: HP-7 and HP-8")
    expect read_file_bytes("out") is none
  })
}
