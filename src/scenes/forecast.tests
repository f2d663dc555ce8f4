// The wear per year and the days left that `life` gives.
import server/scenarios { CommandResult, run_command, write_file }
import /src/main { Folder, count_block, empty, new_logger, printed, quarter, run_in }

test "--last takes the rate from the latest rows, or from all if there are fewer" with scenarios {
  run_in(quarter, () => {
    command = "life winter.tch dead.tch spring.tch --table wear.csv --before 0.25 --limit 0.5"
    expect run_command("{command} --last 1") == printed("""
      Sensor    HP-7
      Period    2026-01-01T00:00:00Z to 2026-03-27T00:00:00Z
      Readings  9
      Gaps      1

                     Up to   In gaps    Added    Total
      2026-01-31T00:00:00Z        0s  0.00062  0.25062
      2026-02-20T00:00:00Z  480h0m0s        0  0.25062
      2026-03-27T00:00:00Z  240h0m0s   0.0011  0.25172

      Wear before     0.25
      Total wear      0.25172, plus any in the gaps
      Likely in gaps  0.0009381818182
      Wear per year   0.01606, since 2026-02-20T00:00:00Z
      Limit           0.5
      Days left       5621, until 2041-08-16

      """)
    expect run_command("{command} --last {each("3", "4", "9".repeat(30))}") == run_command(command)
  })
}

test "with no watched time, life makes no estimate" with scenarios {
  run_in(quarter, () => {
    expect run_command("life dead.tch --table wear.csv") == printed("""
      Sensor    HP-7
      Period    2026-02-10T00:00:00Z to 2026-02-20T00:00:00Z
      Readings  0
      Gaps      1

                     Up to   In gaps  Added  Total
      2026-02-20T00:00:00Z  240h0m0s      0      0

      Wear before     0
      Total wear      0, plus any in the gaps
      Likely in gaps  unknown
      Wear per year   unknown
      Limit           1
      Days left       unknown

      """)
  })
}

// January swings every day, and February's sensor dies after its first reading.
const dying_sensor = Folder {
  files: [
    (
      "busy.csv",
      """
        sensor,time,celsius
        HP-7,2026-01-22T23:00:00Z,20
        HP-7,2026-01-23T23:00:00Z,540
        HP-7,2026-01-24T23:00:00Z,20
        HP-7,2026-01-25T23:00:00Z,540
        HP-7,2026-01-26T23:00:00Z,20
        HP-7,2026-01-27T23:00:00Z,540
        HP-7,2026-01-28T23:00:00Z,20
        HP-7,2026-01-29T23:00:00Z,540
        HP-7,2026-01-30T23:00:00Z,20
        HP-7,2026-01-31T23:00:00Z,540

        """,
    ),
    (
      "dying.csv",
      """
        sensor,time,celsius
        HP-7,2026-02-01T00:00:00Z,540
        HP-7,2026-02-15T00:00:00Z,
        HP-7,2026-02-28T23:00:00Z,

        """,
    ),
    ("wear.csv", "up_to,wear\n10,0\n100,1e-6\n600,0.001\n"),
  ],
  counted: ["busy", "dying"],
  interval: 24h,
}

test "one watched hour in a month gives no rate, but nine watched days do" with scenarios {
  (option, per_year, days_left) = each(
    (" --last 1", "unknown", "unknown"),
    ("", "0.1816589862, since 2026-01-22T23:00:00Z", "1972, until 2031-07-24"),
  )

  run_in(dying_sensor, () => {
    expect run_command("life busy.tch dying.tch --table wear.csv{option}") == printed("""
      Sensor    HP-7
      Period    2026-01-22T23:00:00Z to 2026-02-28T23:00:00Z
      Readings  11
      Gaps      1

                     Up to   In gaps   Added   Total
      2026-01-31T23:00:00Z        0s  0.0045  0.0045
      2026-02-28T23:00:00Z  671h0m0s       0  0.0045

      Wear before     0
      Total wear      0.0045, plus any in the gaps
      Likely in gaps  0.01391474654
      Wear per year   {per_year}
      Limit           1
      Days left       {days_left}

      """)
  })
}

test "only the rows that the rate is taken from need enough watched time" with scenarios {
  run_in(new_logger, () => {
    expect run_command("life old.tch new.tch --table wear.csv --last 1") == printed("""
      Sensor    HP-7
      Period    2026-01-01T00:00:00Z to 2026-02-02T00:00:00Z
      Readings  5
      Gaps      1

                     Up to   In gaps    Added    Total
      2026-01-31T00:00:00Z  696h0m0s  0.00055  0.00055
      2026-02-02T00:00:00Z        0s  0.00095   0.0015

      Wear before     0
      Total wear      0.0015, plus any in the gaps
      Likely in gaps  0.0145
      Wear per year   0.173375, since 2026-01-31T00:00:00Z
      Limit           1
      Days left       2071, until 2031-10-05

      """)
  })
}

test "the wear that's likely in gaps can use up a pipe" with scenarios {
  run_in(quarter, () => {
    expect run_command("life winter.tch spring.tch --table wear.csv --before 0.998") == printed("""
      Sensor    HP-7
      Period    2026-01-01T00:00:00Z to 2026-03-27T00:00:00Z
      Readings  9
      Gaps      1

                     Up to   In gaps    Added    Total
      2026-01-31T00:00:00Z        0s  0.00062  0.99862
      2026-03-27T00:00:00Z  720h0m0s   0.0011  0.99972

      Wear before     0.998
      Total wear      0.99972, plus any in the gaps
      Likely in gaps  0.0009381818182
      Wear per year   0.01141454545, since 2026-01-01T00:00:00Z
      Limit           1
      Days left       none

      """)
  })
}

test "a date is given up to 36500 days ahead, even after the year 9999" with scenarios {
  run_in(empty, () => {
    write_file(
      "far.csv",
      "sensor,time,celsius\nHP-7,9999-12-30T12:00:00Z,20\nHP-7,9999-12-31T12:00:00Z,540\n",
    )

    write_file("wear.csv", "up_to,wear\n600,2\n")
    expect count_block("far", 24h) == CommandResult {}
    (limit, left) = each(
      ("1.5", "0, until 9999-12-31"),
      ("61", "60, until 10000-02-29"),
      ("36501", "36500, until 10099-12-06"),
      ("36502", "over 36500"),
    )

    expect run_command("life far.tch --table wear.csv --limit {limit}").stdout
      .ends_with("\nDays left       {left}\n")
  })
}
