// What `wear` prints.
import server/scenarios { CommandResult, run_command, write_file }
import /src/main {
  count_lines, expect_same_verdict, empty, example, off_table, printed, run_in, wear_falls,
}
import /src/models/logs
import /src/models/wear_tables

test "wear weights each band, and shows the gaps" with scenarios {
  run_in(example, () => {
    write_file("wear.csv", "up_to,wear\n10,0\n100,1e-6\n400,0.0001\n600,0.001\n")
    expect run_command("join jan.tch feb.tch -o year.tch") == CommandResult {}
    expect run_command("wear year.tch --table wear.csv") == printed("""
      Sensor    HP-7
      Period    2026-01-31T19:00:00Z to 2026-02-01T04:00:00Z
      Readings  8
      Gaps      1
                2026-02-01T00:00:00Z to 2026-02-01T03:00:00Z (3h0m0s)

      Up to °C  Cycles  Unfinished    Wear
         10.00       0           0       0
        100.00       1           0   1e-06
        400.00       0           1   5e-05
        600.00       1           1  0.0015

      Wear from cycles             0.001001
      Wear from unfinished swings  0.00055
      Total wear                   0.001551, plus any in the gaps

      """)

    expect run_command("wear jan.tch --table wear.csv").stdout.ends_with(" 0.000551\n")
  })
}

test "wear shows each band's wear, the totals and the gaps, or refuses the table as life does" (
  first: logs.Step,
  later: List<logs.Step>,
  plan: wear_tables.Plan,
) with scenarios {
  lines = logs.lines_of([first] + later)
  drawn = wear_tables.table_for(lines, plan)
  weights = each(drawn, drawn.rising())
  run_in(empty, () => {
    expect count_lines("run", lines) == CommandResult {}
    write_file("wear.csv", weights.csv())
    outcome = run_command("wear run.tch --table wear.csv")
    refusals = weights.uncovered(lines).map(swing => off_table("wear.csv", swing))
    if not refusals.is_empty() {
      expect refusals.has(outcome)
    } else if weights.first_fall() is some(up_to) {
      expect outcome == wear_falls("wear.csv", up_to)
    } else {
      expect outcome == printed(weights.report_on(lines))
    }

    expect_same_verdict("run.tch --table wear.csv")
  })
}

test "wear is shown to ten significant digits" with scenarios {
  run_in(example, () => {
    write_file("wear.csv", "up_to,wear\n600,0.33333333333333\n")
    expect run_command("wear jan.tch --table wear.csv").stdout.ends_with("""
        600.00       1           2  0.6666666667

      Wear from cycles             0.3333333333
      Wear from unfinished swings  0.3333333333
      Total wear                   0.6666666667

      """)
  })
}

test "a wear of -0 is shown as 0" with scenarios {
  run_in(example, () => {
    write_file("wear.csv", "up_to,wear\n600,-0\n")
    expect run_command("wear jan.tch --table wear.csv").stdout
      .contains("  600.00       1           2     0\n")
  })
}

type FloatExponent = Int where -324 <= it <= 308

test "whatever number a table has, each wear that's shown is finite and has no sign" (
  digit: logs.Digit,
  exponent: FloatExponent,
) with scenarios {
  sign = each("", "-")
  weight = "{sign}{digit}e{exponent}"
  run_in(example, () => {
    write_file("wear.csv", "up_to,wear\n10,{weight}\n600,{weight}\n")
    outcome = run_command("wear jan.tch --table wear.csv")
    if sign == "" and exponent < 280 { expect outcome.exit_code == 0 }
    if outcome.exit_code != 0 { return }

    // Each line of the bands and the totals ends with a wear.
    (_, some(figures)) = outcome.stdout.cut_text("Wear\n") else panic("the bands have a heading")
    for line in figures.lines().filter(line => not line.is_empty()) {
      expect line.words().last() is some(shown)
        and shown.to_float() is some(amount)
        and amount.is_finite()
        and not shown.starts_with("-")
    }
  })
}
