// The rows of `life`, and the summaries and options that it takes.
import sim
import server/scenarios { CommandResult, run_command, write_file }
import /src/main {
  count_days, count_lines, empty, life_rows, printed, quarter, run_in, shuffled_names, warned,
}
import /src/models/lives
import /src/models/logs
import /src/models/wear_tables
import /src/wear_table

test "life has a row for each summary, in order of time" with scenarios {
  run_in(quarter, () => {
    expect run_command("life spring.tch winter.tch dead.tch --table wear.csv --before 0.25")
      == printed("""
        Sensor    HP-7
        Period    2026-01-01T00:00:00Z to 2026-03-27T00:00:00Z
        Readings  9
        Gaps      1

                       Up to   In gaps    Added    Total
        2026-01-31T00:00:00Z        0s  0.00062  0.25062
        2026-02-20T00:00:00Z  480h0m0s        0  0.25062
        2026-03-27T00:00:00Z  240h0m0s   0.0011  0.25172

        Wear before     0.25
        Total wear      0.25172, plus any in the gaps
        Likely in gaps  0.0009381818182
        Wear per year   0.01141454545, since 2026-01-01T00:00:00Z
        Limit           1
        Days left       23897, until 2091-08-30

        """)
  })
}

test "a growing swing is charged as it grows, however large the total is" with scenarios {
  run_in(empty, () => {
    count_days("a", 0, [0, 500, 490])
    count_days("b", 3, [450])
    count_days("c", 4, [500])
    count_days("d", 5, [550])
    write_file("wear.csv", "up_to,wear\n10,1e-20\n50,3e-20\n500,1e6\n600,1000000.001\n")
    rows = life_rows("a.tch b.tch c.tch d.tch --table wear.csv --before {each("0", "1e280")}")
    expect rows.map(cells => cells[2]) == ["500000", "1e-20", "1.5e-20", "0.0005"]
  })
}

// Counts each block with an interval of its own, and returns the blocks with those intervals.
fn count_blocks(steps: [logs.Step], tick: Duration = 1m) -> List<List<logs.Line>> {
  var blocks = logs.blocks_of(steps, tick)
  for at, edit lines in blocks {
    interval = tick * sim.one_of([1, 2, 3])
    for edit line in lines { line.interval = interval }
    expect count_lines("block{at}", lines) == warned(logs.warnings_of("block{at}.csv", lines))
  }

  blocks
}

test "life prints what the planners' rules give, or refuses as wear does" (
  first: logs.Step,
  later: List<logs.Step>,
  table_plan: wear_tables.Plan,
  plan: lives.Plan,
) with scenarios {
  // With ticks of a day, the watched time falls on both sides of 7 days.
  tick = each(1m, 24h)
  run_in(empty, () => {
    blocks = count_blocks([first] + later, tick)
    lines = blocks.flat_map(block_lines => block_lines)
    case = lives.Case { blocks, weights: wear_tables.table_for(lines, table_plan).rising(), plan }
    write_file("wear.csv", case.weights.csv())
    names = shuffled_names(blocks.size)
    outcome = run_command("life {names} --table wear.csv {case.options()}")
    if case.weights.uncovered(lines).is_empty() {
      expect case.reports().map(text => printed(text)).has(outcome)
    } else {
      expect run_command("join {names} -o all.tch") == CommandResult {}
      expect outcome.exit_code == 1 and outcome == run_command("wear all.tch --table wear.csv")
    }
  })
}

test "whatever the wears, no row is negative or changed by a later one, and they add up" (
  first: logs.Step,
  later: List<logs.Step>,
  wears: [wear_table.Weight; 4],
) with scenarios {
  [a, b, c, d] = wears.sorted() else panic("there are four")
  run_in(empty, () => {
    count = count_blocks([first] + later).size
    write_file("wear.csv", "up_to,wear\n1,{a}\n3,{b}\n1000,{c}\n6000,{d}\n")
    rows = life_rows("{shuffled_names(count)} --table wear.csv")
    fewer = 1 + Sim.below(count)
    expect life_rows("{shuffled_names(fewer)} --table wear.csv") == rows[..fewer]
    expect rows.all(cells => not cells[2].starts_with("-"))

    total = rows[count - 1][3]
    expect run_command("join {shuffled_names(count)} -o all.tch") == CommandResult {}
    expect run_command("wear all.tch --table wear.csv").stdout
      .trim_end()
      .trim_suffix(", plus any in the gaps")
      .ends_with(" {total}")

    // Each side is off by up to half a unit in its tenth digit, and a wear below 1e-308 by more.
    expected = total.to_float() else panic("it's finite")
    sum = rows.sum(cells => cells[2].to_float() else panic("it's finite"))
    expect sum.is_near(expected, expected * 1e-9 + 1e-308)
  })
}

test "life refuses the summaries that join does, in the same way" with scenarios {
  run_in(quarter, () => {
    count_days("other", 0, [20])
    names = each(
      "spring.tch winter.tch spring.tch",
      "winter.tch other.tch",
      "winter.tch dead.csv",
      "lost winter.tch",
    )
    outcome = run_command("life {names} --table {each("wear.csv", "lost.csv")}")
    expect outcome.exit_code != 0 and outcome == run_command("join {names} -o out")
  })
}

test "an option of life that's out of range exits with 2" with scenarios {
  run_in(quarter, () => {
    for option in [
      "--before -0.1", "--before 1.1e280", "--before nan", "--before some", "--limit 0",
      "--limit -1", "--limit 1.1e280", "--limit inf", "--last 0", "--last -1", "--last 1.5",
    ] {
      outcome = run_command("life winter.tch --table wear.csv {option}")
      expect outcome.exit_code == 2 and outcome.stdout == ""
    }

    for option in ["--before 0", "--before 1e280", "--limit 1e-300", "--limit 1e280"] {
      expect run_command("life winter.tch --table wear.csv {option}").exit_code == 0
    }

    expect run_command("life winter.tch").exit_code == 2
    expect run_command("life --table wear.csv").exit_code == 2
  })
}
