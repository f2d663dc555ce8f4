// The wear tables that are taken, and those that `wear` and `life` both refuse.
import server/scenarios { CommandResult, run_command, write_file }
import /src/main {
  count_days, example, expect_same_verdict, failure, life_rows, new_logger, off_table, printed,
  quarter, run_in, wear_falls,
}

test "a wear table from a spreadsheet means the same as a plain one" with scenarios {
  run_in(example, () => {
    write_file("plain.csv", "up_to,wear\n100,1e-6\n600,0.001\n")
    write_file(
      "sheet.csv",
      "\u{feff}wear,note, up_to \r\n 1E-06 ,\"small, warm\",100.00\r\n,,\r\n\"0.001\",, 600",
    )

    plain = run_command("wear jan.tch --table plain.csv").stdout
    expect plain.ends_with(" 0.001001\n")
    expect run_command("wear jan.tch --table sheet.csv") == printed(plain)
  })
}

test "a wear table that isn't UTF-8 is refused, as such a block is" with scenarios {
  run_in(example, () => {
    // This is how a spreadsheet on Windows saves a degree sign.
    write_file("wear.csv", concat(["up_to,wear,note\n600,1,up to 600 ", [0xb0], "C\n"]))
    expect run_command("wear jan.tch --table wear.csv")
      == failure(1, "wear.csv: it isn't UTF-8 text")
  })
}

test "a wear that's too large to add up is refused" with scenarios {
  run_in(example, () => {
    write_file("wear.csv", "up_to,wear\n600,1e308\n")
    expect run_command("wear jan.tch --table wear.csv")
      == failure(1, "wear.csv: wear: must be at most 1e280, on line 2")
  })
}

test "wear refuses a table that's too short or out of order" with scenarios {
  run_in(example, () => {
    write_file("short.csv", "up_to,wear\n500,1\n")
    write_file("unordered.csv", "up_to,wear\n600,2\n50,1\n")
    expect run_command("wear jan.tch --table short.csv") == off_table("short.csv", "520.00")
    expect run_command("wear jan.tch --table unordered.csv")
      == failure(1, "unordered.csv: up_to must rise, but 50.00 follows 600.00")
  })
}

test "life refuses the tables that wear does, in the same way" with scenarios {
  run_in(quarter, () => {
    write_file("bad.csv", "up_to,wear\n{each("", "600,-1", "600,1\n50,2", "600,\"1", "522,1")}")
    name = each("bad.csv", "lost.csv")
    expect run_command("join winter.tch spring.tch -o both.tch") == CommandResult {}
    outcome = run_command("life winter.tch spring.tch --table {name}")
    expect outcome.exit_code != 0 and outcome == run_command("wear both.tch --table {name}")
  })
}

test "of several swings that are off the table, life names the one that wear does" with scenarios {
  run_in(quarter, () => {
    count_days("a", 0, [0, 900, 100, 900])
    count_days("b", 4, [200, 900])
    expect run_command("join a.tch b.tch -o both.tch") == CommandResult {}
    refusal = off_table("wear.csv", "700.00")
    expect run_command("wear both.tch --table wear.csv") == refusal
    expect run_command("life a.tch b.tch --table wear.csv") == refusal
  })
}

test "wear and life refuse a table whose wear falls, after their other checks" with scenarios {
  run_in(quarter, () => {
    write_file("slip.csv", "up_to,wear\n50,0\n150,0.00002\n300,0.0002\n600,0.0001\n")
    expect run_command("life {each("winter.tch spring.tch", "dead.tch")} --table slip.csv")
      == wear_falls("slip.csv", "600.00")
    expect run_command("wear winter.tch --table slip.csv") == wear_falls("slip.csv", "600.00")

    write_file("short.csv", "up_to,wear\n50,2\n500,1\n")
    expect run_command("{each("wear", "life")} winter.tch --table short.csv")
      == off_table("short.csv", "520.00")

    write_file("level.csv", "up_to,wear\n10,0\n50,-0\n300,0.5\n600,0.5\n")
    expect life_rows("winter.tch --table level.csv") == [["2026-01-31T00:00:00Z", "0s", "1", "1"]]
    expect run_command("wear winter.tch --table level.csv").stdout.ends_with(" 1\n")
  })
}

test "a swing that only the join has is named before a fall" with scenarios {
  run_in(new_logger, () => {
    write_file("short.csv", "up_to,wear\n100,0.002\n510,0.001\n")
    expect run_command("life old.tch new.tch --table short.csv") == off_table("short.csv", "525.02")
  })
}

test "wear refuses a table that was cut in its last wear" with scenarios {
  run_in(example, () => {
    write_file("cut.csv", "up_to,wear\n10,0\n100,1e-6\n600,0.00")
    expect run_command("wear jan.tch --table cut.csv") == wear_falls("cut.csv", "600.00")

    write_file("whole.csv", "up_to,wear\n10,0\n100,1e-6\n600,0.001")
    expect run_command("wear jan.tch --table whole.csv").stdout.ends_with(" 0.001001\n")
  })
}

test "wherever a table is cut, wear and life both take it or both refuse it" with scenarios {
  whole = "up_to,wear\r\n10,0\r\n100,1e-6\r\n530,\"0.001\"\r\n600,0.0025\r\n"
  run_in(example, () => {
    for size in 0..=whole.size {
      write_file("cut.csv", whole.bytes[..size])
      expect_same_verdict("jan.tch --table cut.csv")
    }
  })
}
