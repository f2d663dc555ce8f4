// A quoted cell must close on the line where it opens, in a block or a wear table.
import server/scenarios { CommandResult, read_file_bytes, run_command, write_file }
import /src/main { example, failure, january, run_in }

fn open_quote(name: Str, line: Int) -> CommandResult {
  failure(1, "{name}: line {line}: a quote isn't closed on the line where it opens")
}

test "a block with ditto marks is refused, even beside a good one" with scenarios {
  run_in(example, () => {
    write_file(
      "ditto.csv",
      """
        sensor,time,celsius,note
        HP-7,2026-01-01T00:00:00Z,540,trip
        HP-7,2026-01-01T00:10:00Z,500,"
        HP-7,2026-01-01T00:20:00Z,200,"
        HP-7,2026-01-01T00:30:00Z,540,

        """,
    )

    blocks = each("ditto.csv", "feb.csv ditto.csv")
    expect run_command("count {blocks} --interval 1h -o out") == open_quote("ditto.csv", 3)
    expect read_file_bytes("out") is none
  })
}

test "a block's header can't have a name of two lines" with scenarios {
  run_in(example, () => {
    write_file("head.csv", "sensor,time,celsius,\"shift\nnote\"\nHP-7,2026-01-01T00:00:00Z,540,\n")
    expect run_command("count head.csv --interval 1h -o out") == open_quote("head.csv", 1)
  })
}

test "a wear table with ditto marks is refused" with scenarios {
  run_in(example, () => {
    write_file(
      "ditto.csv",
      "up_to,wear,note\n10,0,from the maker\n100,1e-6,\"\n300,0.0001,\"\n600,0.001,cold start\n",
    )

    expect run_command("wear jan.tch --table ditto.csv") == open_quote("ditto.csv", 3)
  })
}

table Note     | cell: Str          | is_left_open: Bool {
  empty        | ""                 | false
  plain        | "trip"             | false
  empty_quoted | `""`               | false
  with_comma   | `"steady, full"`   | false
  with_inches  | `"6"" valve, 8"""` | false
  ditto        | `"`                | true
  unclosed     | `"valve 6""`       | true
  two_lines    | "\"open,\nshut\""  | true
}

test "a file's notes change nothing, unless one is left open, which is refused with its line" (
  notes: [Note; 4],
  is_note_first: Bool,
  has_blank_lines: Bool,
  has_carriage_returns: Bool,
) with scenarios {
  (command, rows) = each(
    ("count in.csv --interval 1h -o out", january.lines().first_items(4).map(row => "{row}")),
    ("wear jan.tch --table in.csv", ["up_to,wear", "100,1e-6", "300,0.0001", "600,0.001"]),
  )

  ending = if has_carriage_returns { "\r\n" } else { "\n" }
  var noted = "", first_open: Int? = none
  for at, note in notes {
    if has_blank_lines { noted.add(ending) }
    if note.is_left_open and first_open is none { first_open = noted.count("\n") + 1 }
    noted.add(if is_note_first { "{note.cell},{rows[at]}" } else { "{rows[at]},{note.cell}" })
    noted.add(ending)
  }

  run_in(example, () => {
    write_file("in.csv", noted)
    outcome = run_command(command)
    if first_open is some(line) {
      expect outcome == open_quote("in.csv", line) and read_file_bytes("out") is none
    } else {
      write_file("in.csv", "{rows.join("\n")}\n")
      expect outcome.exit_code == 0
      expect outcome == run_command(command.replace("-o out", "-o plain"))
      expect read_file_bytes("out") == read_file_bytes("plain")
    }
  })
}
