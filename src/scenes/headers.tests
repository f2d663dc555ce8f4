// The headers that are refused, in a block or a wear table.
import sim
import server/scenarios { run_command, write_file }
import /src/main { count_block, empty, example, failure, run_in }

test "a block that lacks a column is refused on its first row's line, or else on its header's"
    with scenarios {
  (rows, reason) = each(
    ("HP-7,2026-01-01T00:00:00Z,293.15\n", "line 4: the header has no column named celsius"),
    ("\n,,\n", "line 5: the header has no column named celsius"),
    ("\n", "line 3: expected a header with sensor, time and celsius"),
  )

  run_in(empty, () => {
    write_file("kelvin.csv", "\n\nsensor,time,kelvin\n{rows}")
    expect count_block("kelvin", 1h) == failure(1, "kelvin.csv: {reason}")
  })
}

test "a block's repeated name is refused at once if it's exact, and otherwise after its lines"
    with scenarios {
  (last_name, rest, reason) = each(
    ("time", "HP-7,noon,20,\n", "line 1: two columns have the same name"),
    (" time", "HP-7,noon,20,\n", "line 2: expected a time with a zone"),
    (" time", "HP-7,2026", "line 2: it has no line ending"),
  )

  run_in(empty, () => {
    write_file("twice.csv", "sensor,time,celsius,{last_name}\n{rest}")
    outcome = count_block("twice", 1h)
    expect outcome.exit_code == 1 and outcome.stderr.starts_with("cycles: twice.csv: {reason}")
  })
}

test "a wear table whose header names wear twice is refused with the header's line" with scenarios {
  run_in(example, () => {
    write_file("header.csv", "up_to,wear,wear \n600,0.001,0.002\n")
    expect run_command("{each("wear", "life")} jan.tch --table header.csv")
      == failure(1, "header.csv: two columns have the same name, on line 1")
  })
}

// What may stand around a name in a header.
table Padding | before: Str | after: Str {
  bare        | ""          | ""
  leading     | " "         | ""
  trailing    | ""          | " "
  tabs        | "\t"        | " \t"
  quoted      | `" `        | `"`
}

fn Padding.around(self, name: Str) -> Text { "{@before}{name}{@after}" }

type BlankLines = Int where 0 <= it <= 2

// The start of a file whose header has each of these names, and one of them twice.
fn repeating_header(names: [Str], paddings: [Padding; 4], blank_lines: Int) -> Text {
  var cells = List<Text>()
  for at, name in names { cells.push(paddings[at].around(name)) }
  cells.insert(Sim.below(cells.size + 1), paddings[3].around(names[Sim.below(names.size)]))
  ending = sim.one_of(["\n", "\r\n"])
  "{sim.one_of(["", "\u{feff}"])}{ending.repeat(blank_lines)}{cells.join(",")}{ending}"
}

test "a name that's given twice is refused with the header's line, in a table or a block" (
  paddings: [Padding; 4],
  blank_lines: BlankLines,
) with scenarios {
  line = blank_lines + 1
  run_in(example, () => {
    // A table's header is checked first, whatever is below it.
    bands = sim.one_of(["", "600,600,600\n", "\n,,\n600,600,600", "x,x,x\n", "600\n", "\"\n"])
    write_file("table.csv", repeating_header(["up_to", "wear"], paddings, blank_lines) + bands)
    expect run_command("wear jan.tch --table table.csv")
      == failure(1, "table.csv: two columns have the same name, on line {line}")

    header = repeating_header(["sensor", "time", "celsius"], paddings, blank_lines)
    write_file("block.csv", header + sim.one_of(["", "\n,,,\n"]))
    expect run_command("count block.csv --interval 1h -o out")
      == failure(1, "block.csv: line {line}: two columns have the same name")
  })
}
