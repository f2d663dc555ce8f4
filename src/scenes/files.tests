// Damaged input, and saves that fail or happen at once.
import sim
import server/scenarios {
  check_all_or_nothing, check_concurrent, read_file_bytes, run_command, write_file,
}
import /src/main { example, failure, run_in }

test "a damaged summary is refused" with scenarios {
  run_in(example, () => {
    saved = read_file_bytes("jan.tch") else panic("it was just saved")
    write_file("cut.tch", saved[..saved.size - 1])
    expect run_command("show cut.tch") == failure(1, "cut.tch: it's damaged or incomplete")
    expect run_command("show jan.csv") == failure(1, "jan.csv: it isn't a summary")
  })
}

test "whatever a readable file holds, it's either used or refused with exit code 1" (
  stray: List<u8>,
) with scenarios {
  (name, command) = each(
    ("jan.csv", "count jan.csv --interval 1h -o out"),
    ("jan.tch", "join jan.tch feb.tch -o out"),
    ("jan.tch", "show jan.tch"),
    ("jan.tch", "wear jan.tch --table wear.csv"),
    ("wear.csv", "wear jan.tch --table wear.csv"),
    ("jan.tch", "life jan.tch feb.tch --table wear.csv"),
    ("wear.csv", "life jan.tch feb.tch --table wear.csv"),
  )

  run_in(example, () => {
    write_file("wear.csv", "up_to,wear,note\n600,1,hot\n")
    good = read_file_bytes(name) else panic("it was just saved")
    at = Sim.below(good.size + 1)
    write_file(name, concat([good[..at], stray, good[at..]]))
    outcome = run_command(command)
    if outcome.stderr.is_empty() {
      expect outcome.exit_code == 0
    } else {
      expect outcome.exit_code == 1 and outcome.stderr.starts_with("cycles: {name}: ")
      expect outcome.stdout == "" and read_file_bytes("out") is none
    }
  })
}

test "no file is overwritten" with scenarios {
  run_in(example, () => {
    name = each("jan.tch", "feb.csv")
    before = read_file_bytes(name)
    expect run_command("{each("count feb.csv --interval 1h", "join feb.tch")} -o {name}")
      == failure(2, "{name}: it already exists")
    expect read_file_bytes(name) == before
  })
}

test "whatever fails, a summary is saved whole or not at all" with scenarios {
  command = each("count jan.csv --interval 1h -o out", "join jan.tch feb.tch -o out")
  run_in(example, () => check_all_or_nothing(command, reads: ["show out"]))
}

table Concurrent | arguments: Str {
  count_january  | "count jan.csv --interval 1h -o out"
  count_february | "count feb.csv --interval 1h -o out"
  join           | "join jan.tch feb.tch -o out"
  show           | "show out"
}

test "two commands at once act as if one ran after the other" with scenarios {
  run_in(
    example,
    () => check_concurrent(each(Concurrent.all).arguments, each(Concurrent.all).arguments),
  )
}
