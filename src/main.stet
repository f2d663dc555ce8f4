// The command line, and all reading and writing of files.
import big
import cli
import io
import system
import ./block { Block }
import ./forecast { Forecast }
import ./joining { Part }
import ./life
import ./period { Interval }
import ./report
import ./summary { Summary }
import ./summary_file
import ./wear { Weighing }
import ./wear_table

// The only way that a file is written is as a whole new one, so none is overwritten or removed.
claim never uses files except [files.read, io.save_new]

// What's saved is the encoded result of a join that wasn't refused.
claim before io.save_new(_, contents, _) {
  last joining.join returned joined and any summary_file.encode(summary) returned encoded {
    identical(summary, joined) and encoded == contents
  }
}

// Counts a pipe's heating and cooling cycles, and keeps them in summaries that can be joined.
type Command =
  | count(blocks: Files, Count)    // summarize CSV files with the columns sensor, time and celsius
  | join(summaries: Files, Join)   // join one sensor's summaries, given in any order
  | show(summary: cli.File)        // print a summary's gaps, counts and unpaired points
  | wear(summary: cli.File, Wear)  // weight a summary's cycles with a wear table
  // print the wear of each summary in turn, and the life that's left
  | life(summaries: Files, Life)

type Files = List<cli.File> where it.size > 0

data Count {
  interval: Interval,              // readings further apart than this leave a gap, as in 30s or 5m
  ignore: List<block.FalseValue>,  // take a reading of this value as missed
  out: cli.File,                   // the summary to create
}

data Join {
  out: cli.File,  // the summary to create
}

data Wear {
  table: cli.File,  // a CSV file with the columns up_to and wear
}

data Life {
  table: cli.File,                  // a CSV file with the columns up_to and wear
  before: wear_table.Weight = 0.0,  // the wear from before these summaries
  limit: forecast.WearLimit = 1.0,  // the wear at which the pipe is used up
  last: StageCount?,                // take the wear per year from just the last N summaries
}

type StageCount = big.Integer where it.sign() > 0, "must be 1 or more"

Command is cli.Cli
Join is cli.Cli { out as "-o --out" }
Count is cli.Cli { ignore as "--ignore VALUE", out as "-o --out" }

Life is cli.Cli {
  before as "--before WEAR", limit as "--limit WEAR", last as "--last N"
}

// Input that was read, but can't be used.
data Refused { message: Text }

// Buffers the next line, and returns its size with its ending, or none if no line ending is left.
// Unlike `each_line`, this leaves an unfinished line in the buffer, where it can be seen.
fn buffer_line(edit input: io.Reader) -> Int? {
  claim if succeeds { io.Reader.fill never failed }
  claim input.position() == (old input).position()
  claim input.name == old input.name and input.end == old input.end
  claim if succeeds {
    if result is some(size) {
      0 < size <= input.buffered().size
        and input.buffered()[size - 1] == '\n'
        and input.buffered()[..size].count(byte => byte == '\n') == 1
    }
  }

  claim every contents: List<u8> {
    if succeeds
        and io.holds(input.name, contents)
        and input.end == system.no_limit
        and input.position() <= contents.size {
      input.buffered().is_prefix_of(contents[input.position()..])
        and (result is not none or input.position() + input.buffered().size == contents.size)
    }
  }

  var searched = 0
  while input.fill(searched + 1) > searched {
    invariant searched <= input.buffered().size and not input.buffered()[..searched].has('\n')

    if input.buffered()[searched..].find('\n') is some(at) { return searched + at + 1 }
    searched = input.buffered().size
  }

  none
}

fn read_block(file: cli.File, interval: Interval, ignored: List<block.FalseValue>) -> Block {
  // A bad line is never skipped, and the block is what the reader found, with these options.
  claim before block.Reader.add_line(reader, _) {
    reader.interval == interval and reader.ignored == ignored
  }

  claim if succeeds {
    block.Reader.add_line never failed
      and last block.Reader.finish returned found
      and identical(found, result)
  }

  // This file is read to its end, so a read that fails can't leave part of a block.
  claim before io.reader(path) { path == file.path() }
  claim if succeeds { buffer_line never failed and last buffer_line returned none }

  // No line is passed over.
  claim before block.Reader.add_line(reader, line) {
    last buffer_line(input) returned some(size)
      and line == input.buffered()[..size]
      and (reader.lines_read == 0) == (input.position() == 0)
  }

  // A file is only counted if it ends at a line's end, and the reader got as many lines as it has.
  claim never uses files except [files.read]
  claim every contents: List<u8> {
    if succeeds and io.holds(file.path().display(), contents) {
      (contents.is_empty() or contents[contents.size - 1] == '\n')
        and block.Reader.add_line.calls.size == contents.count(byte => byte == '\n')
    }
  }

  {
    var input = io.reader(file.path()), reader = block.Reader(interval, ignored)
    while buffer_line(edit input) is some(size) {
      invariant input.name == file.path().display() and input.end == system.no_limit
      invariant every contents: List<u8> {
        if io.holds(file.path().display(), contents) {
          input.position() <= contents.size
            and (input.position() == 0 or contents[input.position() - 1] == '\n')
            and reader.lines_read == contents[..input.position()].count(byte => byte == '\n')
        }
      }

      invariant block.Reader.add_line.calls.size == reader.lines_read
      invariant (reader.lines_read == 0) == (input.position() == 0)

      reader.add_line(input.buffered()[..size])
      input.skip(size)
    }

    reader.finish(input.buffered())
  } catch block.BadLine(bad) {
    fail Refused { message: "{file.text()}: line {bad.line}: {bad.message}" }
  }
}

fn load(file: cli.File) -> Summary {
  // The summary is what this file holds, so a damaged one can't be passed over.
  claim if succeeds {
    any io.read(path, _) returned contents {
      path == file.path() and summary_file.decode(contents) == result
    }
  }

  contents = io.read(file.path())
  summary_file.decode(contents) catch problem {
    fail Refused { message: "{file.text()}: {problem.message}" }
  }
}

fn load_parts(files: Files) -> List<Part> {
  // There's one part for each file, with the summary that it holds.
  claim if succeeds {
    result.size == files.size and every i in 0..files.size {
      any load(file) returned summary {
        identical(file, files[i]) and identical(summary, result[i].summary)
      }
    }
  }

  files.map(file => Part { name: file.text(), summary: load(file) })
}

// Whether these are the parts that were loaded from all of these files.
spec fn are_loaded_from(parts: [Part], files: Files) -> Bool {
  any load_parts(given) returned loaded { identical(given, files) and identical(loaded, parts) }
}

fn save(summary: Summary, file: cli.File) { io.save_new(file.path(), summary_file.encode(summary)) }

fn warn(message: Str) { Log.line("cycles: warning: {system.unquoted_line(message)}") }

fn count(files: Files, options: Count) {
  // No block is left out of the join.
  claim before joining.join(parts) {
    every file in files {
      any read_block(source, interval, ignored) returned found {
        identical(source, file)
          and interval == options.interval
          and ignored == options.ignore
          and if found.summary is some(summary) {
            any part in parts { identical(part.summary, summary) }
          }
      }
    }
  }

  // If it succeeds, there's a summary where it was asked for.
  claim if succeeds {
    any io.save_new(path, _, _) returned _ { path == options.out.path() }
  }

  // There's no warning until the summary is saved.
  claim before warn(_) { io.save_new returned _ }

  var parts = List<Part>(), warnings = List<Text>()
  for file in files {
    found = read_block(file, options.interval, options.ignore)
    if report.warning(found) is some(warning) { warnings.push("{file.text()}: {warning}") }
    if found.summary is some(summary) { parts.push(Part { name: file.text(), summary }) }
  }

  if parts.is_empty() { fail Refused { message: "there are no rows" } }
  save(joining.join(parts), options.out)
  for warning in warnings { warn(warning) }
}

fn join(files: Files, options: Join) {
  // No summary is left out of the join.
  claim before joining.join(parts) { are_loaded_from(parts, files) }

  // If it succeeds, there's a summary where it was asked for.
  claim if succeeds {
    any io.save_new(path, _, _) returned _ { path == options.out.path() }
  }

  save(joining.join(load_parts(files)), options.out)
}

// Weighs a summary with the table in this file, and uses that. Any refusal names the file.
fn with_weighing<T: Owned>(
  summary: Summary,
  file: cli.File,
  use: fn(Weighing) -> T fails wear.OffTable,
) -> T {
  contents = io.read(file.path())
  use(Weighing(wear_table.Table.parse(contents), summary.tally)) catch problem {
    reason = match problem {
      wear_table.BadTable(bad) => bad.message
      wear.OffTable(off) => "no row covers a swing of {off.swing} °C"
    }

    fail Refused { message: "{file.text()}: {reason}" }
  }
}

fn print_wear(file: cli.File, options: Wear) {
  summary = load(file)
  text =
    with_weighing(summary, options.table, weighing => report.wear_by_band(summary, weighing.usages))
  io.write_stdout(text)
}

fn print_life(files: Files, options: Life) {
  // The stages are those of every summary, with the gaps of their own join.
  claim before life.stages(parts, whole, _, _) {
    are_loaded_from(parts, files) and any joining.join(given) returned summary {
      identical(given, parts) and summary.period == whole
    }
  }

  // It saves nothing.
  claim never uses files except [files.read]

  parts = load_parts(files)
  var joined = joining.join(parts)

  // The counts are put in the order that they'd be saved in, so that a refusal names the same swing
  // as `wear` does.
  joined.sort_counts()
  stages = with_weighing(joined, options.table, weighing => {
    life.stages(parts, joined.period, weighing.weights, options.before)
  })

  // A number that's too large for an Int is more than all the stages.
  recent = min(options.last?.to_int() else stages.size, stages.size)
  outlook = Forecast(stages, recent, options.limit)
  io.write_stdout(report.wear_over_time(joined, stages, options.before, outlook))
}

fn run(command: Command) {
  match command {
    :count(files, options) => count(files, options)
    :join(files, options) => join(files, options)
    :show(file) => io.write_stdout(report.contents(load(file)))
    :wear(file, options) => print_wear(file, options)
    :life(files, options) => print_life(files, options)
  }
}

fn complain(exit_code: u8, message: Str) -> u8 {
  io.report(exit_code, "cycles: {system.unquoted_line(message)}")
}

fn main() -> u8 {
  command = cli.read<Command>("cycles") catch e { return cli.report(e) }
  run(command) catch e {
    return match e {
      Refused(refused) => complain(1, refused.message)
      joining.Conflict(conflict) => complain(1, report.conflict(conflict))
      io.Error(problem) => complain(2, problem.unquoted())
    }
  }

  0
}
