// The command line, and the steps of each command.
part files

import big
import cli
import io
import system
import ./block { Block }
import ./forecast { Forecast }
import ./joining { Part }
import ./life
import ./period { Interval }
import ./report
import ./summary { Summary }
import ./summary_file
import ./wear { Weighing }
import ./wear_table

// The only way that a file is written is as a whole new one, so none is overwritten or removed.
claim never uses files except [files.read, io.save_new]

// What's saved is the encoded result of a join that wasn't refused.
claim before io.save_new(_, contents, _) {
  last joining.join returned joined and any summary_file.encode(summary) returned encoded {
    identical(summary, joined) and encoded == contents
  }
}

// Counts a pipe's heating and cooling cycles, and keeps them in summaries that can be joined.
type Command =
  | count(blocks: Files, Count)    // summarize CSV files with the columns sensor, time and celsius
  | join(summaries: Files, Join)   // join one sensor's summaries, given in any order
  | show(summary: cli.File)        // print a summary's gaps, counts and unpaired points
  | wear(summary: cli.File, Wear)  // weight a summary's cycles with a wear table
  // print the wear of each summary in turn, and the life that's left
  | life(summaries: Files, Life)

type Files = List<cli.File> where it.size > 0

data Count {
  interval: Interval,              // readings further apart than this leave a gap, as in 30s or 5m
  ignore: List<block.FalseValue>,  // take a reading of this value as missed
  out: cli.File,                   // the summary to create
}

data Join {
  out: cli.File,  // the summary to create
}

data Wear {
  table: cli.File,  // a CSV file with the columns up_to and wear
}

data Life {
  table: cli.File,                  // a CSV file with the columns up_to and wear
  before: wear_table.Weight = 0.0,  // the wear from before these summaries
  limit: forecast.WearLimit = 1.0,  // the wear at which the pipe is used up
  last: StageCount?,                // take the wear per year from just the last N summaries
}

type StageCount = big.Integer where it.sign() > 0, "must be 1 or more"

Command is cli.Cli
Join is cli.Cli { out as "-o --out" }
Count is cli.Cli { ignore as "--ignore VALUE", out as "-o --out" }

Life is cli.Cli {
  before as "--before WEAR", limit as "--limit WEAR", last as "--last N"
}

fn warn(message: Str) { Log.line("cycles: warning: {system.unquoted_line(message)}") }

fn count(files: Files, options: Count) {
  // No block is left out of the join.
  claim before joining.join(parts) {
    every file in files {
      any read_block(source, interval, ignored) returned found {
        identical(source, file)
          and interval == options.interval
          and ignored == options.ignore
          and if found.summary is some(summary) {
            any part in parts { identical(part.summary, summary) }
          }
      }
    }
  }

  // If it succeeds, there's a summary where it was asked for.
  claim if succeeds {
    any io.save_new(path, _, _) returned _ { path == options.out.path() }
  }

  // There's no warning until the summary is saved.
  claim before warn(_) { io.save_new returned _ }

  var parts = List<Part>(), warnings = List<Text>()
  for file in files {
    found = read_block(file, options.interval, options.ignore)
    if report.warning(found) is some(warning) { warnings.push("{file.text()}: {warning}") }
    if found.summary is some(summary) { parts.push(Part { name: file.text(), summary }) }
  }

  if parts.is_empty() { fail Refused { message: "there are no rows" } }
  save(joining.join(parts), options.out)
  for warning in warnings { warn(warning) }
}

fn join(files: Files, options: Join) {
  // No summary is left out of the join.
  claim before joining.join(parts) { are_loaded_from(parts, files) }

  // If it succeeds, there's a summary where it was asked for.
  claim if succeeds {
    any io.save_new(path, _, _) returned _ { path == options.out.path() }
  }

  save(joining.join(load_parts(files)), options.out)
}

fn print_wear(file: cli.File, options: Wear) {
  summary = load(file)
  text =
    with_weighing(summary, options.table, weighing => report.wear_by_band(summary, weighing.usages))
  io.write_stdout(text)
}

fn print_life(files: Files, options: Life) {
  // The stages are those of every summary, with the gaps of their own join.
  claim before life.stages(parts, whole, _, _) {
    are_loaded_from(parts, files) and any joining.join(given) returned summary {
      identical(given, parts) and summary.period == whole
    }
  }

  // It saves nothing.
  claim never uses files except [files.read]

  parts = load_parts(files)
  var joined = joining.join(parts)

  // The counts are put in the order that they'd be saved in, so that a refusal names the same swing
  // as `wear` does.
  joined.sort_counts()
  stages = with_weighing(joined, options.table, weighing => {
    life.stages(parts, joined.period, weighing.weights, options.before)
  })

  // A number that's too large for an Int is more than all the stages.
  recent = min(options.last?.to_int() else stages.size, stages.size)
  outlook = Forecast(stages, recent, options.limit)
  io.write_stdout(report.wear_over_time(joined, stages, options.before, outlook))
}

fn run(command: Command) {
  match command {
    :count(files, options) => count(files, options)
    :join(files, options) => join(files, options)
    :show(file) => io.write_stdout(report.contents(load(file)))
    :wear(file, options) => print_wear(file, options)
    :life(files, options) => print_life(files, options)
  }
}

fn complain(exit_code: u8, message: Str) -> u8 {
  io.report(exit_code, "cycles: {system.unquoted_line(message)}")
}

fn main() -> u8 {
  command = cli.read<Command>("cycles") catch e { return cli.report(e) }
  run(command) catch e {
    return match e {
      Refused(refused) => complain(1, refused.message)
      joining.Conflict(conflict) => complain(1, report.conflict(conflict))
      io.Error(problem) => complain(2, problem.unquoted())
    }
  }

  0
}
