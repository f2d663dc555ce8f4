// Reads and writes the files that the command line names. This is a part of main, since no other
// module may use files. What a file's bytes mean is left to the others.
part of main

// Input that was read, but can't be used.
data Refused { message: Text }

// Buffers the next line, and returns its size with its ending, or none if no line ending is left.
// Unlike `each_line`, this leaves an unfinished line in the buffer, where it can be seen.
fn buffer_line(edit input: io.Reader) -> Int? {
  claim if succeeds { io.Reader.fill never failed }
  claim input.position() == (old input).position()
  claim input.name == old input.name and input.end == old input.end
  claim if succeeds {
    if result is some(size) {
      0 < size <= input.buffered().size
        and input.buffered()[size - 1] == '\n'
        and input.buffered()[..size].count(byte => byte == '\n') == 1
    }
  }

  claim every contents: List<u8> {
    if succeeds
        and io.holds(input.name, contents)
        and input.end == system.no_limit
        and input.position() <= contents.size {
      input.buffered().is_prefix_of(contents[input.position()..])
        and (result is not none or input.position() + input.buffered().size == contents.size)
    }
  }

  var searched = 0
  while input.fill(searched + 1) > searched {
    invariant searched <= input.buffered().size and not input.buffered()[..searched].has('\n')

    if input.buffered()[searched..].find('\n') is some(at) { return searched + at + 1 }
    searched = input.buffered().size
  }

  none
}

fn read_block(file: cli.File, interval: Interval, ignored: List<block.FalseValue>) -> Block {
  // A bad line is never skipped, and the block is what the reader found, with these options.
  claim before block.Reader.add_line(reader, _) {
    reader.interval == interval and reader.ignored == ignored
  }

  claim if succeeds {
    block.Reader.add_line never failed
      and last block.Reader.finish returned found
      and identical(found, result)
  }

  // This file is read to its end, so a read that fails can't leave part of a block.
  claim before io.reader(path) { path == file.path() }
  claim if succeeds { buffer_line never failed and last buffer_line returned none }

  // No line is passed over.
  claim before block.Reader.add_line(reader, line) {
    last buffer_line(input) returned some(size)
      and line == input.buffered()[..size]
      and (reader.lines_read == 0) == (input.position() == 0)
  }

  // A file is only counted if it ends at a line's end, and the reader got as many lines as it has.
  claim never uses files except [files.read]
  claim every contents: List<u8> {
    if succeeds and io.holds(file.path().display(), contents) {
      (contents.is_empty() or contents[contents.size - 1] == '\n')
        and block.Reader.add_line.calls.size == contents.count(byte => byte == '\n')
    }
  }

  {
    var input = io.reader(file.path()), reader = block.Reader(interval, ignored)
    while buffer_line(edit input) is some(size) {
      invariant input.name == file.path().display() and input.end == system.no_limit
      invariant every contents: List<u8> {
        if io.holds(file.path().display(), contents) {
          input.position() <= contents.size
            and (input.position() == 0 or contents[input.position() - 1] == '\n')
            and reader.lines_read == contents[..input.position()].count(byte => byte == '\n')
        }
      }

      invariant block.Reader.add_line.calls.size == reader.lines_read
      invariant (reader.lines_read == 0) == (input.position() == 0)

      reader.add_line(input.buffered()[..size])
      input.skip(size)
    }

    reader.finish(input.buffered())
  } catch block.BadLine(bad) {
    fail Refused { message: "{file.text()}: line {bad.line}: {bad.message}" }
  }
}

fn load(file: cli.File) -> Summary {
  // The summary is what this file holds, so a damaged one can't be passed over.
  claim if succeeds {
    any io.read(path, _) returned contents {
      path == file.path() and summary_file.decode(contents) == result
    }
  }

  contents = io.read(file.path())
  summary_file.decode(contents) catch problem {
    fail Refused { message: "{file.text()}: {problem.message}" }
  }
}

fn load_parts(files: Files) -> List<Part> {
  // There's one part for each file, with the summary that it holds.
  claim if succeeds {
    result.size == files.size and every i in 0..files.size {
      any load(file) returned summary {
        identical(file, files[i]) and identical(summary, result[i].summary)
      }
    }
  }

  files.map(file => Part { name: file.text(), summary: load(file) })
}

// Whether these are the parts that were loaded from all of these files.
spec fn are_loaded_from(parts: [Part], files: Files) -> Bool {
  any load_parts(given) returned loaded { identical(given, files) and identical(loaded, parts) }
}

fn save(summary: Summary, file: cli.File) { io.save_new(file.path(), summary_file.encode(summary)) }

// Weighs a summary with the table in this file, and uses that. Any refusal names the file.
fn with_weighing<T: Owned>(
  summary: Summary,
  file: cli.File,
  use: fn(Weighing) -> T fails wear.OffTable,
) -> T {
  contents = io.read(file.path())
  use(Weighing(wear_table.Table.parse(contents), summary.tally)) catch problem {
    reason = match problem {
      wear_table.BadTable(bad) => bad.message
      wear.OffTable(off) => "no row covers a swing of {off.swing} °C"
    }

    fail Refused { message: "{file.text()}: {reason}" }
  }
}
