// A wear table is a CSV file that gives the wear of one cycle, for each band of swing sizes.
import csv
import system
import ./floats { NonNegative }
import ./rainflow { Celsius }

// A summary has fewer than 1e19 swings, so their total wear is far below the largest float.
pub type Weight = NonNegative where it <= 1e280, "must be at most 1e280"

type UpTo = Celsius where it > 0, "must be more than zero"

// The swings above the previous band's limit and up to this one's, and the wear of one such cycle.
pub data Band { up_to: UpTo, wear: Weight }
Band is csv.Csv

pub type Table { pub readonly bands: List<Band> }
  claim every j in 0..@bands.size {
    every i in 0..j { @bands[i].up_to < @bands[j].up_to }
  }

pub data BadTable { message: Text }

// CSV lets a quoted cell span lines, so two stray quotes would swallow the bands between them.
fn check_quotes(text: Str) {
  var parser = csv.line_reader(',')
  parser.max_row_bytes = system.no_limit
  for line in text.lines() {
    _ = parser.add_line(line)  // Any other fault is reported when the table is decoded.
    if parser.is_mid_row() {
      fail BadTable {
        message: "line {parser.line}: a quote isn't closed on the line where it opens",
      }
    }
  }
}

// What `trim_cells` takes off a name.
const padding = ascii_set(" \t")

// If two names differ in the spaces around them, `csv.decode` only finds the repeat in a row, and
// gives that row's line.
fn check_header(text: Str) {
  var parser = csv.reader(text, ',')
  _ = parser.next() catch _ { return }  // The later checks report a malformed header.
  for column in ["up_to", "wear"] {
    if parser.row.count(name => name.trim_chars(padding) == column) > 1 {
      fail BadTable { message: "two columns have the same name, on line {parser.line}" }
    }
  }
}

pub fn Table.parse(file: [u8]) -> Table {
  text = file.utf8() else fail BadTable { message: "it isn't UTF-8 text" }
  check_header(text)
  check_quotes(text)
  bands = csv.decode<Band>(text, ',', csv.RecordOptions { trim_cells: true }) catch e {
    fail BadTable { message: "{e}" }
  }

  if bands.is_empty() { fail BadTable { message: "the table has no rows" } }
  for at in 1..bands.size {
    if bands[at].up_to <= bands[at - 1].up_to {
      fail BadTable {
        message: "up_to must rise, but {bands[at].up_to} follows {bands[at - 1].up_to}",
      }
    }
  }

  Table { bands }
}

// Whether no band's cycle wears less than one in the band before it.
pub spec fn Table.never_falls(self) -> Bool {
  every at in 1..@bands.size { @bands[at - 1].wear <= @bands[at].wear }
}

// This isn't part of `parse`, since a swing beyond the table is reported first.
pub fn Table.check_no_fall(self) {
  // A table is refused if its wear falls from one row to the next, and only then.
  claim succeeds == @never_falls()

  for at in 1..@bands.size {
    if @bands[at].wear < @bands[at - 1].wear {
      fail BadTable {
        message: "the wear falls at up_to {@bands[at].up_to}, so a growing swing would undo wear",
      }
    }
  }
}

pub spec fn Table.covers(self, size: Celsius) -> Bool {
  @bands.last() is some(top) and size <= top.up_to
}

pub spec fn Table.is_in_band(self, size: Celsius, band: Int) -> Bool {
  0 <= band < @bands.size
    and size <= @bands[band].up_to
    and (band == 0 or size > @bands[band - 1].up_to)
}

// The size that this band's swings are larger than.
pub spec fn Table.floor_of(self, band: Int) -> Celsius {
  if 0 < band <= @bands.size { @bands[band - 1].up_to } else { -1 }
}
