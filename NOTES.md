# Notes

## Rules that must always hold
1. Joining consecutive summaries gives exactly the counts, unpaired points and gaps of one run over
   their rows.
2. No swing is lost or made up: each degree that the pipe moved is in a cycle or is still unpaired.
3. Overlapping periods and different sensors are never combined, even where the rows are empty.
4. Every missed reading, and every gap of a part, lies within a gap of every later summary. A
   summary's gaps are in order, and don't overlap.
5. A summary reads back as it was written, and a damaged one is refused.
6. A saved summary is never overwritten or left half written.
7. Every swing is weighted once, by its own band of the wear table.
8. Each line below the header of a block or a wear table is a row of its own, or is blank, or else
   the file is refused. A block's row is counted with its own time and temperature, unless
   `--ignore` names its reading. It's then counted as an empty row, and never makes or changes a
   swing.
9. A block that's cut anywhere but at a line's end is refused.
10. A warning never changes what `count` saves.
11. `wear` and `life` refuse the same tables for the same summary.
12. In `life`, the rows' added wear sums to the wear of the joined summaries, and is never negative.
    Giving it a later summary too never changes an earlier row.
13. All time in gaps is in exactly one row of `life`, and never counts as watched.
14. No days left are forecast if the rows that `Wear per year` is taken from are mostly gaps and
    have under 7 watched days. Only those rows need enough watched time.

## Other rules
**Blocks and wear tables**
- Both must be UTF-8, even in the columns that are ignored. A block's row may have at most 1 MiB.
- A block's columns may be in any order, and others are ignored. Spaces around a column's name or a
  cell don't count.
- A block's header is refused if it names `sensor`, `time` or `celsius` twice, or repeats any other
  name exactly. A wear table's is refused if it names `up_to` or `wear` twice, whatever spaces or
  tabs are around them, and that comes before any other fault, unless the table isn't UTF-8. Either
  refusal gives the header's line, counting any blank lines above it.
- A block whose header lacks a column is refused on its first row's line, even if that row's cells
  are empty, or on the header's line if there's no such row.
- A row is blank if its sensor, time and temperature are all empty, whatever its other columns hold.
  A blank row doesn't end a run. Any other row's sensor and time are checked, even if it's empty or
  its reading is ignored.
- Temperatures are rounded to a hundredth of a degree from all their digits as written, with ties to
  even. Swings aren't binned or filtered any further.
- A wear table's `up_to` may have at most two decimals, like an `--ignore` value. Zeros at the end
  don't count, and either may have an exponent. So `-9999.000` and `-9.999e3` both mean -9999.
- There's no default interval, since a guess could hide a gap.

**Summaries**
- A period runs from its first row to its last, empty or not. Two periods overlap if they share even
  one instant.
- Sensors' names must match exactly. A report shows a control character in a name as U+FFFD.
- Times are kept to the microsecond, and shown in UTC.
- In a join, gaps with no reading between them become one. Gaps that meet at a reading stay two.
- Rows with no reading at all make a summary that can be joined, with `Readings  0`, one gap over
  its whole period (`0s` for one row), `Unpaired °C  none` and no wear.
- Swings are paired across a gap. Whatever happened inside it isn't counted, so the gap is listed
  beside the counts and the wear.
- The period of a summary from the first version runs from reading to reading. That version refuses
  the summaries that this one writes.

**Wear and life**
- Wear is added up in floating point, and shown to ten significant digits. A table with a wear
  above 1e280 is refused, so that no total can overflow. A wear below about 1e-308 loses digits, or
  counts as 0. A row's `Added` keeps its precision however large the total is.
- `life` refuses what `join` would, then what `wear` would of that join, with the same message and
  exit code. A table whose wear falls is refused last, at the first row where it does.
- `--before` is from 0 to 1e280, and `--limit` is above 0 and at most 1e280. `--last` is any whole
  number from 1, however large.
- `Days left` takes the total plus the likely wear to ten significant digits before it's compared
  with the limit. The days come from that sum before it's taken to ten, with the 15 digits that a
  float holds, so very near the limit they can be a day short. If a limit of more than ten digits is
  only reached by those further digits, 0 days are left.
- The days are taken to ten significant digits before they're rounded down. So 36500.9 days show as
  36500, with a date. A date after the year 9999 has a year of five digits.
