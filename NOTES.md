# Notes

## Open questions
SPEC.md leaves these open. Each has the answer that the program gives today.

- **Are swings paired across a gap?** Yes. The pipe really was at the temperatures on both sides,
  so a long cycle isn't lost to an outage. Whatever happened inside the gap is not counted, so the
  gap is listed beside the counts and the wear.
- **What is a gap?** Two readings in a row that are further apart than the interval that the
  planner gives. There's no default interval, since a guess could hide a gap.
- **What does a row with an empty temperature mean?** The same as no row. A period runs from its
  first reading to its last, so empty rows at either end of a block only shorten it. They show as a
  gap once the neighboring period is joined.
- **What is a temperature block?** A CSV file of one sensor's readings, in order of time.
- **What is a wear table?** A CSV file of bands of swing sizes, with the wear of one cycle in each.
  There's no interpolation between bands.
- **Do unfinished swings wear the pipe?** Yes, each as half a cycle, as in ASTM E1049. That's only
  done when weighing, so that a summary can still be joined.

## Rules that must always hold
1. Joining consecutive summaries gives exactly the counts of one run over all their readings.
2. No swing is lost or made up: each degree that the pipe moved is in a cycle or is still unpaired.
3. Overlapping periods are never combined, and neither are different sensors.
4. A gap in the readings stays visible in every later summary.
5. A summary reads back as it was written, and a damaged one is refused.
6. A saved summary is never overwritten or left half written.
7. Every swing is weighted once, by its own band of the wear table.

## Other rules
- Temperatures are rounded to a hundredth of a degree, with ties to even. Swings aren't binned or
  filtered any further, so give noise a band with no wear.
- A temperature below -273.15 or above 5000 °C is refused, since it's a logger's error code.
- Sensors' names must match exactly, apart from spaces around a CSV cell.
- Two periods overlap if they share even one instant. A period includes its gaps, so a late month
  can't be joined into a year that already spans it. Join the months again instead.
- Summaries with different intervals can be joined. The earlier one's interval decides whether
  there's a gap between them.
- A block with a header and no readings adds nothing, but `count` needs at least one reading.
- Times are kept to the microsecond, and shown in UTC.
- Wear is added up in floating point, and shown to ten significant digits.
