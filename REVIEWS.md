# Reviews

## 2027-01-09, at 04ca5e7
**No bug found.** Seven limits that README.md or NOTES.md names can hurt a planner, and are listed
below for the owner.

### What was tried
- 3,000 random histories, with zones, ties, long decimals, empty rows and `--ignore`. What `show`
  and `life` print, and `wear`'s total, matched a new model in exact arithmetic. Each join had the
  same bytes as one run.
- Over 200 odd temperatures, times, headers, quotes, line endings, wear tables and option values.
  None caused a panic.
- The same file twice, one summary after another in a file, pipes, links, `-o` onto an input, a
  failed write and 20 saves to one name at once. Every cut and flipped bit of a summary was refused.
- A block that's renamed over or added to during `count` is counted as it was at the start. One
  that's emptied is refused.
- 3 million gaps, a million unpaired points, a table of 527,315 bands, a row of 1 MiB and the years
  0 to 9999. The slowest run was `life` on 30 years of daily summaries with 600 bands, at 8 s.

### For the owner to decide
Worst first. Each command here exits with 0, unless it says otherwise.

1. **A wear table that's cut in its last number gives the wrong wear.** Take the last two bytes off
   examples/wear.csv, so that it ends in `600,0.00`. `wear` of the two example months then gives
   5.1e-05, and not 0.001551. `life` refuses that table, since its wear falls, but takes one that
   ends in `600,1e-0`. Should `wear` warn of a last line with no ending, or of a wear that falls?
2. **A block that's overwritten during `count` can give a swing that never happened.** A month of
   readings, one a second and all 540, was overwritten in place with the same rows at 300, 0.1 s
   into the run. The summary has `Unpaired °C  540.00 300.00` and a wear of 5e-05, though neither
   version has a swing. A plain `cp` over the block was refused as busy, unless `count` was paused
   until the copy ended. Should a block that changed during the read be refused?
3. **Too long an `--interval` hides a missing month, and no report shows the interval.** Count
   examples/jan.csv with `60d`, and two readings of 300, at 00:00 and 01:00 UTC on 1 March, with
   `1h`. `life` with examples/wear.csv shows `Gaps 0` and `over 36500` days left. With `1h` for
   both, it shows a gap of 673 hours and 349 days. Should the reports show the interval?
4. **A block that's cut at a line's end looks whole.** The first two lines of examples/jan.csv give
   `Gaps 0` and no wear, where the whole file gives 0.000551. The loss only shows as a gap once a
   later block is joined. A last block that's cut back to its header leaves no trace. Should `count`
   at least warn of a block with no rows?
5. **A summary from the first version still hides a dead sensor.** The first version counted a block
   with two readings, and then empty rows from 2 to 31 January. Today's `wear` shows it with
   `Gaps 0` and no warning. The gap appears once February is joined. Should the reports mark such
   summaries, so that planners count their blocks again?
6. **`--ignore 0` leaves out a true cold stop.** The readings 540, 0 and 540 give no swing, though
   they do give a gap. README.md warns of it, as the ticket asked.
7. **Frequent ignored readings shorten the forecast.** This is the open question in NOTES.md. In a
   month of hourly readings, with `--interval 2h`, a false 0 in every tenth row changed no swing.
   But it made 72 gaps, and took `Days left` from 8409 to 6718.
