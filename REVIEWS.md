# Reviews

## 2027-01-09, at 04ca5e7
**No bug found.** Seven limits that README.md or NOTES.md names can hurt a planner, and are listed
below for the owner.

### What was tried
- 3,000 random histories, with zones, ties, long decimals, empty rows and `--ignore`. What `show`
  and `life` print, and `wear`'s total, matched a new model in exact arithmetic. Each join had the
  same bytes as one run.
- Over 200 odd temperatures, times, headers, quotes, line endings, wear tables and option values.
  None caused a panic.
- The same file twice, one summary after another in a file, pipes, links, `-o` onto an input, a
  failed write and 20 saves to one name at once. Every cut and flipped bit of a summary was refused.
- A block that's renamed over or added to during `count` is counted as it was at the start. One
  that's emptied is refused.
- 3 million gaps, a million unpaired points, a table of 527,315 bands, a row of 1 MiB and the years
  0 to 9999. The slowest run was `life` on 30 years of daily summaries with 600 bands, at 8 s.

### For the owner to decide
Worst first. Each command here exits with 0, unless it says otherwise.

1. **A wear table that's cut in its last number gives the wrong wear.** Take the last two bytes off
   examples/wear.csv, so that it ends in `600,0.00`. `wear` of the two example months then gives
   5.1e-05, and not 0.001551. `life` refuses that table, since its wear falls, but takes one that
   ends in `600,1e-0`. Should `wear` warn of a last line with no ending, or of a wear that falls?
2. **A block that's overwritten during `count` can give a swing that never happened.** A month of
   readings, one a second and all 540, was overwritten in place with the same rows at 300, 0.1 s
   into the run. The summary has `Unpaired °C  540.00 300.00` and a wear of 5e-05, though neither
   version has a swing. A plain `cp` over the block was refused as busy, unless `count` was paused
   until the copy ended. Should a block that changed during the read be refused?
3. **Too long an `--interval` hides a missing month, and no report shows the interval.** Count
   examples/jan.csv with `60d`, and two readings of 300, at 00:00 and 01:00 UTC on 1 March, with
   `1h`. `life` with examples/wear.csv shows `Gaps 0` and `over 36500` days left. With `1h` for
   both, it shows a gap of 673 hours and 349 days. Should the reports show the interval?
4. **A block that's cut at a line's end looks whole.** The first two lines of examples/jan.csv give
   `Gaps 0` and no wear, where the whole file gives 0.000551. The loss only shows as a gap once a
   later block is joined. A last block that's cut back to its header leaves no trace. Should `count`
   at least warn of a block with no rows?
5. **A summary from the first version still hides a dead sensor.** The first version counted a block
   with two readings, and then empty rows from 2 to 31 January. Today's `wear` shows it with
   `Gaps 0` and no warning. The gap appears once February is joined. Should the reports mark such
   summaries, so that planners count their blocks again?
6. **`--ignore 0` leaves out a true cold stop.** The readings 540, 0 and 540 give no swing, though
   they do give a gap. README.md warns of it, as the ticket asked.
7. **Frequent ignored readings shorten the forecast.** This is the open question in NOTES.md. In a
   month of hourly readings, with `--interval 2h`, a false 0 in every tenth row changed no swing.
   But it made 72 gaps, and took `Days left` from 8409 to 6718.

## 2027-01-09, a second review, at 1a932ab
**No bug found.** This one looked where the first didn't. Five more limits are listed for the owner.

### What was tried
- The release build, on 1,000 random histories that mix the first version's summaries with today's.
  Each join had the same bytes as one run, and as the version before `--ignore` saves. `life` closed
  with the same lines for the months as for their join, but for one exact tie in a tenth digit.
- 2,560 forecasts that were built to end exactly on a whole day. See limit 12.
- 5,000 mutations each of a block, a wear table and a summary with a mended checksum. None caused a
  panic, and each block that was accepted had as many readings as another CSV reader finds.
- Lone CRs, NULs, byte-order marks, stray quotes and repeated or unnamed columns, in blocks and in
  wear tables. Times at a clock change, and many spellings of `--interval` and `--ignore`.
- A kill or a disk error at each write, sync and rename of a save. Each left a whole summary or
  none, and didn't get in the way of a new run. Also odd output names, a full or closed output, a
  non-blocking pipe at either end, and a block that comes a byte at a time.
- A block that's deleted during `count` is counted whole. One that's shortened to a line's end is
  refused.
- 26,280 hourly files with room for only 32 open ones, 100,000 columns, a line of 88 MB, and 2,000
  `--ignore` values on 2.7 million rows. The last was the slowest, at 2.3 s.

### For the owner to decide
Worst first, and numbered on from the first review. Each follows the rules as they're written.
Limits 8, 9 and 11 use examples/wear.csv and hourly readings from 2026, with `--interval 1h`. Their
January is at 540, but for 20 at each midnight.

8. **`--last` can take the rate from one watched hour, and promise a century.** Add a February whose
   first row is 540 and whose other rows are empty. `life --last 1` gives a wear per year of 0 and
   `over 36500` days left. Without `--last` it gives 957 days, and with that one row empty too,
   `unknown`. The row does show 671 hours in gaps. Should so little watched time give `unknown`?
9. **A frozen logger counts as watching, and doubles the forecast.** Add a February that repeats
   540 in every row. `life` shows `Gaps 0` and 1874 days left, where empty rows give 956. Nothing
   warns of it, and README.md doesn't name it. Should a long run of one value be reported?
10. **Noise is charged at the table's first row.** Take `10,0` out of examples/wear.csv, and count a
    month of readings, one a second, that flicker between 540.00 and 540.01. `life` gives a wear of
    1.3391995 and `none` for days left, where the whole table gives no wear. Only NOTES.md says to
    give noise a band with no wear. Should README.md say so too?
11. **A late month can't be added to a year that spans it.** Join January and March. `join` and
    `life` then both refuse that summary with February's, as an overlap, with exit code 1. If the
    months and their blocks were thrown away, February's wear can't be joined in. Only NOTES.md
    gives this rule. Should README.md tell planners to keep the months?
12. **`Days left` can be a day short, within 0.00001 of the limit.** Take 7 watched days with one
    swing from 20 to 540, then a gap of 2 days, and a table whose one row is `600,0.0000093`. With
    `--before 0.9999907`, exactly 5 days are left, and `life` says 4. NOTES.md allows it, by the
    sum's 15 digits. 141 of the built forecasts were a day short, all that near the limit. None was
    too long.
