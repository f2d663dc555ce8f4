#!/usr/bin/env python3
# Runs the built program on a year of readings, one a minute. The counts are compared with those of
# ASTM E1049's three-point method, which is a different algorithm from the program's.
#
# Each scene starts in an empty folder of its own, and makes all the files that it needs. A row is a
# time and a level, which is in hundredths of a degree, or is None for a missed reading.
import collections
import datetime
import fractions
import functools
import itertools
import os
import pathlib
import random
import subprocess
import sys
import traceback

MINUTE = datetime.timedelta(minutes=1)


@functools.cache
def year_of_readings():
    """The rows of a plant that changes load, with a few late readings."""
    rng = random.Random(1)
    rows, time, level, target = [], datetime.datetime(2026, 1, 1), 2000, 54000
    while time.year == 2026:
        if rng.random() < 0.001:
            target = rng.choice([2000, 30000, 48000, 54000])
        level += (target - level) // 50 + rng.randint(-30, 30)
        rows.append((time, level))
        time += MINUTE * (90 if rng.random() < 0.0001 else 1)
    return tuple(rows)


def flaky_year():
    """The same year, with every other row empty."""
    return [(time, level if at % 2 == 0 else None) for at, (time, level) in enumerate(year_of_readings())]


def times_in(rows, months=range(1, 13)):
    return [time for time, _ in rows if time.month in months]


def late_waits(times):
    return [(a, b) for a, b in zip(times, times[1:]) if b - a > MINUTE]


@functools.cache
def time_text(time):
    return f"{time.isoformat()}Z"


def span_text(start, end):
    return f"{time_text(start)} to {time_text(end)}"


def execute(*arguments, stderr=None):
    command = [os.environ["PROGRAM"], *arguments]
    return subprocess.run(command, check=True, stdout=subprocess.PIPE, stderr=stderr, encoding="utf-8")


def run(*arguments):
    return execute(*arguments).stdout


def write_block(name, rows):
    cells = ((time, "" if level is None else f"{level / 100:.2f}") for time, level in rows)
    lines = (f"HP-7,{time_text(time)},{celsius}\n" for time, celsius in cells)
    pathlib.Path(name).write_text("sensor,time,celsius\n" + "".join(lines))


def count(name, rows, interval, *options):
    """Counts these rows as one block, and returns the summary's name."""
    write_block(f"{name}.csv", rows)
    run("count", f"{name}.csv", "--interval", interval, *options, "-o", f"{name}.tch")
    return f"{name}.tch"


def count_months(rows, interval):
    months = itertools.groupby(rows, lambda row: row[0].month)
    return [count(f"month-{month}", block, interval) for month, block in months]


def have_same_bytes(first, second):
    return pathlib.Path(first).read_bytes() == pathlib.Path(second).read_bytes()


def astm_half_cycles(rows):
    readings = (level for _, level in rows if level is not None)
    levels = [level for level, _ in itertools.groupby(readings)]
    turns = [b for a, b, c in zip(levels, levels[1:], levels[2:]) if (a < b) == (c < b)]
    halves, stack = collections.Counter(), []
    for point in [levels[0], *turns, levels[-1]]:
        stack.append(point)
        while len(stack) >= 3 and abs(stack[-1] - stack[-2]) >= abs(stack[-2] - stack[-3]):
            swing = abs(stack[-2] - stack[-3])
            if len(stack) == 3:
                halves[swing] += 1
                del stack[0]
            else:
                halves[swing] += 2
                del stack[-3:-1]
    halves.update(abs(a - b) for a, b in zip(stack, stack[1:]))
    return halves


def shown_half_cycles(report):
    _, counts, unpaired = report.split("\n\n")
    halves = collections.Counter()
    for row in counts.splitlines()[1:]:
        swing, cycles = row.split()
        halves[int(swing.replace(".", ""))] = 2 * int(cycles)
    points = [int(point.replace(".", "")) for point in unpaired.split()[2:]]
    halves.update(abs(a - b) for a, b in zip(points, points[1:]))
    return halves


def write_wear_table():
    pathlib.Path("wear.csv").write_text("up_to,wear\n1,0\n100,2\n600,1000\n")
    return "wear.csv"


def wear_of(halves):
    """The wear of these half cycles, by that table."""
    return sum(number * (0 if swing <= 100 else 1 if swing <= 10000 else 500) for swing, number in halves.items())


def joined_months_give_the_standard_counts():
    rows = year_of_readings()
    months = count_months(rows, "1m")
    run("join", *months[:5], "-o", "early.tch")
    run("join", *reversed(months[5:]), "-o", "late.tch")
    run("join", "late.tch", "early.tch", "-o", "year.tch")
    assert have_same_bytes("year.tch", count("whole", rows, "1m"))

    report = run("show", "year.tch")
    assert shown_half_cycles(report) == astm_half_cycles(rows)
    gaps = [span_text(a, b) for a, b in late_waits(times_in(rows))]
    assert gaps and f"Gaps      {len(gaps)}\n" in report and all(gap in report for gap in gaps)


def wear_is_split_by_band_and_by_kind_of_swing():
    rows = year_of_readings()
    halves = astm_half_cycles(rows)
    report = run("wear", count("year", rows, "1m"), "--table", write_wear_table())
    assert report.endswith(f" {wear_of(halves)}, plus any in the gaps\n")

    _, bands, totals = report.split("\n\n")
    of_cycles = of_unfinished = 0
    limits = [(0, 100, 0), (100, 10000, 2), (10000, 60000, 1000)]
    for line, (above, up_to, wear) in zip(bands.splitlines()[1:], limits, strict=True):
        cycles, unfinished, amount = map(int, line.split()[1:])
        in_band = sum(number for swing, number in halves.items() if above < swing <= up_to)
        assert cycles > 0 and 2 * cycles + unfinished == in_band and 2 * amount == in_band * wear
        of_cycles += cycles * wear
        of_unfinished += unfinished * wear // 2
    assert [int(line.split()[-1]) for line in totals.splitlines()[:2]] == [of_cycles, of_unfinished]


def outages_of_several_months_are_one_gap_each():
    """The sensor only works in March and April, and then from August to November."""
    rows = [(time, level if time.month in (3, 4, 8, 9, 10, 11) else None) for time, level in year_of_readings()]
    run("join", *reversed(count_months(rows, "2h")), "-o", "year.tch")
    assert have_same_bytes("year.tch", count("whole", rows, "2h"))

    report = run("show", "year.tch")
    assert shown_half_cycles(report) == astm_half_cycles(rows)
    spring, autumn = times_in(rows, (3, 4)), times_in(rows, (8, 9, 10, 11))
    outages = [(rows[0][0], spring[0]), (spring[-1], autumn[0]), (autumn[-1], rows[-1][0])]
    assert f"Readings  {len(spring) + len(autumn)}\nGaps      3\n" in report
    assert all(span_text(a, b) in report for a, b in outages)


def a_quarter_of_a_million_gaps_are_all_shown_and_leave_no_watched_time():
    """Each read checks that the gaps are in order, which has to stay quick with so many."""
    rows = flaky_year()
    times, summary, table = times_in(rows), count("flaky", rows, "2h"), write_wear_table()
    edges = [time_text(time) for time in times[:-1:2] + times[-1:]]
    heading = run("wear", summary, "--table", table).split("\n\n")[0].splitlines()
    assert heading[3] == f"Gaps      {len(edges) - 1}"
    assert [line.split()[:3] for line in heading[4:]] == [[a, "to", b] for a, b in zip(edges, edges[1:])]

    hours, minutes = divmod((times[-1] - times[0]) // MINUTE, 60)
    _, history, closing = run("life", summary, "--table", table, "--limit", "1e9").split("\n\n")
    assert history.splitlines()[1].split()[1] == f"{hours}h{minutes}m0s"
    assert closing.endswith("Days left       unknown\n")


def ignored_false_values_save_the_same_as_empty_rows():
    rows = flaky_year()
    codes = itertools.cycle([0, -999900, 3276700])
    false_rows = [(time, next(codes) if level is None else level) for time, level in rows]
    ignoring = count("false", false_rows, "2h", "--ignore", "0", "--ignore", "-9999", "--ignore=32767")
    assert have_same_bytes(ignoring, count("empty", rows, "2h"))


def daily_summaries_give_the_exact_totals_and_forecast():
    rows = year_of_readings()
    days = {day: count(day, block, "1m") for day, block in itertools.groupby(rows, lambda row: row[0].date())}
    report = run("life", *reversed(days.values()), "--table", write_wear_table(), "--limit", "1e6")
    _, history, closing = report.split("\n\n")
    cells = [line.split() for line in history.splitlines()[1:]]
    totals = [int(line[3]) for line in cells]
    assert list(itertools.accumulate(int(line[2]) for line in cells)) == totals == sorted(totals)

    # Each month's last total is the wear of all the readings so far.
    for month, last_total in {day.month: so_far for day, so_far in zip(days, totals, strict=True)}.items():
        assert last_total == wear_of(astm_half_cycles(row for row in rows if row[0].month <= month))

    times, total = times_in(rows), wear_of(astm_half_cycles(rows))
    in_gaps = sum((b - a) // MINUTE for a, b in late_waits(times))
    per_minute = fractions.Fraction(total, (times[-1] - times[0]) // MINUTE - in_gaps)
    days_left = (10**6 - total - per_minute * in_gaps) // (per_minute * 1440)
    assert closing.splitlines()[2:] == [
        f"Likely in gaps  {float(per_minute * in_gaps):.10g}",
        f"Wear per year   {float(per_minute * 1440 * 365):.10g}, since 2026-01-01T00:00:00Z",
        "Limit           1000000",
        f"Days left       {days_left}, until {max(days) + datetime.timedelta(days=days_left)}",
    ]


def a_frozen_february_and_a_failed_export_get_warnings():
    """The late readings break February into runs, and the longest one gets the warning."""
    rows = [(time, 54001 if time.month == 2 else level) for time, level in year_of_readings()]
    write_block("stuck.csv", rows)
    write_block("export.csv", [])
    february = times_in(rows, [2])
    breaks = late_waits(february)
    runs = zip([february[0], *(b for _, b in breaks)], [*(a for a, _ in breaks), february[-1]])
    first, last = max(runs, key=lambda ends: ends[1] - ends[0])
    arguments = ["count", "stuck.csv", "export.csv", "--interval", "1m", "-o"]
    counted = execute(*arguments, "stuck.tch", stderr=subprocess.PIPE)
    assert breaks and counted.stdout == "" and counted.stderr.splitlines() == [
        f"cycles: warning: stuck.csv: the logger may be frozen, since it read 540.01 °C from {span_text(first, last)}",
        "cycles: warning: export.csv: it has no rows, so it adds nothing",
    ]

    # If nobody reads the warnings, it still succeeds and saves the same.
    unread, errors = os.pipe()
    os.close(unread)
    execute(*arguments, "unheard.tch", stderr=errors)
    os.close(errors)
    assert have_same_bytes("unheard.tch", "stuck.tch")


SCENES = [
    joined_months_give_the_standard_counts,
    wear_is_split_by_band_and_by_kind_of_swing,
    outages_of_several_months_are_one_gap_each,
    a_quarter_of_a_million_gaps_are_all_shown_and_leave_no_watched_time,
    ignored_false_values_save_the_same_as_empty_rows,
    daily_summaries_give_the_exact_totals_and_forecast,
    a_frozen_february_and_a_failed_export_get_warnings,
]


def main():
    top, failed = pathlib.Path.cwd(), []
    for scene in SCENES:
        folder = top / scene.__name__
        folder.mkdir()
        os.chdir(folder)
        try:
            scene()
        except Exception:
            traceback.print_exc()
            failed.append(scene.__name__)
    if failed:
        sys.exit(f"These scenes failed: {', '.join(failed)}")


main()
