#!/usr/bin/env python3
# Runs the built program on a year of readings, one a minute. The counts are compared with those of
# ASTM E1049's three-point method, which is a different algorithm from the program's.
import collections
import datetime
import fractions
import itertools
import os
import pathlib
import random
import subprocess

HEADER = "sensor,time,celsius\n"


def run(*arguments):
    command = [os.environ["PROGRAM"], *arguments]
    return subprocess.run(command, check=True, stdout=subprocess.PIPE, encoding="utf-8").stdout


def year_of_readings():
    """Yields (time, hundredths of a degree) for a plant that changes load, with a few outages."""
    rng = random.Random(1)
    time, level, target = datetime.datetime(2026, 1, 1), 2000, 54000
    while time.year == 2026:
        if rng.random() < 0.001:
            target = rng.choice([2000, 30000, 48000, 54000])
        level += (target - level) // 50 + rng.randint(-30, 30)
        yield time, level
        time += datetime.timedelta(minutes=90 if rng.random() < 0.0001 else 1)


def write_block(name, readings):
    cells = ((time, "" if level is None else f"{level / 100:.2f}") for time, level in readings)
    rows = (f"HP-7,{time.isoformat()}Z,{celsius}\n" for time, celsius in cells)
    pathlib.Path(name).write_text(HEADER + "".join(rows))


def astm_half_cycles(levels):
    levels = [level for level, _ in itertools.groupby(levels)]
    turns = [b for a, b, c in zip(levels, levels[1:], levels[2:]) if (a < b) == (c < b)]
    halves, stack = collections.Counter(), []
    for point in [levels[0], *turns, levels[-1]]:
        stack.append(point)
        while len(stack) >= 3 and abs(stack[-1] - stack[-2]) >= abs(stack[-2] - stack[-3]):
            swing = abs(stack[-2] - stack[-3])
            if len(stack) == 3:
                halves[swing] += 1
                del stack[0]
            else:
                halves[swing] += 2
                del stack[-3:-1]
    halves.update(abs(a - b) for a, b in zip(stack, stack[1:]))
    return halves


def shown_half_cycles(report):
    _, counts, unpaired = report.split("\n\n")
    halves = collections.Counter()
    for row in counts.splitlines()[1:]:
        swing, cycles = row.split()
        halves[int(swing.replace(".", ""))] = 2 * int(cycles)
    points = [int(point.replace(".", "")) for point in unpaired.split()[2:]]
    halves.update(abs(a - b) for a, b in zip(points, points[1:]))
    return halves


def wear_of(halves):
    """The wear of these half cycles, by the table in wear.csv."""
    return sum(count * (0 if swing <= 100 else 1 if swing <= 10000 else 500) for swing, count in halves.items())


readings = list(year_of_readings())
write_block("whole.csv", readings)
run("count", "whole.csv", "--interval", "1m", "-o", "whole.tch")

for month, block in itertools.groupby(readings, lambda reading: reading[0].month):
    write_block(f"{month}.csv", block)
    run("count", f"{month}.csv", "--interval", "1m", "-o", f"{month}.tch")
run("join", *(f"{month}.tch" for month in range(1, 6)), "-o", "early.tch")
run("join", *(f"{month}.tch" for month in range(12, 5, -1)), "-o", "late.tch")
run("join", "late.tch", "early.tch", "-o", "year.tch")
assert pathlib.Path("year.tch").read_bytes() == pathlib.Path("whole.tch").read_bytes()

report = run("show", "year.tch")
halves = astm_half_cycles(level for _, level in readings)
assert shown_half_cycles(report) == halves

times = [time for time, _ in readings]
gaps = [f"{a.isoformat()}Z to {b.isoformat()}Z" for a, b in zip(times, times[1:]) if (b - a).seconds > 60]
assert gaps and f"Gaps      {len(gaps)}\n" in report and all(gap in report for gap in gaps)

pathlib.Path("wear.csv").write_text("up_to,wear\n1,0\n100,2\n600,1000\n")
total = wear_of(halves)
assert run("wear", "year.tch", "--table", "wear.csv").endswith(f" {total}, plus any in the gaps\n")

# The report splits that total by band, and between cycles and unfinished swings.
_, bands, totals = run("wear", "year.tch", "--table", "wear.csv").split("\n\n")
of_cycles = of_unfinished = 0
limits = [(0, 100, 0), (100, 10000, 2), (10000, 60000, 1000)]
for row, (above, up_to, wear) in zip(bands.splitlines()[1:], limits, strict=True):
    cycles, unfinished, amount = map(int, row.split()[1:])
    in_band = sum(count for swing, count in halves.items() if above < swing <= up_to)
    assert cycles > 0 and 2 * cycles + unfinished == in_band and 2 * amount == in_band * wear
    of_cycles += cycles * wear
    of_unfinished += unfinished * wear // 2
assert [int(line.split()[-1]) for line in totals.splitlines()[:2]] == [of_cycles, of_unfinished]

# The same year, with a sensor that only works in March and April, and then from August to November.
rows = [(time, level if time.month in (3, 4, 8, 9, 10, 11) else None) for time, level in readings]
write_block("outages.csv", rows)
run("count", "outages.csv", "--interval", "2h", "-o", "outages.tch")
for month, block in itertools.groupby(rows, lambda row: row[0].month):
    write_block(f"{month}.csv", block)
    run("count", f"{month}.csv", "--interval", "2h", "-o", f"outages-{month}.tch")
run("join", *(f"outages-{month}.tch" for month in range(12, 0, -1)), "-o", "joined.tch")
assert pathlib.Path("joined.tch").read_bytes() == pathlib.Path("outages.tch").read_bytes()

report = run("show", "joined.tch")
assert shown_half_cycles(report) == astm_half_cycles(level for _, level in rows if level is not None)
spring = [time for time in times if time.month in (3, 4)]
autumn = [time for time in times if time.month in (8, 9, 10, 11)]
outages = [(times[0], spring[0]), (spring[-1], autumn[0]), (autumn[-1], times[-1])]
assert f"Readings  {len(spring) + len(autumn)}\nGaps      3\n" in report
assert all(f"{a.isoformat()}Z to {b.isoformat()}Z" in report for a, b in outages)

# The same year, with every other row empty. Each read checks that the gaps are in order, which
# has to stay quick with a quarter of a million of them.
rows = [(time, level if at % 2 == 0 else None) for at, (time, level) in enumerate(readings)]
write_block("flaky.csv", rows)
run("count", "flaky.csv", "--interval", "2h", "-o", "flaky.tch")
edges = [f"{time.isoformat()}Z" for time in times[:-1:2] + times[-1:]]
heading = run("wear", "flaky.tch", "--table", "wear.csv").split("\n\n")[0].splitlines()
assert heading[3] == f"Gaps      {len(edges) - 1}"
assert [line.split()[:3] for line in heading[4:]] == [[a, "to", b] for a, b in zip(edges, edges[1:])]

# A logger that writes false values in those empty rows gives the same summary, once they're ignored.
codes = itertools.cycle([0, -999900, 3276700])
write_block("false.csv", ((time, next(codes) if level is None else level) for time, level in rows))
run("count", "false.csv", "--interval", "2h", "--ignore", "0", "--ignore", "-9999", "--ignore=32767", "-o", "false.tch")
assert pathlib.Path("false.tch").read_bytes() == pathlib.Path("flaky.tch").read_bytes()

# Those gaps fill the whole year, so `life` has no watched time.
hours, minutes = divmod((times[-1] - times[0]) // datetime.timedelta(minutes=1), 60)
_, history, closing = run("life", "flaky.tch", "--table", "wear.csv", "--limit", "1e9").split("\n\n")
assert history.splitlines()[1].split()[1] == f"{hours}h{minutes}m0s"
assert closing.endswith("Days left       unknown\n")

# The first year again, with a summary for each day. Each month's last row has the wear of all the
# readings so far, and the forecast is compared with exact arithmetic.
days = []
for day, block in itertools.groupby(readings, lambda reading: reading[0].date()):
    write_block("day.csv", block)
    run("count", "day.csv", "--interval", "1m", "-o", f"{day}.tch")
    days.append(day)
names = [f"{day}.tch" for day in reversed(days)]
_, history, closing = run("life", *names, "--table", "wear.csv", "--limit", "1e6").split("\n\n")
cells = [row.split() for row in history.splitlines()[1:]]
totals = [int(row[3]) for row in cells]
assert list(itertools.accumulate(int(row[2]) for row in cells)) == totals == sorted(totals)
for month, last_total in {day.month: so_far for day, so_far in zip(days, totals, strict=True)}.items():
    assert last_total == wear_of(astm_half_cycles(level for time, level in readings if time.month <= month))

waits = [(b - a).seconds for a, b in zip(times, times[1:])]
in_gaps = sum(wait for wait in waits if wait > 60)
per_second = fractions.Fraction(total, sum(waits) - in_gaps)
days_left = (10**6 - total - per_second * in_gaps) // (per_second * 86400)
assert closing.splitlines()[2:] == [
    f"Likely in gaps  {float(per_second * in_gaps):.10g}",
    f"Wear per year   {float(per_second * 86400 * 365):.10g}, since 2026-01-01T00:00:00Z",
    "Limit           1000000",
    f"Days left       {days_left}, until {days[-1] + datetime.timedelta(days=days_left)}",
]

# The first year again, with a logger that's frozen all through February, beside a failed export.
# The late readings break February into runs, and the longest one gets the warning.
write_block("stuck.csv", ((time, 54001 if time.month == 2 else level) for time, level in readings))
write_block("export.csv", [])
february = [time for time in times if time.month == 2]
breaks = [(a, b) for a, b in zip(february, february[1:]) if (b - a).seconds > 60]
runs = zip([february[0], *(b for _, b in breaks)], [*(a for a, _ in breaks), february[-1]])
first, last = max(runs, key=lambda ends: ends[1] - ends[0])
command = [os.environ["PROGRAM"], "count", "stuck.csv", "export.csv", "--interval", "1m", "-o"]
counted = subprocess.run([*command, "stuck.tch"], check=True, capture_output=True, encoding="utf-8")
assert breaks and counted.stdout == "" and counted.stderr.splitlines() == [
    "cycles: warning: stuck.csv: the logger may be frozen, since it read 540.01 °C"
    f" from {first.isoformat()}Z to {last.isoformat()}Z",
    "cycles: warning: export.csv: it has no rows, so it adds nothing",
]

# If nobody reads the warnings, it still succeeds and saves the same.
unread, errors = os.pipe()
os.close(unread)
subprocess.run([*command, "unheard.tch"], check=True, stderr=errors)
assert pathlib.Path("unheard.tch").read_bytes() == pathlib.Path("stuck.tch").read_bytes()
