#!/usr/bin/env python3
"""Runs the built program on ten years of readings, and compares what it finds with a plain scan."""
import bisect
import math
import os
import random
import subprocess
import time

START = 1_483_228_800
INTERVAL = 300
DAY_ROWS = 288
COUNT = 3652 * DAY_ROWS
HOUR = 3600

os.environ["TZ"] = "CET-1CEST,M3.5.0,M10.5.0/3"
time.tzset()


def run(*arguments, given="", warning=""):
    done = subprocess.run(
        [os.environ["PROGRAM"], *arguments], input=given, capture_output=True, text=True, timeout=60,
    )
    assert done.returncode == 0 and warning in done.stderr, done.stderr
    return done.stdout


def stamp(seconds):
    return time.strftime("%Y-%m-%dT%H:%M:%SZ", time.gmtime(seconds))


def greenhouse():
    """Seasons, days and weather, from a logger that runs a little late and is sometimes off."""
    rng = random.Random(1)
    weather, slot = 0, 0
    while slot < COUNT:
        weather = 0.999 * weather + rng.gauss(0, 0.12)
        turn = math.tau * slot / 288
        degrees = 15 - 10 * math.cos(turn / 365.25) - 6 * math.cos(turn) + weather
        yield START + slot * INTERVAL + rng.randrange(4), round(10 * degrees) / 10
        slot += rng.choice([2, 100]) if rng.random() < 0.0002 else 1


def steady_rise():
    """Makes each tree one chain, as deep as the record is long."""
    return ((START + slot * INTERVAL, slot / 10_000) for slot in range(COUNT))


def spells_in(rows, meets, min_seconds):
    runs, previous = [], None
    for seconds, degrees in rows:
        if not meets(degrees):
            previous = None
            continue
        if previous is None or seconds - previous >= 1.5 * INTERVAL:
            runs.append([])
        runs[-1].append((seconds, degrees))
        previous = seconds

    return [readings for readings in runs if readings[-1][0] - readings[0][0] >= min_seconds]


def scan(rows, meets, min_seconds):
    for times, degrees in (zip(*readings) for readings in spells_in(rows, meets, min_seconds)):
        yield stamp(times[0]), stamp(times[-1]), min(degrees), max(degrees)


def listed(store, side, threshold, min_seconds, *options):
    query = [side, str(threshold), "--for", f"{min_seconds}s"]
    for line in run("find", store, *query, *options).splitlines()[1:]:
        first, last, _, lowest, highest = line.split()
        yield first, last, float(lowest), float(highest)


def midnight(year, month=1, day=1):
    """A day or a month past the end carries into the next."""
    return int(time.mktime((year, month, day, 0, 0, 0, 0, 0, -1)))


# For each option, the form of a period's name, and where the nth period starts and ends.
PERIODS = {
    "--by=day": ("%F", lambda n: (midnight(2016, 1, 1 + n), midnight(2016, 1, 2 + n))),
    "--by=month": ("%Y-%m", lambda n: (midnight(2016, 1 + n), midnight(2016, 2 + n))),
    "--by=year": ("%Y", lambda n: (midnight(2016 + n), midnight(2017 + n))),
    "--season=11-01..02-29": ("%F", lambda n: (midnight(2016 + n, 11), midnight(2017 + n, 3))),
}


def local_stamp(seconds):
    text = time.strftime("%FT%T%z", time.localtime(seconds))
    return f"{text[:-2]}:{text[-2:]}"


def lengths_in(ends, start, end):
    return [min(b, end) - max(a, start) for a, b in ends if a < end and b >= start]


def check_totals(store, rows, threshold, min_seconds):
    spells = spells_in(rows, lambda degrees: degrees < threshold, min_seconds)
    times = [seconds for readings in spells for seconds, _ in readings]
    ends = [(readings[0][0], readings[-1][0]) for readings in spells]
    unbroken = [(part[0][0], part[-1][0]) for part in spells_in(rows, lambda _: True, 0)]
    for option, (form, bounds) in PERIODS.items():
        expected = ["period,spells,readings,time,recorded,first,last"]
        for start, end in map(bounds, range(4100)):
            if start <= rows[-1][0] and end > rows[0][0]:
                lengths = lengths_in(ends, start, end)
                counted = times[bisect.bisect_left(times, start):bisect.bisect_left(times, end)]
                expected.append(",".join(map(str, [
                    time.strftime(form, time.localtime(start)), len(lengths), len(counted),
                    sum(lengths), sum(lengths_in(unbroken, start, end)),
                    *([local_stamp(counted[0]), local_stamp(counted[-1])] if counted else ["", ""]),
                ])))

        query = [f"--below={threshold}", f"--for={min_seconds}s"]
        printed = run("totals", store, *query, option, "--local", "--csv")
        assert printed.splitlines() == expected, (store, option)


def check_ranges(store, rows, threshold, min_seconds):
    spells = spells_in(rows, lambda degrees: degrees < threshold, min_seconds)
    longest = max(spells, key=len)
    middle = longest[len(longest) // 2][0]
    for options, since, until in [
        (["--since=2019-01-01", "--until=2019-02-01"], midnight(2019), midnight(2019, 2)),
        (["--since=2018-03-01"], midnight(2018, 3), math.inf),
        (["--until=2018-03-01"], -math.inf, midnight(2018, 3)),
        (["--since=2000-01-01", "--until=2100-01-01"], -math.inf, math.inf),
        # Deep inside a spell, the first of these has one reading, and the second has none.
        ([f"--since={stamp(middle)}", f"--until={stamp(middle + 1)}"], middle, middle + 1),
        ([f"--since={stamp(middle + 1)}", f"--until={stamp(middle + 99)}"], middle + 1, middle + 99),
    ]:
        expected = [
            (local_stamp(times[0]), local_stamp(times[-1]), min(degrees), max(degrees))
            for times, degrees in (zip(*readings) for readings in spells)
            if any(since <= seconds < until for seconds in times)
        ]
        found = list(listed(store, "--below", threshold, min_seconds, *options, "--local"))
        assert found == expected, (store, options)


for source in [greenhouse, steady_rise]:
    store, rows = source.__name__, list(source())
    lines = [f"{stamp(seconds)},{degrees:.9g}\n" for seconds, degrees in rows]

    # The later years go in first, and the two files overlap. Both end in half a line.
    daily_start = len(lines) - 40 * DAY_ROWS
    with open("later.csv", "w") as log:
        log.writelines([*lines[400_000:daily_start], lines[daily_start][:22]])
    half = daily_start - 400_000 + 1
    run("add", store, "later.csv", "--every", "5m", warning=f"line {half} is unfinished")
    earlier = "".join(lines[:500_000]) + lines[500_000][:12]
    run("add", store, "-", given=earlier, warning="line 500001 is unfinished")

    # Then each day's file repeats the day before. A backup by a hard link has to stay as it was.
    os.link(store, f"{store}.backup")
    before = run("info", store)
    for start in range(daily_start, len(lines), DAY_ROWS):
        run("add", store, "-", given="".join(lines[start - DAY_ROWS:start + DAY_ROWS]))
    assert run("info", f"{store}.backup") == before

    assert run("export", store) == "time,temperature\n" + "".join(lines)
    assert " 2.00 bits a row\nwhole file" in run("info", store)
    assert os.path.getsize(store) < 2 * len(rows)

    for side, threshold, min_seconds in [
        ("--below", 2, 4 * HOUR),
        ("--below", 15, 0),
        ("--above", 30, HOUR),
        ("--above", 10, 7 * 24 * HOUR),
    ]:
        sign = 1 if side == "--above" else -1
        expected = list(scan(rows, lambda degrees: sign * degrees > sign * threshold, min_seconds))
        assert expected
        assert list(listed(store, side, threshold, min_seconds)) == expected, (store, side, threshold)

    check_totals(store, rows, 7, HOUR)
    check_ranges(store, rows, 7, HOUR)
