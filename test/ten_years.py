#!/usr/bin/env python3
"""Runs the built program on ten years of readings, and compares its spells with a plain scan."""
import math
import os
import random
import subprocess
import time

START = 1_483_228_800
INTERVAL = 300
DAY_ROWS = 288
COUNT = 3652 * DAY_ROWS
HOUR = 3600


def run(*arguments, given="", warning=""):
    done = subprocess.run(
        [os.environ["PROGRAM"], *arguments], input=given, capture_output=True, text=True, timeout=60,
    )
    assert done.returncode == 0 and warning in done.stderr, done.stderr
    return done.stdout


def stamp(seconds):
    return time.strftime("%Y-%m-%dT%H:%M:%SZ", time.gmtime(seconds))


def greenhouse():
    """Seasons, days and weather, from a logger that runs a little late and is sometimes off."""
    rng = random.Random(1)
    weather, slot = 0, 0
    while slot < COUNT:
        weather = 0.999 * weather + rng.gauss(0, 0.12)
        turn = math.tau * slot / 288
        degrees = 15 - 10 * math.cos(turn / 365.25) - 6 * math.cos(turn) + weather
        yield START + slot * INTERVAL + rng.randrange(4), round(10 * degrees) / 10
        slot += rng.choice([2, 100]) if rng.random() < 0.0002 else 1


def steady_rise():
    """Makes each tree one chain, as deep as the record is long."""
    return ((START + slot * INTERVAL, slot / 10_000) for slot in range(COUNT))


def scan(rows, meets, min_seconds):
    runs, previous = [], None
    for seconds, degrees in rows:
        if not meets(degrees):
            previous = None
            continue
        if previous is None or seconds - previous >= 1.5 * INTERVAL:
            runs.append([])
        runs[-1].append((seconds, degrees))
        previous = seconds

    for times, degrees in (zip(*readings) for readings in runs):
        if times[-1] - times[0] >= min_seconds:
            yield stamp(times[0]), stamp(times[-1]), min(degrees), max(degrees)


def listed(store, side, threshold, min_seconds):
    for line in run("find", store, side, str(threshold), "--for", f"{min_seconds}s").splitlines()[1:]:
        first, last, _, lowest, highest = line.split()
        yield first, last, float(lowest), float(highest)


for source in [greenhouse, steady_rise]:
    store, rows = source.__name__, list(source())
    lines = [f"{stamp(seconds)},{degrees:.9g}\n" for seconds, degrees in rows]

    # The later years go in first, and the two files overlap. Both end in half a line.
    daily_start = len(lines) - 40 * DAY_ROWS
    with open("later.csv", "w") as log:
        log.writelines([*lines[400_000:daily_start], lines[daily_start][:22]])
    half = daily_start - 400_000 + 1
    run("add", store, "later.csv", "--every", "5m", warning=f"line {half} is unfinished")
    earlier = "".join(lines[:500_000]) + lines[500_000][:12]
    run("add", store, "-", given=earlier, warning="line 500001 is unfinished")

    # Then each day's file repeats the day before. A backup by a hard link has to stay as it was.
    os.link(store, f"{store}.backup")
    before = run("info", store)
    for start in range(daily_start, len(lines), DAY_ROWS):
        run("add", store, "-", given="".join(lines[start - DAY_ROWS:start + DAY_ROWS]))
    assert run("info", f"{store}.backup") == before

    assert run("export", store) == "time,temperature\n" + "".join(lines)
    assert " 2.00 bits a row\nwhole file" in run("info", store)
    assert os.path.getsize(store) < 2 * len(rows)

    for side, threshold, min_seconds in [
        ("--below", 2, 4 * HOUR),
        ("--below", 15, 0),
        ("--above", 30, HOUR),
        ("--above", 10, 7 * 24 * HOUR),
    ]:
        sign = 1 if side == "--above" else -1
        expected = list(scan(rows, lambda degrees: sign * degrees > sign * threshold, min_seconds))
        assert expected
        assert list(listed(store, side, threshold, min_seconds)) == expected, (store, side, threshold)
