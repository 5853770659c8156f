"""Times the program on ten years of readings, from a noisy sensor and from a smooth one.

    python3 bench/load.py FOLDER PROGRAM...

The CSV files are made in FOLDER the first time. Each program adds the ten years, then 30 days one
at a time, then runs 200 searches, repeats each in one month and in a range that has all the rows,
totals each by day and by month, and exports. All that they print has to agree.
"""
import hashlib
import math
import os
import random
import sys
import time

START = 1_483_228_800
DAYS = 3652
LATER_DAYS = 30
NOISE = {"noisy": 0.25, "smooth": 0}
LENGTHS = [None, "10m", "1h", "4h", "12h", "1d", "3d"]
ONE_MONTH = ["--since=2026-01-01", "--until=2026-02-01"]
ALL_YEARS = ["--since=2000-01-01", "--until=2100-01-01"]


def days(noise):
    """Yields each day's lines: seasons, days and weather, with some outages and blank rows."""
    rng = random.Random(1)
    weather, trend, outage = 0, 0, 0
    for day in range(DAYS + LATER_DAYS):
        date, lines = time.strftime("%Y-%m-%d", time.gmtime(START + 86_400 * day)), []
        for minute in range(1440):
            trend = 0.995 * trend + rng.gauss(0, 0.0006)
            weather = 0.9996 * weather + trend
            if rng.random() < 0.00006:
                outage = rng.choice([1, 5, 30, 240])
            if outage:
                outage -= 1
                continue

            turn = math.tau * (day + minute / 1440)
            degrees = 16 - 11 * math.cos(turn / 365.25) - 6 * math.cos(turn) + weather
            cell = "" if rng.random() < 0.00006 else f"{degrees + rng.gauss(0, noise):.2f}"
            lines.append(f"{date}T{minute // 60:02}:{minute % 60:02}:00Z,{cell}\n")
        yield "".join(lines)


def write_logs(sensor):
    texts = list(days(NOISE[sensor]))
    logs = {f"{sensor}-{n}.csv": texts[DAYS + n - 1:DAYS + n + 1] for n in range(LATER_DAYS)}
    for name, parts in {**logs, f"{sensor}.csv": texts[:DAYS]}.items():
        with open(name, "w") as log:
            log.writelines(["time,temperature\n", *parts])


def phases(sensor):
    searches = []
    for n in range(200):
        side, length = ["--above", "--below"][n % 2], LENGTHS[n // 2 % len(LENGTHS)]
        threshold = f"{side}={-8 + 48 * (n // 2) / 99:.2f}"
        searches.append(["find", sensor, threshold, *(["--for", length] if length else [])])

    return {
        "first add": [["add", sensor, f"{sensor}.csv", "--every", "1m"]],
        "30 adds": [["add", sensor, f"{sensor}-{n}.csv"] for n in range(LATER_DAYS)],
        "200 finds": searches,
        "200 finds in a month": [[*search, *ONE_MONTH] for search in searches],
        "200 finds in all years": [[*search, *ALL_YEARS] for search in searches],
        "200 totals by day": [["totals", *search[1:], "--by", "day"] for search in searches],
        "200 totals by month": [["totals", *search[1:], "--by", "month"] for search in searches],
        "export": [["export", sensor]],
    }


def run(program, commands):
    """Returns the seconds that the commands took, and a digest of what they printed."""
    with open("printed", "w+b") as printed:
        to_file = [(os.POSIX_SPAWN_DUP2, printed.fileno(), 1)]
        start = time.perf_counter()
        for command in commands:
            child = os.posix_spawn(program, [program, *command], os.environ, file_actions=to_file)
            assert os.waitpid(child, 0)[1] == 0, command

        seconds = time.perf_counter() - start
        printed.seek(0)
        os.remove("printed")
        return seconds, hashlib.file_digest(printed, "sha1").digest()


programs = [os.path.abspath(path) for path in sys.argv[2:]]
os.makedirs(sys.argv[1], exist_ok=True)
os.chdir(sys.argv[1])
for sensor in NOISE:
    if not os.path.exists(f"{sensor}.csv"):
        write_logs(sensor)

    digests = {}
    for program in programs:
        best = {}
        for _ in range(3):
            if os.path.exists(sensor):
                os.remove(sensor)
            for phase, commands in phases(sensor).items():
                seconds, digest = run(program, commands)
                assert digests.setdefault(phase, digest) == digest, (program, sensor, phase)
                best[phase] = min(seconds, best.get(phase, math.inf))

        times = ", ".join(f"{phase} {1000 * seconds:.0f} ms" for phase, seconds in best.items())
        print(f"{sensor} {os.path.basename(program)}: {times}, in all {sum(best.values()):.3f} s")
