#!/usr/bin/env python3
"""Runs six adds at once with the system's real locks, which the other tests only simulate."""
import base64
import os
import subprocess
from pathlib import Path

PROGRAM = os.environ["PROGRAM"]
ROUNDS = 30
VERSION_1 = base64.b64decode("U1BFTExTAZAcAQKAmOqXDQEAoP4KAQACAAAAAAAAAAIAAAAAAAAANjVw0w==")


def start_add(store, log):
    return subprocess.Popen(
        [PROGRAM, "add", store, log, "--every", "1h"],
        stdout=subprocess.PIPE, stderr=subprocess.STDOUT, text=True,
    )


lines = [f"2026-01-31T0{hour}:00:00Z,9\n" for hour in range(7)]
for hour, line in enumerate(lines):
    Path(f"{hour}.csv").write_text(line)

assert start_add("whole", "0.csv").wait(timeout=60) == 0
whole = Path("whole").read_bytes()
torn = whole[:23] + bytes(4) + whole[27:] + whole[:27]

for form, stored in {"missing": None, "whole": whole, "version_1": VERSION_1, "torn": torn}.items():
    expected = "time,temperature\n" + "".join(lines if stored else lines[1:])
    for number in range(ROUNDS):
        store = f"{form}-{number}"
        if stored:
            Path(store).write_bytes(stored)

        adds = [start_add(store, f"{hour}.csv") for hour in range(1, 7)]
        answers = [(add.communicate(timeout=60)[0], add.returncode) for add in adds]
        assert all("added 1 reading," in text and code == 0 for text, code in answers), answers
        assert subprocess.check_output([PROGRAM, "export", store], text=True) == expected, store
