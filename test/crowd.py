#!/usr/bin/env python3
# Starts a crowd of appends at once, and compares their time with that of as many in a row. Set
# EVENTS and CROWD to measure another size.
import os
import subprocess
import time

from ringlog import PROGRAM, run

EVENTS = int(os.environ.get("EVENTS", 100_000))
CROWD = int(os.environ.get("CROWD", 800))
APPEND = [PROGRAM, "append", "ring", "signal", "S1", "red"]

run("create", "ring", "--events", EVENTS)
with open("out", "a") as out:
    began = time.monotonic()
    for _ in range(CROWD):
        subprocess.run(APPEND, stdout=out, check=True)
    in_a_row = time.monotonic() - began

    began, crowd = time.monotonic(), []
    deadline = began + 2 * in_a_row + 5  # The 5 s are for other scripts, which run beside this one.
    try:
        for _ in range(CROWD):
            crowd.append(subprocess.Popen(APPEND, stdout=out, stderr=subprocess.DEVNULL))
        for append in crowd:
            assert append.wait(deadline - time.monotonic()) == 0
    finally:
        for append in crowd:
            append.kill()
    at_once = time.monotonic() - began

with open("out") as out:
    assert sorted(map(int, out)) == list(range(1, 2 * CROWD + 1))
print(f"{CROWD} appends: in a row {in_a_row:.1f} s, at once {at_once:.1f} s")
