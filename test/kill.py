#!/usr/bin/env python3
# Kills the built program at random moments as it laps a small ring, and checks what's left.
import os
import random
import subprocess
import time

from ringlog import PROGRAM, run

CAPACITY = 20


def events(first, count):
    return "".join(f"signal S{number} red\n" for number in range(first, first + count))


def held():
    lines = [line.split() for line in run("read", "ring").splitlines()]
    assert all(line[2:] == ["signal", f"S{line[0]}", "red"] for line in lines), lines
    return [int(line[0]) for line in lines]


run("create", "ring", "--events", CAPACITY)
run("feed", "ring", text=events(1, CAPACITY))
run("pin", "ring", "inquiry", "7", "9")
run("incident", "ring", "opened", "--from", "3", "--to", "3")
PINNED = [1, 2, 3, 7, 8, 9]
size = os.path.getsize("ring")
newest = CAPACITY

for _ in range(100):
    with open("in", "w") as file:
        file.write(events(newest + 1, 5000))
    with open("in") as source, open("out", "w") as sink:
        feed = subprocess.Popen([PROGRAM, "feed", "ring"], stdin=source, stdout=sink)
        time.sleep(random.uniform(0, 0.02))
        feed.kill()
        assert feed.wait() in (0, -9)

    with open("out") as file:
        acknowledged = [int(line) for line in file if line.endswith("\n")]
    assert acknowledged == list(range(newest + 1, newest + 1 + len(acknowledged))), acknowledged

    numbers = held()
    assert numbers[-1] >= newest + len(acknowledged), (numbers, acknowledged)
    newest = numbers[-1]
    unpinned = [number for number in range(1, newest + 1) if number not in PINNED]
    assert numbers == sorted(PINNED + unpinned[-(CAPACITY - len(PINNED)):]), numbers
    assert os.path.getsize("ring") == size

assert run("append", "ring", "signal", "S1", "red") == f"{newest + 1}\n"
