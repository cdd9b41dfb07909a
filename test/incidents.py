#!/usr/bin/env python3
# Makes the most incidents that a ring can have, each with thousands of opening events, beside a
# running feed, which then laps the ring. Set EVENTS and EQUIPMENT to measure another size.
import os
import random
import subprocess
import time

from ringlog import PROGRAM, run

EVENTS = int(os.environ.get("EVENTS", 6000))
EQUIPMENT = int(os.environ.get("EQUIPMENT", 3000))
names = [None]  # by event number
longest = {}


def timed_run(*arguments):
    began = time.monotonic()
    output = run(*arguments)
    longest[arguments[0]] = max(longest.get(arguments[0], 0), time.monotonic() - began)
    return output


def numbers(*arguments):
    return [int(line.split()[0]) for line in timed_run(*arguments).splitlines()]


def lap(label):
    began = time.monotonic()
    for _ in range(EVENTS // 1000):
        names.extend(f"S{random.randrange(EQUIPMENT)}" for _ in range(1000))
        feed.stdin.write("".join(f"signal {name} red\n" for name in names[-1000:]))
        feed.stdin.flush()
        assert [int(feed.stdout.readline()) for _ in range(1000)][-1] == len(names) - 1
    longest[label] = time.monotonic() - began


def state_after(last):
    return [number for _, number in sorted({names[number]: number for number in range(1, last + 1)}.items())]


timed_run("create", "ring", "--events", EVENTS)
firsts = range(EVENTS - 500, EVENTS, 10)
with subprocess.Popen([PROGRAM, "feed", "ring"], stdin=subprocess.PIPE, stdout=subprocess.PIPE, text=True) as feed:
    lap("first lap")
    for first in firsts:
        line = timed_run("incident", "ring", "draft", "--from", first, "--to", first + 1)
        assert line == f"pin draft {first}-{first + 1} opening {len(state_after(first - 1))}\n", line
        assert timed_run("rename", "ring", "draft", f"i{first}") == ""
    lap("second lap")

assert subprocess.run([PROGRAM, "incident", "ring", "more", "--from", str(2 * EVENTS)]).returncode == 1
kept = set()
for first in firsts:
    expected = sorted(state_after(first - 1)) + [first, first + 1]
    assert numbers("read", "ring", "--pin", f"i{first}") == expected
    assert numbers("state", "ring", "--to", first + 1) == state_after(first + 1)
    kept.update(expected)
assert f"\npinned {len(kept)}\n" in timed_run("status", "ring")
print(", ".join(f"{label} {seconds:.2f} s" for label, seconds in longest.items()))
