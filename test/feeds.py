#!/usr/bin/env python3
# Times a backlog in the built program: alone, beside a slow feed and beside a second backlog.
# Set EVENTS and BACKLOG to measure another size.
import os
import subprocess
import time

from ringlog import PROGRAM, run

EVENTS = int(os.environ.get("EVENTS", 300_000))
BACKLOG = int(os.environ.get("BACKLOG", 10_000))
FEED = [PROGRAM, "feed", "ring"]
numbers, waits = [], []


def feed_one():
    began = time.monotonic()
    slow.stdin.write(b"points P1 normal\n")
    numbers.append(int(slow.stdout.readline()))
    waits.append(time.monotonic() - began)


def time_backlogs(count, limit, meanwhile=lambda: None):
    began = time.monotonic()
    feeds = [subprocess.Popen(FEED, stdin=open("in"), stdout=open("out", "a")) for _ in range(count)]
    try:
        while any(feed.poll() is None for feed in feeds):
            assert time.monotonic() - began < limit, "the backlog crawled"
            meanwhile()
            time.sleep(0.1)
    finally:
        for feed in feeds:
            feed.kill()
    assert all(feed.wait() == 0 for feed in feeds)
    return time.monotonic() - began


run("create", "ring", "--events", EVENTS)
with open("in", "w") as file:
    file.write("signal S1 red\n" * BACKLOG)

# The 5 s are for other scripts, which run beside this one.
alone = time_backlogs(1, float("inf"))
with subprocess.Popen(FEED, stdin=subprocess.PIPE, stdout=subprocess.PIPE, bufsize=0) as slow:
    beside = time_backlogs(1, 3 * alone + 5, feed_one)
both = time_backlogs(2, 3 * 2 * alone + 5)

with open("out") as out:
    assert sorted(numbers + list(map(int, out))) == list(range(1, 4 * BACKLOG + len(waits) + 1))
print(f"alone {alone:.1f} s, beside a slow feed {beside:.1f} s, two {both:.1f} s, longest wait {max(waits):.2f} s")
