#!/usr/bin/env python3
# Logs events with the built program while loops of `status` run without a pause, and prints the
# longest waits. Set EVENTS, LOOPS and LOGGED to measure another size.
import os
import random
import select
import subprocess
import threading
import time

from ringlog import PROGRAM, run

EVENTS = int(os.environ.get("EVENTS", 100_000))
LOOPS = int(os.environ.get("LOOPS", 6))
LOGGED = int(os.environ.get("LOGGED", 10))
PATIENCE = 30  # The loops never stop by themselves, so an event that they hold up runs into this.


def timed(work):
    began = time.monotonic()
    work()
    return time.monotonic() - began


def keep_reading():
    try:
        while not stop.is_set():
            reads.append(timed(lambda: run("status", "ring", timeout=PATIENCE)))
    except subprocess.SubprocessError as error:
        failures.append(error)


def feed_one():
    feed.stdin.write(b"signal S1 red\n")
    assert select.select([feed.stdout], [], [], PATIENCE)[0], "the readers held up the feed"
    assert feed.stdout.readline().strip().isdigit()


def longest(work):
    times = []
    for _ in range(LOGGED):
        time.sleep(random.uniform(0, 0.2))
        times.append(timed(work))
    return max(times)


if not os.path.exists("ring"):
    run("create", "ring", "--events", EVENTS, timeout=PATIENCE)
feed = subprocess.Popen([PROGRAM, "feed", "ring"], stdin=subprocess.PIPE, stdout=subprocess.PIPE, bufsize=0)
stop, reads, failures = threading.Event(), [], []
loops = [threading.Thread(target=keep_reading) for _ in range(LOOPS)]
try:
    feed_one()
    for loop in loops:
        loop.start()
    fed = longest(feed_one)
    appended = longest(lambda: run("append", "ring", "signal", "S1", "green", timeout=PATIENCE))
finally:
    stop.set()
    feed.kill()
    feed.wait()

for loop in loops:
    loop.join()
assert reads and not failures, failures
assert os.listdir(".") == ["ring"]
print(f"{LOOPS} loops: feed {fed:.2f} s, append {appended:.2f} s, status {max(reads):.2f} s")
