#!/usr/bin/env python3
"""Kills $PROGRAM two thirds of the way through catching up, and checks that the status says how far
it got. Pass a number of batches to try another size.
"""
from helpers import deliver, run, size_argument, start

BATCHES = size_argument(60)
CHANGES_PER_BATCH = 1000

run("init", "db")
for number in range(1, BATCHES + 1):
    deliver(number, [f"add j{number}/{at}.xml new" for at in range(CHANGES_PER_BATCH)])

seen = 2 * BATCHES // 3
with start("apply", "db", "feed") as child:
    assert f"batch {seen}: {CHANGES_PER_BATCH} applied, 0 skipped, 0 held\n" in child.stdout
    child.kill()

# It may have got further before the signal reached it. The next run shows where it stopped.
status = run("status", "db", "feed").lines()
left = [int(line.split()[1].rstrip(":")) for line in run("apply", "db", "feed").lines()]
complete = min(left, default=BATCHES + 1) - 1
assert complete >= seen

ready = [f"{len(left) * CHANGES_PER_BATCH:,} changes ready for the next apply"] if left else []
assert status == [f"complete through batch {complete}", *ready], status
