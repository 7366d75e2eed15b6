#!/usr/bin/env python3
"""Kills $PROGRAM two thirds of the way through catching up, and checks that the status says how far
it got. Pass a number of batches to try another size.
"""
import hashlib
import os
import subprocess
import sys
import time

PROGRAM = os.environ["PROGRAM"]
BATCHES = int(sys.argv[1]) if len(sys.argv) > 1 else 60
CHANGES_PER_BATCH = 1000


def deliver(number):
    changes = "".join(f"add j{number}/{at}.xml new\n" for at in range(CHANGES_PER_BATCH))
    files = {"changes": changes, "new": f"from {number}"}
    files["SHA256SUMS"] = "".join(
        f"{hashlib.sha256(text.encode()).hexdigest()}  {name}\n" for name, text in files.items()
    )
    os.makedirs(f"feed/{number}")
    for name, text in files.items():
        with open(f"feed/{number}/{name}", "w") as file:
            file.write(text)


def run(*words):
    began = time.monotonic()
    output = subprocess.check_output([PROGRAM, *words], text=True, timeout=600)
    print(*words, f"took {time.monotonic() - began:.3f} s")
    return output.splitlines()


run("init", "db")
for number in range(1, BATCHES + 1):
    deliver(number)

seen = 2 * BATCHES // 3
with subprocess.Popen([PROGRAM, "apply", "db", "feed"], stdout=subprocess.PIPE, text=True) as child:
    assert f"batch {seen}: {CHANGES_PER_BATCH} applied, 0 skipped, 0 held\n" in child.stdout
    child.kill()

# It may have got further before the signal reached it. The next run shows where it stopped.
status = run("status", "db", "feed")
left = [int(line.split()[1].rstrip(":")) for line in run("apply", "db", "feed")]
complete = min(left, default=BATCHES + 1) - 1
assert complete >= seen

ready = [f"{len(left) * CHANGES_PER_BATCH:,} changes ready for the next apply"] if left else []
assert status == [f"complete through batch {complete}", *ready], status
