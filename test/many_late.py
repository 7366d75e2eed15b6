#!/usr/bin/env python3
"""Checks that late batches cost $PROGRAM about the same however much has gone ahead of them. Pass a
number of changes to go ahead, to try another size.

Cost is counted in the program's own processor time, which depends little on how busy the machine is.
"""
import hashlib
import os
import resource
import shutil
import subprocess
import sys

PROGRAM = os.environ["PROGRAM"]
AHEAD = int(sys.argv[1]) if len(sys.argv) > 1 else 300_000
LATE = range(1, 1001)


def deliver(number, changes):
    files = {"changes": "".join(f"{change}\n" for change in changes), "f": f"from {number}"}
    files["SHA256SUMS"] = "".join(
        f"{hashlib.sha256(text.encode()).hexdigest()}  {name}\n" for name, text in files.items()
    )
    os.makedirs(f"feed/{number}")
    for name, text in files.items():
        with open(f"feed/{number}/{name}", "w") as file:
            file.write(text)


def run(*words):
    """Returns the finished command, and its cost."""
    before = resource.getrusage(resource.RUSAGE_CHILDREN).ru_utime
    child = subprocess.run([PROGRAM, *words], capture_output=True, text=True, timeout=600)
    assert child.returncode < 2, child.stderr
    return child, resource.getrusage(resource.RUSAGE_CHILDREN).ru_utime - before


def new_feed():
    shutil.rmtree("feed", ignore_errors=True)
    os.mkdir("feed")
    with open("feed/index", "w") as index:
        index.writelines(f"{number} daily\n" for number in LATE)


def catch_up(name, late_change):
    """Delivers the late batches to a copy of the database that's ahead, and to a new one."""
    new_feed()
    for number in LATE:
        deliver(number, [late_change(number)])
    run("init", f"{name}.new")
    _, in_order = run("apply", f"{name}.new", "feed")
    shutil.copytree("ahead", name, copy_function=os.link)
    child, late = run("apply", name, "feed")
    print(f"{name}: {late:.1f} s, against {in_order:.1f} s in order and {going_ahead:.1f} s to go ahead")
    assert late < 3 * (in_order + going_ahead)
    return child


# Withdrawals that find nothing are quick to make, and count as having gone ahead.
new_feed()
run("init", "ahead")
for number in range(1001, 2001):
    deliver(number, [f"remove archive/{number}/{at}.xml" for at in range(AHEAD // 1000)])
_, going_ahead = run("apply", "ahead", "feed")

child = catch_up("apart", lambda number: f"add daily/{number}.xml f")
assert child.returncode == 0 and len(os.listdir("apart/tree/daily")) == len(LATE)

child = catch_up("beside", lambda number: f"add archive/{1000 + number}/late.xml f")
assert child.returncode == 0 and len(os.listdir("beside/tree/archive")) == len(LATE)

# Refusals cost no more, whether each has one change in its way or all of them. Each names the first.
for name, change, in_the_way in [
    ("below", "add archive/2000/0.xml/x f", "2000 has gone ahead: remove archive/2000/0.xml"),
    ("above", "remove archive", "1001 has gone ahead: remove archive/1001/0.xml"),
]:
    child = catch_up(name, lambda number: change if number % 10 else f"add daily/{number}.xml f")
    refusals = child.stderr.splitlines()
    assert len(refusals) == 900 and all(line.endswith(in_the_way) for line in refusals)
    assert child.stdout.count("received") == 100
