#!/usr/bin/env python3
"""Checks that late batches cost $PROGRAM about the same however much has gone ahead of them. Pass a
number of changes to go ahead, to try another size.

Cost is counted in the program's own processor time, which depends little on how busy the machine is.
"""
import os
import shutil

from helpers import deliver, run, size_argument, write

AHEAD = size_argument(300_000)
LATE = range(1, 1001)


def new_feed():
    shutil.rmtree("feed", ignore_errors=True)
    os.mkdir("feed")
    write("feed/index", "".join(f"{number} daily\n" for number in LATE))


def catch_up(name, late_change, exit_code=0):
    """Delivers the late batches to a copy of the database that's ahead, and to a new one."""
    new_feed()
    for number in LATE:
        deliver(number, [late_change(number)])
    run("init", f"{name}.new")
    in_order = run("apply", f"{name}.new", "feed").user_seconds
    shutil.copytree("ahead", name, copy_function=os.link)
    finished = run("apply", name, "feed", exit_code=exit_code)
    late = finished.user_seconds
    print(f"{name}: {late:.1f} s, against {in_order:.1f} s in order and {going_ahead:.1f} s to go ahead")
    assert late < 3 * (in_order + going_ahead)
    return finished


# Withdrawals that find nothing are quick to make, and count as having gone ahead.
new_feed()
run("init", "ahead")
for number in range(1001, 2001):
    deliver(number, [f"remove archive/{number}/{at}.xml" for at in range(AHEAD // 1000)])
going_ahead = run("apply", "ahead", "feed").user_seconds

catch_up("apart", lambda number: f"add daily/{number}.xml f")
assert len(os.listdir("apart/tree/daily")) == len(LATE)

catch_up("beside", lambda number: f"add archive/{1000 + number}/late.xml f")
assert len(os.listdir("beside/tree/archive")) == len(LATE)

# Refusals cost no more, whether each has one change in its way or all of them. Each names the first.
for name, change, in_the_way in [
    ("below", "add archive/2000/0.xml/x f", "2000 has gone ahead: remove archive/2000/0.xml"),
    ("above", "remove archive", "1001 has gone ahead: remove archive/1001/0.xml"),
]:
    finished = catch_up(
        name, lambda number: change if number % 10 else f"add daily/{number}.xml f", exit_code=1
    )
    refusals = finished.stderr.splitlines()
    assert len(refusals) == 900 and all(line.endswith(in_the_way) for line in refusals)
    assert finished.stdout.count("received") == 100
