#!/usr/bin/env python3
"""Checks that $PROGRAM is quick with a path of thousands of names. Pass a depth to try another.

Cost is counted in processor time, which depends little on how busy the machine is.
"""
import os

from helpers import deliver, run, size_argument

DEPTH = size_argument(3000)
SECONDS = 20  # for each run. The slowest takes under 3.
DEEP = "d/" * (DEPTH - 1)
number = 0


def apply(change, *events):
    """Applies a batch of one change, and checks its entries. In all of them, … is the long part."""
    global number
    number += 1
    print(change, flush=True)
    deliver(number, [change.replace("…", DEEP)])
    run("apply", "db", "feed", cpu_seconds=SECONDS)
    entries = run("log", "db", cpu_seconds=SECONDS).lines()
    found = [line.split(": ", 1)[1] for line in entries if f" batch {number}: " in line]
    assert found == [event.replace("…", DEEP) for event in events]


run("init", "db")
apply("add d/…x f", "added d/…x")
apply("move d e", "moved d/…x e/…x")
apply("remove e", "withdrawn e/…x")

# Each kind of change, at the far end of the path, both where it's made and where it's skipped.
apply("replace a/…x f", "skipped replace a/…x: nothing is there")
apply("add a/…x f", "added a/…x")
apply("add a/…x f", "replaced a/…x")
apply("replace a/…x f", "replaced a/…x")
apply("add a/…x/…y f", "skipped add a/…x/…y: an article is where a folder has to be")
apply("remove a/…y/…z", "skipped remove a/…y/…z: nothing is there")
apply("move a/…x b/…y", "moved a/…x b/…y")
apply("move b/…y a/d", "skipped move b/…y a/d: its new name is taken")
apply("move b/… a/…z", "moved b/…y a/…z/y")
apply("remove a/…z", "withdrawn a/…z/y")
apply("add a/…x f", "added a/…x")
apply("remove b")
apply("remove a", "withdrawn a/…x")
assert os.listdir("db/tree") == os.listdir("db/state/batches") == []
