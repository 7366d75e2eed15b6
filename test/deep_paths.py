#!/usr/bin/env python3
"""Checks that $PROGRAM is quick with a path of thousands of names. Pass a depth to try another.

Cost is counted in processor time, which depends little on how busy the machine is.
"""
import hashlib
import os
import resource
import subprocess
import sys

PROGRAM = os.environ["PROGRAM"]
DEPTH = int(sys.argv[1]) if len(sys.argv) > 1 else 3000
SECONDS = 20  # for each run. The slowest takes under 3.
DEEP = "d/" * (DEPTH - 1)
number = 0


def limit_time():
    resource.setrlimit(resource.RLIMIT_CPU, (SECONDS, SECONDS))


def run(*words):
    return subprocess.check_output([PROGRAM, *words], text=True, preexec_fn=limit_time)


def apply(change, *events):
    """Applies a batch of one change, and checks its entries. In all of them, … is the long part."""
    global number
    number += 1
    print(change, flush=True)
    files = {"changes": change.replace("…", DEEP), "f": "text"}
    files["SHA256SUMS"] = "".join(
        f"{hashlib.sha256(text.encode()).hexdigest()}  {name}\n" for name, text in files.items()
    )
    os.makedirs(f"feed/{number}")
    for name, text in files.items():
        with open(f"feed/{number}/{name}", "w") as file:
            file.write(text)

    run("apply", "db", "feed")
    entries = run("log", "db").splitlines()
    found = [line.split(": ", 1)[1] for line in entries if f" batch {number}: " in line]
    assert found == [event.replace("…", DEEP) for event in events]


run("init", "db")
apply("add d/…x f", "added d/…x")
apply("move d e", "moved d/…x e/…x")
apply("remove e", "withdrawn e/…x")

# Each kind of change, at the far end of the path, both where it's made and where it's skipped.
apply("replace a/…x f", "skipped replace a/…x: nothing is there")
apply("add a/…x f", "added a/…x")
apply("add a/…x f", "replaced a/…x")
apply("replace a/…x f", "replaced a/…x")
apply("add a/…x/…y f", "skipped add a/…x/…y: an article is where a folder has to be")
apply("remove a/…y/…z", "skipped remove a/…y/…z: nothing is there")
apply("move a/…x b/…y", "moved a/…x b/…y")
apply("move b/…y a/d", "skipped move b/…y a/d: its new name is taken")
apply("move b/… a/…z", "moved b/…y a/…z/y")
apply("remove a/…z", "withdrawn a/…z/y")
apply("add a/…x f", "added a/…x")
apply("remove b")
apply("remove a", "withdrawn a/…x")
assert os.listdir("db/tree") == os.listdir("db/state/batches") == []
