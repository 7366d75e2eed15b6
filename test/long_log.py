#!/usr/bin/env python3
"""Gives the built program, $PROGRAM, a long log, and checks that its length and readers cost nothing.

Cost is counted in bytes read and written, which doesn't depend on how busy the machine is. Pass a
number of moves to try another size.
"""
import hashlib
import os
import subprocess
import sys
import time

PROGRAM = os.environ["PROGRAM"]
MOVES = int(sys.argv[1]) if len(sys.argv) > 1 else 100
ARTICLES = 20_000
SMALL = 1_000_000  # bytes, where the log has over a hundred times as many


def deliver(number, changes):
    os.makedirs(f"feed/{number}")
    with open(f"feed/{number}/changes", "w") as file:
        file.write(changes)
    with open(f"feed/{number}/SHA256SUMS", "w") as file:
        print(f"{hashlib.sha256(changes.encode()).hexdigest()}  changes", file=file)


def bytes_moved():
    """Linux adds a child's counts to its parent's once it has been waited for."""
    with open("/proc/self/io") as file:
        counts = dict(line.split(": ") for line in file)
    return int(counts["rchar"]) + int(counts["wchar"])


def run(*words):
    """Returns the command's lines, and how many bytes it read and wrote."""
    began, before = time.monotonic(), bytes_moved()
    output = subprocess.check_output([PROGRAM, *map(str, words)], text=True, timeout=600)
    print(*words, f"took {time.monotonic() - began:.3f} s")
    return output.splitlines(), bytes_moved() - before


os.makedirs("db/tree/j0")
for at in range(ARTICLES):
    open(f"db/tree/j0/{at:05}.xml", "w").close()

run("init", "db")
deliver(1, "".join(f"move j{at} j{at + 1}\n" for at in range(MOVES)))
run("apply", "db", "feed")
last = MOVES * ARTICLES

print("Neither a batch nor a look at the last entries goes through the older ones.")
deliver(2, f"remove j{MOVES}/00000.xml\n")
assert run("apply", "db", "feed")[1] < SMALL
lines, cost = run("log", "db", "--after", last - 1)
assert cost < SMALL
assert lines == [
    f"{last} batch 1: moved j{MOVES - 1}/19999.xml j{MOVES}/19999.xml",
    f"{last + 1} batch 2: withdrawn j{MOVES}/00000.xml",
]

print("A reader that has stalled holds nobody up, and still gets all that it asked for.")
with subprocess.Popen([PROGRAM, "log", "db"], stdout=subprocess.PIPE, text=True) as reader:
    assert reader.stdout.readline() == "1 batch 1: moved j0/00000.xml j1/00000.xml\n"
    deliver(3, f"remove j{MOVES}/00001.xml\n")
    run("apply", "db", "feed")
    run("trim", "db", 1)
    run("trim", "db", last)
    assert reader.poll() is None

    seen = 1
    for line in reader.stdout:
        seen += 1
        assert line.startswith(f"{seen} batch ")

assert reader.returncode == 0 and seen == last + 1

print("The trim freed the space.")
assert [line.split()[0] for line in run("log", "db")[0]] == [str(last + 1), str(last + 2)]
assert sum(entry.stat().st_size for entry in os.scandir("db/state") if entry.is_file()) < 1000
