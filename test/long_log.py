#!/usr/bin/env python3
"""Gives the built program, $PROGRAM, a long log, and checks that its length and readers cost nothing.

Cost is counted in bytes read and written, which doesn't depend on how busy the machine is. Pass a
number of moves to try another size.
"""
import os

from helpers import deliver, run, size_argument, start, write

MOVES = size_argument(100)
ARTICLES = 20_000
SMALL = 1_000_000  # bytes, where the log has over a hundred times as many


def is_cheap(finished):
    return finished.bytes_read + finished.bytes_written < SMALL


os.makedirs("db/tree/j0")
for at in range(ARTICLES):
    write(f"db/tree/j0/{at:05}.xml", "")

run("init", "db")
deliver(1, [f"move j{at} j{at + 1}" for at in range(MOVES)])
run("apply", "db", "feed")
last = MOVES * ARTICLES

print("Neither a batch nor a look at the last entries goes through the older ones.")
deliver(2, [f"remove j{MOVES}/00000.xml"])
assert is_cheap(run("apply", "db", "feed"))
newest = run("log", "db", "--after", last - 1)
assert is_cheap(newest)
assert newest.lines() == [
    f"{last} batch 1: moved j{MOVES - 1}/19999.xml j{MOVES}/19999.xml",
    f"{last + 1} batch 2: withdrawn j{MOVES}/00000.xml",
]

print("A reader that has stalled holds nobody up, and still gets all that it asked for.")
with start("log", "db") as reader:
    assert reader.stdout.readline() == "1 batch 1: moved j0/00000.xml j1/00000.xml\n"
    deliver(3, [f"remove j{MOVES}/00001.xml"])
    run("apply", "db", "feed")
    run("trim", "db", 1)
    run("trim", "db", last)
    assert reader.poll() is None

    seen = 1
    for line in reader.stdout:
        seen += 1
        assert line.startswith(f"{seen} batch ")

assert reader.returncode == 0 and seen == last + 1

print("The trim freed the space.")
assert [line.split()[0] for line in run("log", "db").lines()] == [str(last + 1), str(last + 2)]
assert sum(entry.stat().st_size for entry in os.scandir("db/state") if entry.is_file()) < 1000
