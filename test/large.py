#!/usr/bin/env python3
"""Delivers many changes out of order to the built program, $PROGRAM, and kills it now and then.

The tree has to end up as a plain in-order run over nested dictionaries makes it, and so does a
reader that follows the log between the kills. Pass a number of batches to try another size.
"""
import os
import random
import subprocess

from helpers import deliver, read, run, size_argument, start

BATCHES = size_argument(20)
CHANGES_PER_BATCH = 2000
JOURNALS = 20 * BATCHES
rng = random.Random(1)


def make_batch(number, tree):
    """Returns a batch's changes, and applies them to the tree: {journal: {article: contents}}."""
    changes = []
    journals = [f"j{rng.randrange(JOURNALS)}" for _ in range(40)]
    for at in range(CHANGES_PER_BATCH):
        journal, article, kind = rng.choice(journals), f"{rng.randrange(1000)}.xml", rng.random()
        path, file = f"{journal}/{article}", f"{number}.{at}"
        if kind < 0.005:
            to = f"j{JOURNALS + rng.randrange(JOURNALS)}"
            if to == journal:
                continue
            changes.append(("move", journal, to))
            journals.append(to)
            if journal in tree and to not in tree:
                tree[to] = tree.pop(journal)
        elif kind < 0.1:
            changes.append(("remove", path))
            tree.get(journal, {}).pop(article, None)
        elif kind < 0.2:
            changes.append(("replace", path, file))
            if article in tree.get(journal, {}):
                tree[journal][article] = file
        else:
            changes.append(("add", path, file))
            tree.setdefault(journal, {})[article] = file
    return changes


def publish(number):
    deliver(number, [" ".join(change) for change in batches[number]])


followed, last_seen = {}, 0


def follow_log():
    """Replays the new entries on {path: the batch that wrote it}, and trims them."""
    global last_seen
    for line in run("log", "db", "--after", last_seen).lines():
        number, _, batch, event, path, *rest = line.split()
        last_seen += 1
        assert int(number) == last_seen
        if event == "skipped":
            continue
        assert (path in followed) == (event != "added"), line
        if event == "moved":
            assert rest[0] not in followed, line
            followed[rest[0]] = followed.pop(path)
        elif event == "withdrawn":
            del followed[path]
        else:
            followed[path] = batch.rstrip(":")
    run("trim", "db", last_seen)


def apply_with_kills():
    """Sends each run SIGKILL a little later than the last, until one has time to finish."""
    kills, seconds = 0, 0.01
    while True:
        with start("apply", "db", "feed", stdout=subprocess.DEVNULL) as child:
            try:
                assert child.wait(seconds) == 0
                print(f"apply: finished after {kills} kills")
                return
            except subprocess.TimeoutExpired:
                child.kill()
        kills, seconds = kills + 1, seconds * 1.3
        follow_log()


expected = {}
batches = {number: make_batch(number, expected) for number in range(1, BATCHES + 1)}
late = [2, BATCHES // 2, BATCHES // 4]

os.mkdir("feed")
with open("feed/index", "w") as index:
    for number, changes in batches.items():
        touched = {change[1] for change in changes} | {c[2] for c in changes if c[0] == "move"}
        print(number, *sorted(touched), file=index)

run("init", "db")
for number in batches:
    if number not in late:
        publish(number)

run("apply", "db", "feed")
assert "batch 2 is missing, and blocks" in run("status", "db", "feed").stdout

for number in late:
    publish(number)
    apply_with_kills()

assert run("status", "db", "feed").stdout == f"complete through batch {BATCHES}\n"
assert run("apply", "db", "feed").stdout == ""

found = {
    journal: {name: read(f"db/tree/{journal}/{name}") for name in os.listdir(f"db/tree/{journal}")}
    for journal in os.listdir("db/tree")
}
assert found == expected
follow_log()
assert followed == {
    f"{journal}/{name}": contents.split(".")[0]
    for journal, articles in found.items()
    for name, contents in articles.items()
}
assert os.listdir("db/state/batches") == []
print(f"{sum(map(len, found.values()))} articles are as expected")
