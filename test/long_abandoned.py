#!/usr/bin/env python3
"""Checks that $PROGRAM stays quick however much has been applied since a batch was abandoned, and
still knows all of it if that batch turns up. Pass a number of batches to try another size.
"""
import hashlib
import os
import shutil
import subprocess
import sys
import time

PROGRAM = os.environ["PROGRAM"]
BATCHES = int(sys.argv[1]) if len(sys.argv) > 1 else 100
CHANGES_PER_BATCH = 5000


def deliver(number, changes):
    files = {"changes": "".join(f"{change}\n" for change in changes), "new": f"from {number}"}
    files["SHA256SUMS"] = "".join(
        f"{hashlib.sha256(text.encode()).hexdigest()}  {name}\n" for name, text in files.items()
    )
    os.makedirs(f"feed/{number}", exist_ok=True)
    for name, text in files.items():
        with open(f"feed/{number}/{name}", "w") as file:
            file.write(text)


def bytes_read():
    """Linux adds a child's count to its parent's once it has been waited for."""
    with open("/proc/self/io") as file:
        return int(dict(line.split(": ") for line in file)["rchar"])


def run(*words, exit_code=0):
    """Returns all that the command printed, and how many bytes it read."""
    began, before = time.monotonic(), bytes_read()
    child = subprocess.run([PROGRAM, *words], capture_output=True, text=True, timeout=600)
    assert child.returncode == exit_code, child.stderr
    print(*words, f"took {time.monotonic() - began:.3f} s")
    return child.stdout + child.stderr, bytes_read() - before


# Withdrawals that find nothing are quick to make, and a late batch still mustn't undo them.
run("init", "db")
for number in range(2, BATCHES + 2):
    deliver(number, [f"remove j{number}/{at}.xml" for at in range(CHANGES_PER_BATCH)])
run("apply", "db", "feed")
shutil.rmtree("feed")
os.mkdir("feed")

output, loading_everything = run("abandon", "db", "1")
assert output == "batch 1: abandoned\n"
output, _ = run("apply", "db", "feed")
assert output.count(f"0 applied, {CHANGES_PER_BATCH} skipped, 0 held\n") == BATCHES

last = BATCHES + 2
deliver(last, ["add cell/1.xml new"])
output, small_batch = run("apply", "db", "feed")
assert output == f"batch {last}: received\nbatch {last}: 1 applied, 0 skipped, 0 held\n"
output, status = run("status", "db", "feed")
assert output == f"complete through batch {last}\nbatch 1 was abandoned\n"
assert max(small_batch, status) < loading_everything / 20

withdrawn = f"j{BATCHES + 1}/{CHANGES_PER_BATCH - 1}.xml"
deliver(1, ["add lancet/1.xml new", f"add {withdrawn} new"])
output, _ = run("apply", "db", "feed", exit_code=1)
assert output.endswith(f"batch {BATCHES + 1} has gone ahead: remove {withdrawn}\n")
assert os.listdir("db/tree") == ["cell"]

deliver(1, ["add lancet/1.xml new"])
output, _ = run("apply", "db", "feed")
assert output == "batch 1: received\nbatch 1: 1 applied, 0 skipped, 0 held\n"
assert run("status", "db", "feed")[0] == f"complete through batch {last}\n"
assert os.listdir("db/state/batches") == []
