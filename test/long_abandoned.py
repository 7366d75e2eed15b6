#!/usr/bin/env python3
"""Checks that $PROGRAM stays quick however much has been applied since a batch was abandoned, and
still knows all of it if that batch turns up. Pass a number of batches to try another size.
"""
import os
import shutil

from helpers import deliver, run, size_argument

BATCHES = size_argument(100)
CHANGES_PER_BATCH = 5000

# Withdrawals that find nothing are quick to make, and a late batch still mustn't undo them.
run("init", "db")
for number in range(2, BATCHES + 2):
    deliver(number, [f"remove j{number}/{at}.xml" for at in range(CHANGES_PER_BATCH)])
run("apply", "db", "feed")
shutil.rmtree("feed")
os.mkdir("feed")

loading_everything = run("abandon", "db", 1)
assert loading_everything.all_output() == "batch 1: abandoned\n"
output = run("apply", "db", "feed").all_output()
assert output.count(f"0 applied, {CHANGES_PER_BATCH} skipped, 0 held\n") == BATCHES

last = BATCHES + 2
deliver(last, ["add cell/1.xml new"])
small = run("apply", "db", "feed")
assert small.all_output() == f"batch {last}: received\nbatch {last}: 1 applied, 0 skipped, 0 held\n"
status = run("status", "db", "feed")
assert status.all_output() == f"complete through batch {last}\nbatch 1 was abandoned\n"
assert max(small.bytes_read, status.bytes_read) < loading_everything.bytes_read / 20

withdrawn = f"j{BATCHES + 1}/{CHANGES_PER_BATCH - 1}.xml"
deliver(1, ["add lancet/1.xml new", f"add {withdrawn} new"])
refusal = run("apply", "db", "feed", exit_code=1).stderr
assert refusal.endswith(f"batch {BATCHES + 1} has gone ahead: remove {withdrawn}\n")
assert os.listdir("db/tree") == ["cell"]

deliver(1, ["add lancet/1.xml new"])
output = run("apply", "db", "feed").all_output()
assert output == "batch 1: received\nbatch 1: 1 applied, 0 skipped, 0 held\n"
assert run("status", "db", "feed").all_output() == f"complete through batch {last}\n"
assert os.listdir("db/state/batches") == []
