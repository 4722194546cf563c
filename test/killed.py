#!/usr/bin/env python3
"""Runs applies at the same time on a real disk, kills one, and undoes each by its record."""
import json
import os
import subprocess

from files import read, write, write_masters

PROGRAM = os.environ["PROGRAM"]
HISTORY = b"""market USA
finished folder shipped
drive ../t
records ../r
edition old
edition new replaces old
"""
PARTS = ["a", "b", "c"]
COPIES = {part: [f"t/USA/{part}/{at // 2}/{at % 2}" for at in range(600)] for part in PARTS}

os.mkdir("r")
write_masters(HISTORY, old=b"old", new=b"new")
for part in PARTS:
    for path in COPIES[part]:
        write(path, b"old")

killed, *others = [
    subprocess.Popen([PROGRAM, "--apply", "m", f"t/USA/{part}"], stdout=subprocess.PIPE, text=True)
    for part in PARTS
]
assert killed.stdout.readline().startswith("replaced")
killed.kill()
killed.wait()

numbers = {}
for part, run in zip(PARTS[1:], others):
    *_, recorded, summary = run.communicate()[0].splitlines()
    assert (run.returncode, summary) == (0, "600 replaced"), summary
    numbers[part] = recorded.removeprefix("recorded as run ")
    entries = read(f"r/{numbers[part]}.txt").splitlines()[1:-1]
    assert sorted("t/" + json.loads(entry)["path"] for entry in entries) == sorted(COPIES[part])
[numbers["a"]] = {"1", "2", "3"} - set(numbers.values())

for part in PARTS:
    replaced_count = sum(read(path) == b"new" for path in COPIES[part])
    command = [PROGRAM, "--apply", "--undo", numbers[part], "m", "t"]
    run = subprocess.run(command, capture_output=True, text=True)
    assert (run.returncode, run.stdout.count("restored  t/")) == (0, replaced_count), run
    assert all(read(path) == b"old" for path in COPIES[part])
assert sum(len(names) for _, _, names in os.walk("t")) == 1800
