#!/usr/bin/env python3
"""Runs an exporter's whole drive through the program. Pass a number of buyers to try a larger one."""
import os
import random
import subprocess
import sys
import time

from files import read, write

BUYERS = int(sys.argv[1]) if len(sys.argv) > 1 else 300
PRODUCTS = 100
MARKETS = ["미국", "일본", "EU"]
# Only a development build prints this, and here it's just what should happen.
DEVELOPMENT_NOTICE = (
    "A saved file had other names (hard links), which still have the old contents."
    " (said once an hour)\n"
)
rng = random.Random(1)
written, expected = {}, {}


def add_file(path, contents, afterward=None):
    write(path, contents)
    written[path], expected[path] = contents, afterward or contents


def revised(contents):
    at = rng.randrange(len(contents))
    return contents[:at] + rng.randbytes(20) + contents[at + 10 :]


history = [f"market {market}" for market in MARKETS] + ["finished folder 선적완료"]
history += ["drive ../t", "records ../r", "skip folder .svn *백업*"]
os.mkdir("r")
for product in range(PRODUCTS + 1):
    size = 64 << 20 if product == PRODUCTS else 300_000 if product % 10 == 0 else 5000
    add_file(f"m/{product}", rng.randbytes(size))
    history.append(f"edition {product}")
    for market in MARKETS:
        add_file(f"m/{product}-{market}", revised(expected[f"m/{product}"]))
        history.append(f"edition {product}-{market} for {market} replaces {product}")
add_file("m/history.txt", "\n".join(history).encode())

edits = set()
for buyer in range(BUYERS):
    market = MARKETS[buyer % 3]
    folder = f"t/{market}/buyer {buyer}"
    os.makedirs(f"{folder}/선적완료")
    products = rng.sample(range(PRODUCTS), 5) + ([PRODUCTS] if buyer == 0 else [])
    for at, product in enumerate(products):
        old, new = expected[f"m/{product}"], expected[f"m/{product}-{market}"]
        add_file(f"{folder}/copy {at}", old, afterward=new)
        os.link(f"{folder}/copy {at}", f"{folder}/선적완료/copy {at}")
        written[f"{folder}/선적완료/copy {at}"] = expected[f"{folder}/선적완료/copy {at}"] = old
    add_file(f"{folder}/2025 백업/copy", expected[f"m/{products[0]}"])
    source = f"{products[0]}-{market}"
    add_file(f"{folder}/edited", expected[f"m/{source}"] + b"a note")
    edits.add((f"{folder}/edited", source))
    for at in range(20):
        add_file(f"{folder}/mail/{at}", rng.randbytes(rng.randrange(10_000)))


def apply(*options, exit_code):
    started = time.monotonic()
    command = [os.environ["PROGRAM"], "--apply", *options, "m", "t"]
    run = subprocess.run(command, capture_output=True, text=True)
    print(f"{len(expected)} files in {time.monotonic() - started:.1f} s")
    assert (run.returncode, run.stderr.replace(DEVELOPMENT_NOTICE, "")) == (exit_code, ""), run.stderr
    return run.stdout.splitlines()


def check_files(wanted):
    for top in "m", "t":
        for folder, _, names in os.walk(top):
            for name in names:
                path = f"{folder}/{name}"
                assert read(path) == wanted.pop(path), path
    assert not wanted


*lines, recorded, summary = apply(exit_code=1)
assert summary == f"{BUYERS * 5 + 1} replaced, {BUYERS} edited, {BUYERS} finished", summary
assert recorded == "recorded as run 1", recorded
assert edits == {(s[10:].split(":")[0], s.split()[-1]) for s in lines if s.startswith("edited")}
check_files(dict(expected))

assert apply("--undo", "1", exit_code=0)[-1] == f"{BUYERS * 5 + 1} restored"
check_files(written)
