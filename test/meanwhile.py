#!/usr/bin/env python3
"""Renames shipments, saves files and stalls an upload during runs on a real disk."""
import fcntl
import os
import subprocess
import tempfile
import time

from files import read, write, write_masters

PROGRAM = os.environ["PROGRAM"]
HISTORY = b"market USA US\nfinished folder *shipped*\nedition old\nedition new replaces old\n"
TOP = os.getcwd()


def begin_case(copy):
    os.chdir(tempfile.mkdtemp(dir=TOP))
    write_masters(HISTORY, old=b"old\n", new=b"new\nedition\n")
    write(copy, b"old\n")


def start(*arguments):
    pipe = subprocess.PIPE
    return subprocess.Popen([PROGRAM, *arguments], stdout=pipe, stderr=pipe, text=True)


def finish(run):
    stdout, stderr = run.communicate(timeout=60)
    return run.returncode, stdout, stderr


# TREE becomes a shipment, and is made again, once the run has begun to write there.
begin_case("t/Acme_US/1/a")
write("t/Acme_US/2/a", b"old\n")
lock = os.open("t/Acme_US/2", os.O_RDONLY)
fcntl.flock(lock, fcntl.LOCK_EX)
run = start("--apply", "m", "t/Acme_US")
while run.poll() is None and read("t/Acme_US/1/a") == b"old\n":
    time.sleep(0.01)
os.rename("t/Acme_US", "t/Acme_US shipped")
os.mkdir("t/Acme_US")
os.close(lock)
code, stdout, _ = finish(run)
assert (code, stdout.splitlines()[-1]) == (3, "1 replaced, 1 failed"), stdout
assert read("t/Acme_US shipped/2/a") == b"old\n"

# A shipment with a link is renamed, or moved to where the search has been, at several moments.
begin_case("t/US/a")
for at in range(40_000):
    os.makedirs(f"t/Zeta/{at // 100}/{at % 100}")
shipment = "t/US/PO1 shipped"
os.mkdir(shipment)
os.symlink("../../US/a", f"{shipment}/a")
for delay, to in [(0.1, "t/US/PO1 shipped paid"), (0.03, "t/Zeta/shipped"), (0.1, "t/US/shipped")]:
    run = start("--apply", "m", "t")
    time.sleep(delay)
    os.rename(shipment, to)
    shipment = to
    code, stdout, _ = finish(run)
    assert code != 0 and read(f"{shipment}/a") == b"old\n", stdout

# A colleague keeps saving files, as an editor does.
write("t/US/b", b"old\n")
run = start("--apply", "m", "t")
while run.poll() is None:
    for folder in "t", "t/US", shipment:
        write(f"{folder}/~invoice", b"1,000 jars of snail cream, by sea\n")
        os.rename(f"{folder}/~invoice", f"{folder}/invoice")
    time.sleep(0.001)
code, stdout, _ = finish(run)
assert (code, stdout.splitlines()[-1]) == (1, "1 replaced, 1 linked, 1 finished"), stdout

# An upload stalls, and then ends.
begin_case("t/US/a")
with open("m/new", "wb", buffering=0) as upload:
    upload.write(b"new\n")
    code, stdout, stderr = finish(start("--apply", "m", "t"))
    assert (code, stdout) == (2, "") and "m/new" in stderr and read("t/US/a") == b"old\n", stderr
    upload.write(b"edition\n")
with open("m/new", "rb"):
    assert finish(start("--apply", "m", "t"))[0] == 0 and read("t/US/a") == b"new\nedition\n"
