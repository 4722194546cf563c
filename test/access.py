#!/usr/bin/env python3
"""Checks on a real disk that a copy keeps its ACL, and doesn't take on its folder's."""
import errno
import os
import struct
import subprocess
import sys

from files import read, write, write_masters

ACCESS, DEFAULT = "system.posix_acl_access", "system.posix_acl_default"
NOBODY = 0xFFFFFFFF


def acl_that_admits(user):
    """Returns user::rw-, user:USER:rw-, group::r--, mask::rw-, other::--- as Linux stores it."""
    entries = [(1, 6, NOBODY), (2, 6, user), (4, 4, NOBODY), (16, 6, NOBODY), (32, 0, NOBODY)]
    return struct.pack("<I", 2) + b"".join(struct.pack("<HHI", *entry) for entry in entries)


def access_to(path):
    stat = os.stat(path)
    acl = os.getxattr(path, ACCESS) if ACCESS in os.listxattr(path) else None
    return stat.st_uid, stat.st_gid, stat.st_mode, acl


COPIES = ["t/USA/shared", "t/USA/private"]
HISTORY = b"market USA\nfinished folder shipped\nedition old\nedition new replaces old\n"
write_masters(HISTORY, old=b"old", new=b"new")
for path in COPIES:
    write(path, b"old")
    os.chmod(path, 0o640)

try:
    os.setxattr("t/USA/shared", ACCESS, acl_that_admits(1001))
    os.setxattr("t/USA", DEFAULT, acl_that_admits(1002))
except OSError as error:
    if error.errno != errno.EOPNOTSUPP:
        raise
    with open(os.environ["SKIP_FILE"], "w") as file:
        file.write("this disk has no ACLs")
    sys.exit(0)

before = [access_to(path) for path in COPIES]
run = subprocess.run([os.environ["PROGRAM"], "--apply", "m", "t"], capture_output=True, text=True)
assert (run.returncode, run.stdout.splitlines()[-1]) == (0, "2 replaced"), run
assert [access_to(path) for path in COPIES] == before
for path in COPIES:
    assert read(path) == b"new", path
