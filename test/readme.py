#!/usr/bin/env python3
"""Checks that the example in README.md runs as shown."""
import os
import re
import subprocess

from files import read

README = read(os.path.join(os.path.dirname(__file__), "..", "README.md")).decode()
# Only a development build prints this, when it replaces the example's hard link.
DEVELOPMENT_NOTICE = r"A saved file had other names .*\n"

os.symlink(os.environ["PROGRAM"], "supersede")
[setup] = re.findall(r"```sh\n(.*?)```", README, re.DOTALL)
subprocess.run(["sh", "-ec", setup], check=True)

session = "".join(re.findall(r"```console\n(.*?)```", README, re.DOTALL))
steps = re.findall(r"^\$ (.*)\n((?:[^$\n].*\n)*)", session, re.MULTILINE)
assert steps
for command, shown in steps:
    run = subprocess.run(command, shell=True, capture_output=True, text=True)
    assert (run.stdout, re.sub(DEVELOPMENT_NOTICE, "", run.stderr)) == (shown, ""), run
