#!/usr/bin/env python3
"""Checks that edited office documents, compressed by another program, are traced to their editions."""
import os
import random
import struct
import subprocess
import zipfile

from files import write

rng = random.Random(1)
THEME = "".join(f'<color value="{rng.getrandbits(24):06x}"/>' for _ in range(3000))


def word():
    return "".join(rng.choices("abcdeilmnoprstuy", k=rng.randint(5, 16)))


def table(row_count):
    return [(word(), f"{rng.uniform(0, 9):.3f}") for _ in range(row_count)]


def save_workbook(path, rows, level=6):
    strings = sorted(name for name, _ in rows)
    cells = "".join(
        f'<row><c t="s"><v>{strings.index(name)}</v></c><c><v>{share}</v></c></row>'
        for name, share in rows
    )
    with zipfile.ZipFile(path, "w", zipfile.ZIP_DEFLATED, compresslevel=level) as out:
        out.writestr("xl/theme/theme1.xml", THEME)
        out.writestr("xl/worksheets/sheet1.xml", cells)
        out.writestr("xl/sharedStrings.xml", "".join(f"<si><t>{s}</t></si>" for s in strings))


HISTORY = b"market USA\nfinished folder shipped\nedition 1.xlsx\nedition 2.xlsx replaces 1.xlsx\n"
write("m/history.txt", HISTORY)
os.makedirs("t/USA")

first = table(40)
second = first[:20] + table(1) + first[21:]
save_workbook("m/1.xlsx", first)
save_workbook("m/2.xlsx", second)
save_workbook("t/USA/a", [("aaa", "1")] + first)  # This renumbers every shared text.
save_workbook("t/USA/b", second[:-3])
save_workbook("t/USA/c", first, level=0)  # The same text isn't an exact copy.
save_workbook("t/USA/invoice", table(40))  # Most of its bytes are the editions' theme.
with zipfile.ZipFile("t/USA/bomb", "w", zipfile.ZIP_DEFLATED) as bomb:
    bomb.writestr("xl/sharedStrings.xml", f"<si>{'x' * 1_000_000}</si>")
    bomb.writestr("xl/worksheets/sheet1.xml", '<c t="s"><v>0</v></c>' * 1_000_000)

# All of these 100,000 parts are the same 20 MB, which unpack to nothing.
name, packed = b"content.xml", b"\3\0".ljust(20_000_000, b"\0")
entry = struct.pack("<4s6xH8xIIH16x", b"PK\1\2", zipfile.ZIP_DEFLATED, len(packed), 0, len(name))
directory = (entry + name) * 100_000
with open("t/USA/overlapping", "wb") as overlapping:
    overlapping.write(b"PK\3\4".ljust(30, b"\0") + packed + directory)
    overlapping.write(struct.pack("<4s8xII2x", b"PK\5\6", len(directory), 30 + len(packed)))

command = [os.environ["PROGRAM"], "--apply", "m", "t"]
run = subprocess.run(command, capture_output=True, text=True, timeout=30)
*lines, summary = run.stdout.splitlines()
found = [(words[0], words[1], words[-1]) for words in map(str.split, lines)]
assert found == [
    ("edited", "t/USA/a:", "1.xlsx"),
    ("edited", "t/USA/b:", "2.xlsx"),
    ("edited", "t/USA/c:", "1.xlsx"),
], run
assert (run.returncode, summary, run.stderr) == (1, "3 edited", ""), run
