#!/usr/bin/env python3
"""Draws README.md's first example, and checks its streaks and its marks."""
import os
import subprocess
import zlib

import pngs

EXAMPLE = os.path.join(os.path.dirname(__file__), "..", "example")


def draw(forecast, *options):
    command = [os.environ["PROGRAM"], forecast, f"{EXAMPLE}/map.png", "-o", "out.png", *options]
    run = subprocess.run(command, input=b"0/0", check=True, stderr=subprocess.PIPE)
    return pngs.read("out.png"), run.stderr.decode()


plain, _ = draw("-")
rows, warnings = draw(f"{EXAMPLE}/wind.txt", "--labels", f"{EXAMPLE}/towns.csv")
assert warnings == "wind-streaks: the forecast is missing 1 point, so some places are unknown (cross-hatched)\n"

# The missing point is the top right corner, and its cell is 80 pixels square.
corner = [slice(3 * x, 3 * x + 3) for x in range(880, 960)]
changed = [rows[y][at] for y in range(80) for at in corner if rows[y][at] != plain[y][at]]
assert changed == [bytes.fromhex("173a6b")] * 976

# Everywhere else there are only streaks. This changes if any of their pixels does.
rest = b"".join(row[: 3 * 880] if y < 80 else row for y, row in enumerate(rows))
assert zlib.crc32(rest) == 0x4d798e67

# Ashby is in one file, and the other towns are in another.
with open(f"{EXAMPLE}/towns.csv") as file:
    header, ashby, *others = file
for name, lines in (("ashby.csv", [ashby]), ("others.csv", others)):
    with open(name, "w") as file:
        file.writelines([header, *lines])
with open("steady.txt", "w") as file:
    file.write("270/5\n")
together = draw("steady.txt", "--labels", f"{EXAMPLE}/towns.csv")
for first, second in (("ashby.csv", "others.csv"), ("others.csv", "ashby.csv")):
    assert draw("steady.txt", "--labels", first, "--labels", second) == together
