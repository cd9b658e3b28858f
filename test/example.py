#!/usr/bin/env python3
"""Draws README.md's first example, and checks its streaks and its marks."""
import pathlib
import zlib

import pngs
from command import EXAMPLE, draw

MAP, TOWNS = EXAMPLE / "map.png", EXAMPLE / "towns.csv"

draw("0/0", MAP)
plain = pngs.read("out.png")
warnings = draw(EXAMPLE / "wind.txt", MAP, "--labels", TOWNS)
rows = pngs.read("out.png")
assert warnings == "wind-streaks: the forecast is missing 1 point, so some places are unknown (cross-hatched)\n"

# The missing point is the top right corner, and its cell is 80 pixels square.
corner = [slice(3 * x, 3 * x + 3) for x in range(880, 960)]
changed = [rows[y][at] for y in range(80) for at in corner if rows[y][at] != plain[y][at]]
assert changed == [bytes.fromhex("173a6b")] * 976

# Everywhere else there are only streaks. This changes if any of their pixels does.
rest = b"".join(row[: 3 * 880] if y < 80 else row for y, row in enumerate(rows))
assert zlib.crc32(rest) == 0x4d798e67

# Ashby is in one file, and the other towns are in another.
with open(TOWNS) as file:
    header, ashby, *others = file
for name, lines in (("ashby.csv", [ashby]), ("others.csv", others)):
    with open(name, "w") as file:
        file.writelines([header, *lines])
steady = pathlib.Path("steady.txt")
steady.write_text("270/5\n")
warnings = draw(steady, MAP, "--labels", TOWNS)
together = pngs.read("out.png")
for first, second in (("ashby.csv", "others.csv"), ("others.csv", "ashby.csv")):
    assert draw(steady, MAP, "--labels", first, "--labels", second) == warnings
    assert pngs.read("out.png") == together
