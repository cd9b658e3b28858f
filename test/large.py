#!/usr/bin/env python3
"""Runs the built program on large maps and grids, and with each option at its limits."""
import math

import pngs
from command import draw

SIDE = 32767


def has_streaks(width, height, forecast, *options, sheet_width=None):
    """Draws on a plain map of this size, and checks the size of the picture."""
    pngs.write("map.png", width, [b"\xf0\xe6\xc8" * width] * height)
    warnings = draw(forecast, "map.png", *options)
    size = pngs.unpack("out.png")[:2]
    assert size[0] == sheet_width if sheet_width else size == (width, height)
    return "no streaks" not in warnings


def swirls(columns, rows):
    def point(x, y):
        return f"{4 + 7 * math.sin(y / 23):.1f},{7 * math.cos(x / 31):.1f}"

    return "\n".join(" ".join(point(x, y) for x in range(columns)) for y in range(rows))


# The whole world at a quarter of a degree, on an 8K map and on one that's coarser than the grid.
world = swirls(1440, 721)
assert has_streaks(7680, 4320, world)
assert has_streaks(720, 360, world)

assert has_streaks(SIDE, 100, "270/90", "--length", str(SIDE), "--top-speed", "200")
assert has_streaks(100, SIDE, "0/0.001", "--calm", "0", "--top-speed", "0.000001", "--length", "1")
assert has_streaks(2000, 2000, "45/9", "--spacing", str(SIDE), "--length", str(SIDE))
assert has_streaks(2000, 2000, "45/9", "--width", "200", "--length", str(SIDE))
assert has_streaks(1000, 1000, swirls(90, 90), "--spacing", "1", "--width", "1", "--length", "1")
assert not has_streaks(2000, 2000, "45/9", "--width", str(SIDE))
assert not has_streaks(7680, 4320, "240/8 300/8 - 240/8 300/8 " * 500, "--spacing", str(SIDE), "--width", str(SIDE))
assert not has_streaks(1, 1, "45/9")

# Sheets: of two such worlds, as wide as can be, of many hours, and with a huge legend.
assert has_streaks(3840, 2160, f"time a\n{world}\n" * 2, "--spray", "1,4.5", sheet_width=7696)
assert has_streaks(SIDE, 100, "270/90", "--spray", "0,90", sheet_width=SIDE)
assert not has_streaks(26, 1, "time a\n270/3\n" * 20000, "--columns", "780", sheet_width=32744)
assert has_streaks(3000, 2000, "45/9", "--spray", "0,90", "--width", "300", "--spacing", "2000", sheet_width=3000)

# The widest outline: on the 8K map, on the longest, widest and smallest streaks, and in a huge legend.
assert has_streaks(7680, 4320, world, "--outline", "4")
assert has_streaks(SIDE, 100, "270/90", "--length", str(SIDE), "--outline", "4")
assert has_streaks(1000, 1000, swirls(90, 90), "--spacing", "1", "--width", "1", "--length", "1", "--outline", "4")
assert has_streaks(3000, 2000, "45/9", "--spray", "0,90", "--width", "300", "--outline", "4", sheet_width=3000)

# Edges under marks all over the 8K map, with a thousand files of labels.
labels = []
for index in range(1000):
    with open(f"{index}.csv", "w") as file:
        file.write(f"x,y,width,height\n{7 * index},{4 * index},80,17\n")
    labels += ["--labels", f"{index}.csv"]
assert not has_streaks(7680, 4320, "270/5 270/5 -", "--width", str(SIDE), "--outline", "1", *labels)
