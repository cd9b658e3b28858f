#!/usr/bin/env python3
"""Draws README.md's six hours, and checks each panel's tint against the forecast."""
import cmath
import math

import pngs
from command import EXAMPLE, draw

WIDTH, HEIGHT = 330, 100
TINTED, WHITE = bytes.fromhex("7fe3a7"), b"\xff" * 3

forecast = (EXAMPLE / "morning.txt").read_text()
pngs.write("white.png", WIDTH, [WHITE * WIDTH] * HEIGHT)
warnings = draw(forecast, "white.png", "--spray", "1,4.5")
assert "wind-streaks: Tue 06:00: the forecast is missing 1 point" in warnings
rows = pngs.read("out.png")
assert len(rows[0]) == 3 * (3 * WIDTH + 2 * 16)


def read_point(word):
    degrees, speed = map(float, word.split("/")) if word != "-" else (0, math.nan)
    return cmath.rect(speed, math.radians(degrees))


def leeway(grid, x, y):
    """Returns how far inside the range a place is, in m/s. It's not a number if the wind is unknown."""
    column, across = divmod(x * 3 / WIDTH, 1)
    parts = [
        grid[j][int(column) + i] * abs(1 - i - across) * abs(1 - j - y / HEIGHT) for i in (0, 1) for j in (0, 1)
    ]
    return min(abs(sum(parts)) - 1, 4.5 - sum(map(abs, parts)))


hours = forecast.split("\ntime ")[1:]
assert len(hours) == 6
for index, hour in enumerate(hours):
    grid = [[read_point(word) for word in line.split()] for line in hour.splitlines()[1:]]
    left, top = index % 3 * (WIDTH + 16), index // 3 * (32 + HEIGHT + 16) + 32
    for y in range(HEIGHT):
        for x in range(WIDTH):
            color = rows[top + y][3 * (left + x) : 3 * (left + x + 1)]
            least = min(leeway(grid, x + i, y + j) for i in (0, 0.999999) for j in (0, 1))
            assert color != TINTED or least > -0.001, (index, x, y)
            assert color != WHITE or not least > 0.002, (index, x, y)
