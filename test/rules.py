#!/usr/bin/env python3
"""Checks the rules in NOTES.md on the pixels that the built program writes."""
import math
import random

import pngs
from command import draw

WIDTH, HEIGHT = 320, 240
RED, GREEN = 0, 1
pngs.write("white.png", WIDTH, [b"\xff" * 3 * WIDTH] * HEIGHT)


def rows_of(forecast, *options, background="white.png"):
    """Returns the picture, with black streaks and red outlines."""
    draw(forecast, background, "--color", "000000", "--outline-color", "ff0000", *options)
    return pngs.read("out.png")


def ink_of(rows, channel=GREEN):
    """Returns how much of each inked pixel is covered, from 0 to 1. RED leaves out the outlines."""
    levels = (((x, y), row[3 * x + channel]) for y, row in enumerate(rows) for x in range(WIDTH))
    return {pixel: 1 - level / 255 for pixel, level in levels if level != 255}


def streaks_of(ink):
    """Splits the ink into groups of pixels that touch."""
    left, streaks = set(ink), []
    while left:
        streak = [left.pop()]
        for x, y in streak:
            touching = {(x + i, y + j) for i in (-1, 0, 1) for j in (-1, 0, 1)} & left
            left -= touching
            streak.extend(touching)
        streaks.append(streak)
    return streaks


def streaks_keep_their_spacing():
    for spacing, outline in ((1, 0), (4, 0), (11, 0), (1, 4), (7, 2)):
        options = ["--spacing", str(spacing), "--outline", str(outline)]
        streaks = streaks_of(ink_of(rows_of("9,3 2,-8 -4,1\n5,9 7,0 1,6", *options)))
        assert len(streaks) > 20
        owners = {pixel: index for index, streak in enumerate(streaks) for pixel in streak}
        too_close = [
            (i, j)
            for i in range(-spacing - 1, spacing + 2)
            for j in range(spacing + 2)
            if math.hypot(max(abs(i) - 1, 0), max(j - 1, 0)) < spacing
        ]
        for (x, y), owner in owners.items():
            assert all(owners.get((x + i, y + j), owner) == owner for i, j in too_close), (x, y)


def arrowheads_point_downwind():
    for degrees in range(0, 360, 45):
        # A wind from the north, at 0 degrees, blows down the picture.
        right, down = -math.sin(math.radians(degrees)), math.cos(math.radians(degrees))
        streaks = streaks_of(ink_of(rows_of(f"{degrees}/10")))
        assert len(streaks) > 10
        for streak in streaks:
            places = [(x * right + y * down, y * right - x * down) for x, y in streak]
            tip, middle = max(places)
            barb = max(places, key=lambda place: abs(place[1] - middle))
            assert abs(barb[1] - middle) > 4 and 9 < tip - barb[0] < 16, (degrees, streak[0])
            assert abs(min(places)[1] - middle) < 2, "the tail is straight behind the tip"


def gaps_and_labels_stay_clear():
    with open("towns.csv", "w") as file:
        file.write("name,x,y,width,height\nAshby,20,100,30,10\n")

    # The points are 40 pixels apart. The air is calm at x = 120, and missing from 200 to 280.
    ink = ink_of(rows_of("8,0 8,0 8,0 0,0 8,0 8,0 - 8,0 8,0", "--labels", "towns.csv"))
    hatching = {(x, y) for x in range(200, 280) for y in range(HEIGHT) if 0 in ((x + y) % 12, (x - y) % 12)}
    assert all(ink.get(pixel) == 1 for pixel in hatching)
    columns = {x for x, _ in ink.keys() - hatching}
    assert not columns & {*range(117, 123), *range(200, 280)}
    assert columns >= {10, 105, 135, 190, 300}
    assert not any(16 <= x < 54 and 96 <= y < 114 for x, y in ink)


def without_dots(ink):
    """A dot is 2 pixels wide, and 3 high with its edge."""
    streaks = [group for group in streaks_of(ink) if not all(x % 8 < 2 and y % 8 < 3 for x, y in group)]
    return {pixel: ink[pixel] for streak in streaks for pixel in streak}


def outlines_are_whole():
    with open("towns.csv", "w") as file:
        file.write("name,x,y,width,height\nAshby,120,100,30,10\n")

    for outline in (1, 2, 3, 4):
        options = ["--outline", str(outline), "--spacing", "1", "--labels", "towns.csv"]
        rows = rows_of("9,3 2,-8 -4,1\n5,9 7,0 0,0", *options)
        ink, fill = without_dots(ink_of(rows)), without_dots(ink_of(rows, RED))
        assert len(streaks_of(ink)) == len(streaks_of(fill)) > 20
        assert not any(116 <= x < 154 and 96 <= y < 114 for x, y in ink)

        # It's solid to within a pixel of its width, and under half covered past that width. A tail
        # fades out, so its point may be a pixel's diagonal past the last of its own color.
        offsets = [(i, j) for i in range(-5, 6) for j in range(-5, 6)]
        inner = [offset for offset in offsets if math.hypot(*offset) <= outline - 1]
        outer = [offset for offset in offsets if math.hypot(*offset) <= outline + math.sqrt(2)]
        for x, y in fill:
            assert all(ink.get((x + i, y + j)) == 1 for i, j in inner), (outline, x, y)
        for (x, y), share in ink.items():
            assert share < 0.5 or any((x + i, y + j) in fill for i, j in outer), (outline, x, y)


def width_shows_speed():
    def ink_per_length(speed):
        ink = ink_of(rows_of(f"270/{speed}"))
        length = sum(len({x for x, _ in streak}) for streak in streaks_of(ink))
        return sum(ink.values()) / length

    widths = [ink_per_length(speed) for speed in (1, 3, 6, 10)]
    assert all(faster > 1.3 * slower for slower, faster in zip(widths, widths[1:])), widths


def streaks_have_the_chosen_length():
    for length in (20, 40, 80):
        streaks = streaks_of(ink_of(rows_of("270/10", "--width", "1", "--length", str(length))))

        # An arrowhead is 5 pixels long. Each end may run on over a stretch of up to 28.
        bodies = sorted(max(streak)[0] - min(streak)[0] + 1 - 5 for streak in streaks)
        assert length / 2 <= bodies[len(bodies) // 2] <= length, (length, bodies)
        assert bodies[-1] <= length + 2 * min(length, 28), (length, bodies)


def the_rest_of_the_map_is_unchanged():
    rng = random.Random(1)
    noise = [bytes(rng.choices(range(0, 256, 15), k=3 * WIDTH)) for _ in range(HEIGHT)]
    pngs.write("noise.png", WIDTH, noise)
    ink = ink_of(rows_of("200/7"))
    for y, row in enumerate(rows_of("200/7", background="noise.png")):
        for i, level in enumerate(row):
            assert level == round(noise[y][i] * (1 - ink.get((i // 3, y), 0))), (i // 3, y)


streaks_keep_their_spacing()
arrowheads_point_downwind()
gaps_and_labels_stay_clear()
outlines_are_whole()
width_shows_speed()
streaks_have_the_chosen_length()
the_rest_of_the_map_is_unchanged()
