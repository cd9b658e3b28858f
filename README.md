# Wind Drawn as Streaks

Draws a forecast's wind on a map, as evenly spaced, tapered streaks. Each ends in an arrowhead that
points downwind, and is wider where the wind is faster. Calm air, missing data and the space around
town names are left clear.

    stet build
    tmp/main example/wind.txt example/map.png --labels example/towns.csv -o tmp/wind.png
    echo 250/8 | tmp/main - example/map.png --spacing 12 --color aa2200 -o tmp/steady.png

| Option | Default | Meaning |
|-|-|-|
| `-o`, `--out` | | The PNG file to write, or `-` for standard output |
| `--labels` | | A CSV file of the town names' rectangles |
| `--padding` | 4 | Pixels left clear around each label |
| `--spacing` | 7 | The fewest clear pixels between two streaks |
| `--length` | 150 | Streaks are usually from half this many pixels long, up to this |
| `--width` | 6 | A streak's width at the top speed. It falls evenly to 1 pixel at no speed |
| `--top-speed` | 10 | The m/s at which streaks stop getting wider |
| `--calm` | 0.5 | The m/s up to which air is calm |
| `--color` | 173a6b | The streaks' color |

It exits with 2 for a bad option or input, and with 3 if the picture couldn't be written.

## Inputs

**The wind grid** is text, with a line for each row of points, north first. Its corners are the
map's corners, and the wind between points is interpolated. `#` starts a comment.

| A point | Means |
|-|-|
| `270/5.5` | From 270 degrees (the west), at 5.5 m/s |
| `3,-4` | 3 m/s toward the east and 4 toward the south: a weather model's u and v |
| `-` | Missing |

**The map** is a PNG of any kind, with north at the top, up to 32,767 pixels each way.

**The labels** say where the names are printed on the map. The columns `x`, `y`, `width` and
`height` are in pixels from its top left corner, and any others are ignored.

## How it works

`field` and `labels` mark calm air, missing data and names in a `bitmap`. `layout` picks a seed, and
`trace` follows the wind from it in 16.16 fixed point until the bitmap shows no room. `stroke` turns
that path into ink, and `occupancy` stamps a margin around the ink for later streaks to run into.

On four cores, the example takes 0.04 s. A grid of a million points takes 2 s and 240 MB on an 8K
map, and a minute and 8 GB on the largest.

## What's proved

- Ink is painted only once the occupancy bitmap has accepted it. The bitmap never accepts a pixel
  that's closer than the spacing to ink that it accepted earlier, or that was marked as an obstacle.
- Marking the labels sets exactly their rectangles and padding.
- The bitmap tests and sets exactly the pixels that it's asked to.
- The width that's chosen for a faster wind is never less than for a slower one.

**Checked as it runs:** that each traced streak's ink is accepted. If one weren't, the program would
stop without writing a picture.

**Only tested:** that arrowheads point downwind; finding the calm air and missing data; that those,
the labels and the spacing are passed to the bitmap; that streaks fill the map evenly, taper and
have the chosen width; that painting touches only the ink's own pixels; and reading and writing the
files. test/rules.py checks the spacing, arrowheads, gaps, labels and widths again on the pixels of
finished pictures.
