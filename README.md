# Wind Drawn as Streaks

This command is for growers who are deciding when to spray, and who find a picture of flowing air
easier to read than a table of directions. It takes a forecast's wind grid and a map, and draws the
wind on the map as evenly spaced, tapered streaks. Each streak ends in an arrowhead that points
downwind, and is wider where the wind is faster. Calm air and the space around town names are left
clear. It can also show several hours side by side, and tint the places where the wind is in a range
for spraying.

## Drawing a first map

Run these from the top of the project. They build the program, and draw the example's forecast as
tmp/wind.png.

    stet build
    tmp/main example/wind.txt example/map.png --labels example/towns.csv -o tmp/wind.png

The example's forecast lacks one point, so the top right corner is cross-hatched, and you'll see
this warning:

    wind-streaks: the forecast is missing 1 point, so some places are unknown (cross-hatched)

If you name the forecast as `-`, it's read from standard input. This draws a steady wind in red:

    echo 250/8 | tmp/main - example/map.png --spacing 12 --color aa2200 -o tmp/steady.png

Read [Limits](#limits) before you rely on a picture.

## Inputs

**The wind grid** is text, with a line for each row of points, north first. Its corners are the
map's corners, and the wind between points is interpolated. `#` starts a comment.

| A point | Means |
|-|-|
| `270/5.5` | From 270 degrees (the west), at 5.5 m/s |
| `3,-4` | 3 m/s toward the east and 4 toward the south: a weather model's u and v |
| `-` | Missing |

A grid may begin with `size COLUMNS ROWS`, as in `size 13 9`, and is then refused if its points
differ from that. Only blank lines and comments may come before it.

**Several hours** each come after a line such as `time Tue 06:00`, whose title is 1 to 24 printable
ASCII characters. Only blank lines and comments may come before the first. Each grid may have its
own size line, and all have to be the first one's size.

**The map** is a PNG of any kind, with north at the top.

**The labels** are optional. They're CSV files that say where the town names are already printed on
the map. The columns `x`, `y`, `width` and `height` are in pixels from its top left corner, and any
others are ignored. Every file that's given by `--labels` counts, and each has its own header. If
several are bad or missing, the first is reported.

## Options

Only `--out` is required, and it may not name any of the inputs.

| Option | Default | Meaning |
|-|-|-|
| `-o`, `--out` | | The PNG file to write, or `-` for standard output |
| `--labels` | | A CSV file of the town names' rectangles. Give it once for each file |
| `--padding` | 4 | Pixels left clear around each label |
| `--spacing` | 7 | The fewest clear pixels between two streaks |
| `--length` | 150 | Streaks are usually from half this many pixels long, up to this |
| `--width` | 6 | A streak's width at the top speed. It falls evenly to 1 pixel at no speed |
| `--top-speed` | 10 | The m/s at which streaks stop getting wider |
| `--calm` | 0.5 | The m/s up to which air is calm |
| `--color` | 173a6b | The color of the streaks and marks |
| `--outline` | 0 | The width of a band around each streak, from 0 to 4 pixels |
| `--outline-color` | ffffff | The color of that band, and of the marks' edges |
| `--spray` | | `LOW,HIGH`: tints the map where the wind is in this range, from 0 to 90 m/s |
| `--spray-color` | 00c850 | The color of the tint |
| `--columns` | 3 | How many hours go in each row |

The command exits with 2 for a bad option or input, and with 3 if the picture couldn't be written.
With `-o -`, a pipe that closes early ends it with 141.

## Where and when to spray

This command draws a morning's forecast, and tints the map where the wind is from 1 to 4.5 m/s.

    tmp/main example/morning.txt example/map.png --labels example/towns.csv --spray 1,4.5 -o tmp/morning.png

It draws these six hours, in two rows of three. The tint arrives from the west at 06:00, covers
nearly all of the map at 07:00, and has left to the east by 10:00.

    time Tue 05:00
    0/0      0/0      0/0      0/0
    250/0.8  0/0      0/0      0/0
    time Tue 06:00
    260/1.6  270/0.9  0/0      -
    250/2.2  255/1.4  270/0.6  0/0
    time Tue 07:00
    265/3.1  270/2.4  285/1.5  300/0.7
    250/3.6  255/3.0  270/2.1  280/1.3
    time Tue 08:00
    270/4.8  270/3.9  290/3.0  305/2.2
    250/5.6  255/4.6  275/3.5  285/2.8
    time Tue 09:00
    270/7.0  265/5.8  285/4.6  305/3.4
    255/7.8  255/6.7  275/5.3  290/4.2
    time Tue 10:00
    270/9.5  260/8.2  280/6.9  300/5.5
    255/9.8  260/8.8  275/7.4  290/6.3

**The sheet.** Each hour gets the whole map, under a strip 32 pixels high with its title in capitals.
The gaps are 16 pixels, or `--spacing` if that's more. An hour's warnings begin with its title.

**The tint** means that the forecast's wind is in range, and not that spraying is safe. It averages
the map with `--spray-color`, under the streaks and marks, in each pixel where all over that pixel:

- the wind is known, isn't calm, and is at least LOW, and
- the grid points' speeds, interpolated without their directions, come to at most HIGH. So strong
  winds that meet don't cancel into a place to spray.

Labels and their padding aren't tinted. If no hour has any tint, the last warning says so.

**The legend** is added below whenever there are time lines or `--spray`. It shows streaks at three
speeds, the marks, blank map and any tint. Its streaks and marks are on gray if `--color` is pale,
or if there's an outline and its color is pale. Otherwise they're on white. A color is pale if its
contrast with white is under 2 to 1, as WCAG measures it.

## Marks

Blank map reads as still air, so a place that has no streaks for another reason is marked, and the
command warns of it. Marks are exactly `--color`, and never go on a label or its padding. They move
no streak, and `--spacing` doesn't apply to them.

- **Cross-hatching: the wind is unknown.** A pixel with missing data anywhere in it is marked if
  x + y or x − y is a multiple of 12, counting from 0 at the top left. A missing point makes all
  four grid cells around it unknown.
- **Dots: the air is moving, but got no streaks.** It may keep changing direction, or there may be
  no room. Dots are 2 pixels square, one in every 8 each way. They go on the pixels that have no
  calm air or missing data, and no streak's ink within reach both across and down. The reach is
  2 × (`--spacing` + `--width`) + 8 pixels, which is 34 by default.

## On an aerial photo

Dark streaks vanish over woods and water, and pale ones over stubble. With an outline in a second
color, they show on both.

    tmp/main example/wind.txt example/map.png --labels example/towns.csv --outline 2 --outline-color ffe680 -o tmp/outlined.png

The band goes all the way round each streak, in the legend too, and lies on top of any tint. It's
outside the streak's own color, whose width shows the speed as before. It counts as part of the
streak, so it keeps `--spacing` and stays off calm air, missing data and labels. That leaves room
for fewer streaks.

With an outline of any width, hatching and dots get an edge, in the legend too: the pixel just below
each marked pixel becomes exactly `--outline-color`, on top of any tint, unless it's marked itself.
Hatching's edge goes only on missing data, a dot's only on moving air, and neither on a label or its
padding.

## Limits

**A picture can mislead in these ways.**

- A tail is thin at any speed, so strong wind at the map's upwind edge can look light.
- Blank map can still be windy within the dots' reach of a streak, around a label, or where the wind
  is nearly calm or turns sharply inside one pixel. Strong winds that meet head on cancel, and leave
  a blank band between them.
- A patch that's only a few pixels wide can fall between the hatching's lines or the dots. Missing
  data still gets its warning.
- Rounding may stretch a limit of the tint by 0.001 m/s. A pixel may go untinted where the wind
  turns sharply inside it, or is very nearly out of range.
- The legend shows the tint over white, so the tint is darker on a dark map.
- A mid-gray `--color` with a pale outline shows only by that outline in the legend.

**These mistakes in the inputs pass without a warning,** and what's misread may be tinted as in
range.

- A code for missing data passes as wind if it's no more than 90 m/s, as `-9,-9` is. Write `-` in
  its place.
- A grid that's cut short is caught only if it has a size line. Without one, a grid that has lost
  whole rows is stretched over the map. Even with one, a cut inside the very last point can pass, as
  `250/2` for `250/2.7`.
- A forecast that has lost whole hours from its end passes, with fewer panels.
- Hours that are joined with no time or size lines are drawn as one map.
- Labels that are cut short, or meant for another map, are used as they are.

**In two cases, the picture could replace an input.**

- On a system with no /dev/stdin, a file on standard input that's partly read, or open for writing
  too, isn't checked against `--out`.
- Where the shell sends `-o -` isn't checked against the inputs.

**Speeds and sizes are limited.**

- A point over 90 m/s is refused, since it's a code for missing data and not a wind.
- The map may be up to 32,767 pixels each way, and so may the finished picture.
- A picture is refused if a title or the legend doesn't fit. At the default `--width`, a map 320
  pixels wide is wide enough.
- On four cores, the example takes 0.04 s. A grid of a million points takes 2 s and 240 MB on an 8K
  map, and a minute and 8 GB on the largest, or 10 GB with `--spray`. The widest outline nearly
  doubles the time.

## What's proved

`stet prove` shows that the rules below hold of each hour's map in the picture that's handed to the
PNG writer. They hold for any options, and for the grids, labels and map as they were read. A
streak is drawn along a row of points, which are 2 pixels apart, or a third of `--width` if that's
more. Its pixels include its outline.

- **Spacing.** No pixel of one streak is closer than `--spacing` to any pixel of another.
- **Downwind.** Each arrowhead's heading is the forecast's at its base, to a hundredth of a degree,
  within about 15 degrees of the forecast's at its tip, and within about 30 in between.
- **Bends.** The wind turns by at most about 10 degrees from one of a streak's points to the next.
  In between, it's within about 30 degrees of the wind at one of them. That the streak's body runs
  along that wind is only tested.
- **Not on.** No streak changes a pixel that has calm air or missing data anywhere in it, or that's
  on a label or its padding. The only change to any of those is the hatching and its edge, on
  missing data.
- **Not across.** The line that joins a streak's points passes through none of those pixels. Where
  they cut off one part of the map from another, even by a diagonal line one pixel thin, no streak
  is in both parts, counting its arrowhead.
- **Colors.** Where a streak is solid, it ends up exactly `--color`. Where its outline is solid and
  clear of that color, it ends up exactly `--outline-color`. No tint, mark or other streak covers
  either. The colors of the smoothed edges are only tested, and a thin streak is mostly edge.
- **Marks.** Every pixel that should be hatched or dotted, as given under Marks, ends up `--color`.
  With an outline, every pixel of their edges ends up `--outline-color`. But a windy pixel gets no
  dot or dot's edge if it's mistaken for calm or missing. That this happens only in nearly calm or
  sharply turning wind is only tested.
- **The rest of the map.** A pixel is changed only if it's part of a streak, it should be marked or
  be a mark's edge, or its wind is in the spraying range.
- **Tint.** No pixel is tinted if it's on a label or its padding, or if the wind anywhere in it is
  unknown, calm or 0.001 m/s out of range. Both the wind and the grid's interpolated speeds are
  held to HIGH. That wind in range does get tinted is only tested.
- **Panels.** Each panel's map is whole, and exactly what that hour's grid gives alone. That the
  panels are in the right places, under the right titles, is only tested.
- **Labels.** The labels that are kept clear include all that were read from each file. Gathering the
  files' names from the command line is only tested.
- **Bad input.** Nothing is written until every input has been read and accepted. A grid is accepted
  only if it has the size that was read from its size line, and the first hour's size. Finding and
  reading size lines and time lines is only tested.
- **Speed.** Each of a streak's points has the forecast's speed there, and the width that's chosen
  for a faster wind is never less than for a slower one. That it's drawn at that width is only
  tested.

### Where the proofs stop

- Positions and winds are in fixed point, so "anywhere" means to 1/65,536 of a pixel, or of a grid
  cell if that's larger.
- The wind's direction is proved once in each pixel's length of a streak's middle line. It may
  differ to either side, even under the barbs, and a grid as fine as the map can turn in between.
- The speed is taken only at a streak's points.
- Shapes are shaded in floating point. The proofs say which pixels a streak may touch, and which
  heading its arrowhead is given. That it's drawn whole, solid in the middle, and like an arrow with
  that heading is only tested.
- A picture with marks and no streaks or tint would keep every rule above. Nor is it proved that a
  run finishes: sums and indexes are checked as it runs, and a failed check would stop it without
  saving a picture.

## What's only tested

`stet test --scripts` checks the following on examples and generated inputs, along with each job
that's called only tested above.

- Streaks fill the map evenly.
- The warnings are printed.
- The tint has the right color, and moves no streak.
- The sheet's layout, the titles and the legend are right, including which colors count as pale. The
  spacing is kept between panels, and between the legend's streaks.
- Streaks are smooth, taper, trail behind their arrowheads without hiding them, and have the chosen
  length.
- Every streak's outline goes all the way round, has the chosen width, and leaves the streak's own
  shape as it was. Without an outline, `--outline-color` does nothing.
- The options and the files are read rightly, and bad ones are refused. That includes turning
  compass directions, `--calm` and `--spray` into fixed point.
- The PNG is written rightly and doesn't replace an input, and a failed run damages no file.

test/rules.py checks the spacing, arrowheads, gaps, labels, outlines, widths and lengths again on
the pixels of finished pictures, and test/example.py checks the first example's. test/morning.py
checks the six hours' tint.

## Finding your way in the code

The modules are in src/, and NOTES.md lists the rules that they have to keep.

- `main` runs the command. `options` declares the command line, and `inputs` reads the files, with
  `hours`, `wind`, `labels` and png/ to parse them. `warnings` words what the user is told.
- `drawing` puts the picture together. For each hour it makes a `scene`, on which `spray` draws the
  tint, `streaks` the streaks, and `marks` the hatching and dots. `sheet`, `legend` and `font` draw
  what's around the maps.
- To place the streaks, `field` and `labels` record calm air, missing data and names in a `bitmap`.
  `layout` picks a seed, and `trace` follows the wind from it in 16.16 fixed point until the bitmap
  shows no room. A streak's room is a chain of overlapping circles. `stroke` draws inside those, and
  `occupancy` stamps a margin around the ink for later streaks to run into.
- `spray` finds the pixels to tint by the same search that finds calm air.

The claims behind what's proved are on `run` in `main`, the `draw_` functions in `drawing`,
`streaks`, `marks` and `spray`, `read_all_labels` in `inputs`, `parse_lines` in `wind` and `parse`
in `hours`. `crossing` and src/proofs/ hold only proofs.

A subject's tests are beside its module, as in src/marks.tests, even if they run the whole command.
They share the helpers in src/command.tests and src/pixels.tests. The scripts in test/ try the built
program, and the Python ones run it through test/command.py.
