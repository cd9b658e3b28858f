# Reviews

## 2027-01-08, at 06eba41: no bug found

### What was tried
- 2,500 random runs with extreme options, on maps from 1 by 1 to 32,767 long. None panicked or took
  over 4 s.
- 600 random pictures, checked on their pixels against a separate model of the wind. Streaks kept
  their spacing, had whole outlines, and stayed off calm air and missing data.
- 1,200 PNGs of every color type, depth, filter and interlacing, and 3,600 with damaged data. The
  good ones kept their colors, and none panicked.
- Odd numbers, titles and separators in the grid, 24 odd files of labels, and inputs given twice
  over. Each was read rightly or refused with a reason.
- `--out` as a link to an input, a FIFO, a full disk and a file that hits a size limit. Six runs onto
  one file at once, and the program piped into itself. No file was damaged.
- Smooth, rippled and noisy winds on an 8K map with `--outline 4` (7 s at most), a sheet of 360
  hours, and the largest map with `--outline 4` (128 s and 7.8 GB).

### Gaps that could hurt a user, for the owner to decide
README.md or NOTES.md names the first five, so they aren't counted as bugs. Each run exits with 0,
and has no warning unless one is given here. The map is 480 by 320, unless it's the example's.

1. **On a dark photo, unknown wind looks calm.** Draw `270/6 270/6 270/6 - 270/6` with `--outline 2`
   on a map that's all 1c3420. The streaks stand out, but the hatching on the right half is 173a6b
   and can hardly be seen. Dots have the same color. The warning is printed, but doesn't go with the
   picture. Should marks get an outline, or a color of their own?
2. **Bad data can be tinted as wind in range.** With `--spray 1,4.5`, `size 1 1` and `250/12` gets no
   tint. Cut short to `250/1`, it tints the whole map, and so does the missing-data code `-1,-1`.
   Should a grid with a size line have to end its last line?
3. **Strong wind can be left blank, which the legend calls calm.** `270/9 90/9` leaves a blank band
   29 pixels wide where the winds meet. In a grid of 481 by 321 points, make the left half `270/8`,
   and alternate `270/8` with `180/8` in the right half. That half has no streaks or dots, though its
   wind is never under 5.6 m/s. Should wind that turns sharply be dotted?
4. **A small unknown patch can get no hatching.** In a grid of 481 by 321 points, one `-` at column
   246 and row 120, counting from 0, changes no pixel. The warning still says "cross-hatched".
5. **Lost hours pass.** example/morning.txt, cut before `time Tue 08:00`, is drawn as three hours,
   without the ones in which the wind gets too strong. Its only warning is the whole file's.
6. **Wrong labels pass.** Without its last two bytes, example/towns.csv makes Thorn's label 1 pixel
   high, and `270/5` is drawn over that name on the example's map. A label that's wholly off the
   map, as from a map of another size, gets no warning either.
7. **The legend's tint is always shown over white.** It's 7fe3a7 there, and 0e7e38 on the dark map
   above. On an aerial photo, that could be taken for a green field.

## 2027-01-08, at bee919a: one small bug

This review looked where the one above didn't.

### The bug: a pale yellow `--color` vanishes from the legend
- **Input.** `time 06:00` and `270/6 270/6 270/6 -`, with `--color ffffcc`, on a 480 by 320 map that's
  all 1c3420. A grower would choose such a color to make the hatching show on a dark photo, as
  README.md advises.
- **The right answer.** The legend's samples show. NOTES.md says, "If `--color` is nearly white, the
  legend's samples of it are on gray, so that they show."
- **What it did.** It drew them on white, at a contrast of 1.03 to 1, and exited with 0. The three
  streaks can hardly be seen, and "Wind unknown" has what looks like blank paper beside it. The map
  itself is right. `ffffc0` does the same. `ffffd0` gets the gray, and so does the far darker `d0d0d0`.

### What else was tried
- 600 random maps and sheets without an outline, against a build of d49d586, from before outlines.
  Every picture and warning was the same, byte for byte.
- The tint of 120 random grids against a separate model, and 584 steady winds at or just past a
  limit, from every side. No tint was out of range, and none was missing from wind well inside it.
- 40 random sheets, with titles read back from their pixels. Each panel, title and warning belonged
  to its own hour.
- The outline's width in 277 random pictures. It was never too thin. In all, 145 of its pixels were
  over N + 1 from the streak's own color, center to center. The furthest was N + 1.4, which is too
  slight to count.
- 150 PNGs with every zlib strategy, flushes, tiny chunks and another PNG inside or after them. All
  kept their pixels. A noisy photo of 578 MB, 16,000 pixels each way, took 34 s and 2.8 GB.
- 264 runs on a 4K map, with the longest streaks, in gusts, lanes of missing data and winds that
  meet or part. None took over 3 s.
- Four kinds of signal at five points in a run, pipes that stall for 75 s, closed streams, and odd
  options and file names. The output was always the old file or the whole new one.

### More gaps for the owner to decide
Each follows from a rule in README.md or NOTES.md, so they aren't counted as bugs. Each run exits
with 0, and has no warning unless one is given here. The map is 480 by 320, unless it's the example's.

8. **The taper can hide strong wind at the upwind edge.** Draw one row: `270/9`, and then twelve points of
   `270/3`. At 10 pixels from the west edge the wind is 7.5 m/s, but all 19 streaks there are at most
   2.4 pixels wide, and 13 are at most 1. That's no wider than the 3 m/s streaks get. Only `--spray`
   would show the danger.
9. **Hours without time lines are drawn as one map.** Put two rows of `270/3 270/3` under `# 06:00`,
   and two of `270/8 270/8` under `# 07:00`, as joining two files with no size lines would. With
   `--spray 1,4.5`, the north is tinted and the south isn't, which is true of neither hour.
10. **A second `--labels` drops the first.** With Ashby in one file and Millton in the next, `270/5`
    is drawn over Ashby's name on the example's map. Should that be refused, or both files be read?
11. **"The wind is never in the spraying range" can be untrue.** It's printed for a grid that's just
    `-`, whose wind is unknown. It's also printed for `270/1.5` with `--spray 1,4.5 --calm 2`, while
    the legend says "Wind in range: 1 to 4.5 m/s". Both also warn that no streaks were drawn.
