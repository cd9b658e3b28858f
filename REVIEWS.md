# Reviews

## 2027-01-08, at 06eba41: no bug found

### What was tried
- 2,500 random runs with extreme options, on maps from 1 by 1 to 32,767 long. None panicked or took
  over 4 s.
- 600 random pictures, checked on their pixels against a separate model of the wind. Streaks kept
  their spacing, had whole outlines, and stayed off calm air and missing data.
- 1,200 PNGs of every color type, depth, filter and interlacing, and 3,600 with damaged data. The
  good ones kept their colors, and none panicked.
- Odd numbers, titles and separators in the grid, 24 odd files of labels, and inputs given twice
  over. Each was read rightly or refused with a reason.
- `--out` as a link to an input, a FIFO, a full disk and a file that hits a size limit. Six runs onto
  one file at once, and the program piped into itself. No file was damaged.
- Smooth, rippled and noisy winds on an 8K map with `--outline 4` (7 s at most), a sheet of 360
  hours, and the largest map with `--outline 4` (128 s and 7.8 GB).

### Gaps that could hurt a user, for the owner to decide
README.md or NOTES.md names the first five, so they aren't counted as bugs. Each run exits with 0,
and has no warning unless one is given here. The map is 480 by 320, unless it's the example's.

1. **On a dark photo, unknown wind looks calm.** Draw `270/6 270/6 270/6 - 270/6` with `--outline 2`
   on a map that's all 1c3420. The streaks stand out, but the hatching on the right half is 173a6b
   and can hardly be seen. Dots have the same color. The warning is printed, but doesn't go with the
   picture. Should marks get an outline, or a color of their own?
2. **Bad data can be tinted as wind in range.** With `--spray 1,4.5`, `size 1 1` and `250/12` gets no
   tint. Cut short to `250/1`, it tints the whole map, and so does the missing-data code `-1,-1`.
   Should a grid with a size line have to end its last line?
3. **Strong wind can be left blank, which the legend calls calm.** `270/9 90/9` leaves a blank band
   29 pixels wide where the winds meet. In a grid of 481 by 321 points, make the left half `270/8`,
   and alternate `270/8` with `180/8` in the right half. That half has no streaks or dots, though its
   wind is never under 5.6 m/s. Should wind that turns sharply be dotted?
4. **A small unknown patch can get no hatching.** In a grid of 481 by 321 points, one `-` at column
   246 and row 120, counting from 0, changes no pixel. The warning still says "cross-hatched".
5. **Lost hours pass.** example/morning.txt, cut before `time Tue 08:00`, is drawn as three hours,
   without the ones in which the wind gets too strong. Its only warning is the whole file's.
6. **Wrong labels pass.** Without its last two bytes, example/towns.csv makes Thorn's label 1 pixel
   high, and `270/5` is drawn over that name on the example's map. A label that's wholly off the
   map, as from a map of another size, gets no warning either.
7. **The legend's tint is always shown over white.** It's 7fe3a7 there, and 0e7e38 on the dark map
   above. On an aerial photo, that could be taken for a green field.
