# Notes

## Open questions
None.

## Rules that must always hold
A streak here means every pixel that has any of its ink, with its arrowhead and its outline.

1. Separate streaks never come closer than the chosen pixel spacing, even between panels or in the
   legend.
2. Every arrowhead points downwind, along its middle line.
3. No streak is drawn on or across calm air, missing data, a town name in any file of labels, or the
   padding around a name. Nothing else changes those pixels either, but for the hatching and its
   edge, on missing data that's clear of names and padding.
4. Faster wind is never drawn narrower than slower wind, at the same place along a streak.
5. With an outline, every streak has the whole of it, all the way round, and it never hides a
   streak's own color.
6. Missing data is cross-hatched, and wind that's out of every streak's reach is dotted. With an
   outline, the pixel just below each marked one is exactly `--outline-color`, unless it's marked
   itself. On a map, hatching and its edge go only on missing data, dots and theirs only on moving
   air, and neither where rule 3 forbids it. No mark or edge moves a streak or another mark.
7. Tint is never on wind that's out of range, calm or unknown, though rounding may stretch a limit
   by 0.001 m/s. Strong winds that meet never cancel into a place to spray. The tint is called wind
   in range, and never safe.
8. Where there's no streak, mark, mark's edge or tint, the map is unchanged.
9. Each panel's map is exactly what that hour's grid gives alone, with the same options. Nothing on
   a sheet is cut off or overlaps.
10. A bad input, such as a grid that disagrees with its size line, is refused with a reason and
    never drawn. A failed run damages no file.
11. The file that `--out` names is never one of the inputs. That counts every file of labels, and a
    file on standard input, however it was opened and however much of it has been read. README.md's
    limits give the one exception, on a system with no /dev/stdin.

## Other rules

### Options and inputs
- If an option other than `--labels` is given twice, the last one counts.
- `--calm` and `--top-speed` go up to 200 m/s, and `--top-speed` has to be above `--calm`.
- `--spray-color` does nothing without `--spray`, and nor does `--columns` without time lines.
- `--outline-color` may be the same as `--color`, though the streaks then just look wider.
- A line of the grid ends with LF, CR LF or CR.
- A size line's numbers are plain digits, so `+13` and `13.0` are refused with the line's number. So
  is a second size line, and a number that's too large for 64 bits.
- A time line is one whose first word is `time`, in small letters. Titles may repeat, and aren't
  read as times.
- Only one mistake is reported. `--out` is compared with the inputs first, and then the forecast,
  the labels and the map are read in that order. In a forecast, anything before the first time line
  comes first, and then the first hour that has a mistake.

### Streaks
- The spacing is measured between the nearest edges of two pixels. It's a minimum: streaks that run
  side by side are further apart, to leave room for their arrowheads.
- The width scale doesn't adapt to the forecast, so pictures of different days can be compared.
- A streak is cut back until the wind under its arrowhead's front, as at its tip, is within 15
  degrees of the wind at its base. Where the wind drops quickly, it's also cut back until its barbs
  stand out from the body behind them.
- A streak also ends at the map's edge, at a bend of over 10 degrees in one step, before its middle
  line meets wind that's over 30 degrees off, and once it has turned a right angle from its seed. So
  the very middle of an eddy may have none, and so may a space too small for one.
- A streak may run past `--length` to fill a stretch that's too short for another. Length says
  nothing about speed.
- A streak that's shorter than it is wide has a round tail.
- A streak needs room for its outline, at the map's edge too, so an outline moves the streaks. It
  stays solid where the streak's own color fades out at its tail, and is round behind it.

### Calm air, marks and tint
- A pixel is calm if the air is calm anywhere in it.
- A pixel that only touches the edge of an unknown cell has no missing data in it.
- The dots' reach is measured from the outside of an outline, and doesn't grow with it. So at a
  small `--spacing`, an outline can bring dots where there were none.
- Tint that's hidden under a streak or a mark still counts as tint. Wind that's in range only under
  labels doesn't, so it gets the warning that no place is tinted.

### The picture
- The same inputs always give the same picture.
- A picture with no streaks is still written, with a warning. That comes after the warnings of
  missing data and of dots.
- The legend's speeds are rounded to five decimal places. Its sample streaks ignore `--length`, and
  are drawn even at a speed that `--calm` makes calm.
- The result is 8-bit RGB. Transparent parts of the map become white, and its color profile and
  other metadata are dropped.
