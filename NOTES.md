# Notes

## Open questions
None.

## Rules that must always hold
1. Separate streaks never come closer than the chosen pixel spacing. That counts every pixel with
   any ink on it, arrowheads included, and holds between panels and in the legend too.
2. Every arrowhead points downwind, along its middle line.
3. No streak is drawn on or across calm air or missing data.
4. No streak is drawn on or across a town name in any file of labels, or the space around it.
5. Faster wind is never drawn narrower than slower wind, at the same place along a streak.
6. Where there's no streak, mark, mark's edge or tint, the map is unchanged.
7. A bad input is refused with a reason, and a failed run damages no file.
8. Missing data is cross-hatched, and wind that's out of every streak's reach is dotted. On a map,
   hatching and its edge are only on missing data, and dots and theirs only on moving air.
9. Labels, their padding, and pixels that have calm air and no missing data are never changed.
10. A grid that disagrees with its size line is never drawn.
11. Tint is never on wind that's out of range, calm or unknown. Rounding may stretch a limit by
    0.001 m/s. Strong winds that meet never cancel into a place to spray.
12. Each panel's map is exactly what that hour's grid gives alone, with the same options.
13. Nothing on a sheet is cut off or overlaps.
14. The tint is called wind in range, and never safe.
15. With an outline, every streak has the whole of it, all the way round. It's part of the streak's
    ink, so rules 1, 3, 4, 9 and 13 hold of it too.
16. An outline never hides a streak's own color.
17. Without `--outline`, or with `--outline 0`, the outline's options change no picture or warning.
18. With an outline, the pixel just below each marked one is exactly `--outline-color`, unless it's
    marked itself, or rule 8 or 9 keeps it clear. That edge moves no streak or mark.
19. The file that `--out` names is never one of the inputs. That counts every file of labels, and a
    file on standard input, however it was opened and however much of it has been read.

## Other rules
- The spacing is measured between the nearest edges of two pixels. It's a minimum: streaks that run
  side by side are further apart, to leave room for their arrowheads.
- A line of the grid ends with LF, CR LF or CR.
- A size line's numbers are plain digits, so `+13` and `13.0` are refused with the line's number. So
  is a second size line, and a number that's too large for 64 bits.
- A time line is one whose first word is `time`, in small letters. A tab inside a title is refused.
  Titles may repeat, and aren't read as times.
- All hours have the first one's size, whatever their own size lines say.
- Anything before the first time line is reported first, and then the first hour that has a mistake.
- A pixel that only touches the edge of an unknown cell has no missing data in it.
- A pixel is calm if the air is calm anywhere in it. Where opposite winds meet, the interpolated air
  between them is calm. A pixel in which the wind turns sharply, or is very nearly calm, may be left
  blank too, with neither streaks nor dots.
- An arrowhead lies along the wind at its base. A streak is cut back until the wind under the
  arrowhead's front and at its tip is within 15 degrees of that.
- Neither a streak nor its arrowhead has its middle line drawn over wind that's over 30 degrees off.
- Where the wind drops quickly, a streak is cut back until its barbs stand out from the body behind
  them.
- Pixels of calm air, missing data or labels that touch only at their corners still stop a streak.
- The width scale doesn't adapt to the forecast, so pictures of different days can be compared.
- `--calm` and `--top-speed` go up to 200 m/s, though a grid's speeds stop at 90.
- A streak also ends at the map's edge, at a bend of over 10 degrees in one step, and once it has
  turned a right angle from its seed. So the very middle of an eddy may have none, and so may a
  space too small for one.
- A streak that's shorter than it is wide has a round tail.
- A streak may run past `--length` to fill a stretch that's too short for another. Length says
  nothing about speed.
- A streak needs room for its outline, at the map's edge too. So an outline moves the streaks, and
  there are fewer of them.
- The dots' reach is measured from the outside of an outline, and doesn't grow with it. So at a
  small `--spacing`, an outline can bring dots where there were none.
- An outline stays solid where the streak's own color fades out at its tail, and is round behind it.
- `--outline-color` may be the same as `--color`, though the streaks then just look wider.
- `--spray-color` does nothing without `--spray`, and nor does `--columns` without time lines.
- Tint that's hidden under a streak or a mark still counts as tint. Wind that's in range only under
  labels doesn't, so it gets the warning that no place is tinted.
- The legend's speeds are rounded to five decimal places. Its sample streaks ignore `--length`, and
  are drawn even at a speed that `--calm` makes calm.
- The result is 8-bit RGB. Transparent parts of the map become white, and its color profile and
  other metadata are dropped.
- A picture with no streaks is still written, with a warning. That comes after the warnings of
  missing data and of dots.
- Where the shell sends `-o -` isn't checked against the inputs.
- If an option other than `--labels` is given twice, the last one counts.
- The same inputs always give the same picture.
