# Notes

## Open questions
- **Should missing data look different from calm air?** The spec only says that streaks end at
  both, so both are blank map. A grower could take a hole in the forecast for still air, so the
  command warns when a grid has missing points. It doesn't shade them.
- **Who draws the town names?** They're taken to be printed on the map already. A file of
  rectangles says where they are.
- **Which file formats?** The spec names none. The grid is plain text, the labels are CSV, and the
  map and the result are PNG.

## Rules that must always hold
1. Separate streaks never come closer than the chosen pixel spacing. That counts every pixel with
   any ink on it, arrowheads included.
2. Every arrowhead points downwind.
3. No streak is drawn on or across calm air or missing data.
4. No streak is drawn on or across a town name, or the space around it.
5. Faster wind is never drawn narrower than slower wind, at the same place along a streak.
6. Where there's no streak, the map is unchanged.
7. A bad input is refused with a reason, and a failed run damages no file.
