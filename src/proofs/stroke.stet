// What's on a brush partway through a streak, for the proof that ink stays in the streak's room.
part of stroke

// Whether the cell for one of the map's pixels has been drawn on.
spec fn Brush.has_ink(self, x: Int, y: Int) -> Bool {
  at = (y - @top) * @width + x - @left
  0 <= x - @left < @width and y >= @top and 0 <= at < @cells.size and @cells[at] != 0
}

// Whether all the ink is in the columns that lifting will look at.
spec fn Brush.is_tracked(self) -> Bool {
  every x: Int, y: Int {
    if @has_ink(x, y) {
      y - @top < @rows.size and @rows[y - @top].left <= x - @left < @rows[y - @top].right
    }
  }
}

spec fn Brush.has_drawn_within(self, was: Brush, room: Circle) -> Bool {
  (not was.is_tracked() or @is_tracked()) and every x: Int, y: Int {
    if @has_ink(x, y) { was.has_ink(x, y) or room.holds(x, y) }
  }
}

// Cells have only been cleared, and each new span is made of cells that had ink.
spec fn has_lifted(
  was: [u8],
  row: [u8],
  left: Int,
  y: Int,
  earlier: [Span],
  spans: [Span],
) -> Bool {
  was.size == row.size
    and (every at in 0..row.size { row[at] == 0 or row[at] == was[at] })
    and every x: Int, other_y: Int {
      if has_pixel(spans, x, other_y) {
        has_pixel(earlier, x, other_y)
          or (other_y == y and 0 <= x - left < was.size and was[x - left] != 0)
      }
    }
}

proof fn no_ink_is_clean(brush: Brush) {
  require every x: Int, y: Int { not brush.has_ink(x, y) }
  claim brush.is_clean()

  prove every at in 0..brush.cells.size { brush.cells[at] == 0 } by {
    prove not brush.has_ink(brush.left + at % brush.width, brush.top + at / brush.width)
  }
}
