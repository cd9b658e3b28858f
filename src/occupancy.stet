// Where there's still room for ink. Each streak stamps a margin around itself into a bitmap, so a
// later one keeps its distance by testing bits, and never looks at an earlier one's path.
import ./bitmap { Bitmap, Side, max_side }
import ./circle { Circle }

// The pixels of row y, from left up to, but not including, right.
pub data Span { y: i32, left: i32, right: i32 }

pub spec fn has_pixel(spans: [Span], x: Int, y: Int) -> Bool {
  any span in spans { span.y == y and span.left <= x < span.right }
}

// The spacing is measured between the nearest edges of two pixels, and not their centers, so it's
// the clear space that a reader sees. The pixels are across and down from each other.
spec fn are_too_close(across: Int, down: Int, spacing: Int) -> Bool {
  gap(across) * gap(across) + gap(down) * gap(down) < spacing * spacing
}

spec fn gap(offset: Int) -> Int { max(max(offset, -offset) - 1, 0) }

// Whether a pixel is too close to any of a span's.
spec fn crowds(span: Span, x: Int, y: Int, spacing: Int) -> Bool {
  any inked in span.left..span.right { are_too_close(x - inked, y - span.y, spacing) }
}

// Whether no pixel of one streak is too close to any pixel of another.
pub spec fn are_spaced(earlier: [Span], later: [Span], spacing: Int) -> Bool {
  every x: Int, y: Int, other_x: Int, other_y: Int {
    if has_pixel(later, x, y) and has_pixel(earlier, other_x, other_y) {
      not are_too_close(x - other_x, y - other_y, spacing)
    }
  }
}

// reach[n] is how far a pixel's margin extends sideways, n rows above or below it.
pub type Occupancy {
  taken: Bitmap,
  pub readonly spacing: Side,
  reach: List<Side>,
  pub readonly obstacles: Bitmap,
  pub readonly inked: List<Span> = [],
}
  claim is_wide_enough(@reach, @spacing)
  claim every x: Int, y: Int {
    if @obstacles.is_set(x, y) { @taken.is_set(x, y) }
  }
  claim every x: Int, y: Int {
    if has_pixel(@inked, x, y) { not @obstacles.is_set(x, y) }
  }
  claim every span in @inked { has_margin(@taken, span, @spacing) }

spec fn is_wide_enough(reach: [Side], spacing: Int) -> Bool {
  reach.size == spacing + 1
    and every rows, sideways in reach { not are_too_close(sideways + 1, rows, spacing) }
}

spec fn has_margin(taken: Bitmap, span: Span, spacing: Int) -> Bool {
  every x: Int, y: Int {
    if crowds(span, x, y, spacing) { taken.is_set(x, y) }
  }
}

// No ink will be allowed on the pixels that are set in obstacles.
pub fn Occupancy.new(take obstacles: Bitmap, spacing: Side) -> Occupancy {
  claim result.spacing == spacing and result.obstacles == old obstacles and result.inked == []

  reach = List.filled_by(spacing + 1, rows => margin_reach(rows, spacing))
  Occupancy { taken: obstacles, obstacles, spacing, reach }
}

fn margin_reach(rows: Int, spacing: Side) -> Side {
  require 0 <= rows <= spacing
  claim are_too_close(result, rows, spacing) and not are_too_close(result + 1, rows, spacing)

  rows_between = max(rows - 1, 0)
  (spacing * spacing - rows_between * rows_between - 1).isqrt() + 1
}

// Whether a pixel is on the map, and clear of the obstacles and of every streak's margin.
pub spec fn Occupancy.is_free(self, x: Int, y: Int) -> Bool {
  0 <= x < max_side and 0 <= y < max_side and not @taken.is_set(x, y)
}

pub spec fn Occupancy.is_all_free(self, circle: Circle) -> Bool {
  every x: Int, y: Int {
    if circle.holds(x, y) { @is_free(x, y) }
  }
}

pub fn Occupancy.has_room(self, circle: Circle) -> Bool {
  claim result == @is_all_free(circle)

  (top, bottom) = circle.rows()
  for y in top..bottom {
    (left, right) = circle.columns(y)
    if not @taken.is_clear(y, left, right) { return false }
  }

  true
}

// Takes one streak's pixels and the margin around them. If any of those pixels isn't free, it takes
// nothing and returns false.
pub fn Occupancy.reserve(edit self, spans: [Span]) -> Bool {
  claim result == every span in spans {
    every x in span.left..span.right { not (old @taken).is_set(x, span.y) }
  }

  claim @inked == if result { old @inked + spans } else { old @inked }
  claim @spacing == old @spacing and @obstacles == old @obstacles

  // No pixel of a streak that's accepted is on an obstacle, or too close to an earlier streak.
  claim if result {
    every span in spans {
      every x in span.left..span.right {
        not @obstacles.is_set(x, span.y)
          and every earlier in old @inked { not crowds(earlier, x, span.y, @spacing) }
      }
    }
  }

  claim if result { are_spaced(old @inked, spans, @spacing) }

  for span in spans {
    if not @taken.is_clear(span.y, span.left, span.right) { return false }
  }

  for span in spans { stamp(edit @taken, span, @reach) }
  @inked.extend(spans)
  true
}

fn stamp(edit taken: Bitmap, span: Span, reach: [Side]) {
  proved require reach.size >= 2 and is_wide_enough(reach, reach.size - 1)
  claim has_margin(taken, span, reach.size - 1)
  claim every x: Int, y: Int {
    if (old taken).is_set(x, y) { taken.is_set(x, y) }
  }

  for rows in 1 - reach.size..reach.size {
    invariant every x: Int, y: Int {
      if y - span.y < rows and crowds(span, x, y, reach.size - 1) { taken.is_set(x, y) }
    }

    sideways = reach[rows.abs()]
    taken.fill(span.y + rows, span.left - sideways, span.right + sideways)
  }
}
