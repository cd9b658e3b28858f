// Where there's still room for ink. Each streak stamps a margin around itself into a bitmap, so a
// later one keeps its distance by testing bits, and never looks at an earlier one's path.
import ./bitmap { Bitmap, Side }
import ./fixed { Vector, fraction_bits, half }

// The pixels of row y, from left up to, but not including, right.
pub data Span { y: i32, left: i32, right: i32 }

// reach[n] is how far a pixel's margin extends sideways, n rows above or below it.
pub type Occupancy { taken: Bitmap, pub readonly spacing: Side, reach: List<Side> }

// No ink will be allowed on the pixels that are set in obstacles.
pub fn Occupancy.new(take obstacles: Bitmap, spacing: Side) -> Occupancy {
  reach = List.filled_by(spacing + 1, rows => margin_reach(rows, spacing))
  Occupancy { taken: obstacles, spacing, reach }
}

// The spacing is measured between the nearest edges of two pixels, and not their centers, so it's
// the clear space that a reader sees.
fn margin_reach(rows: Int, spacing: Side) -> Side {
  require 0 <= rows <= spacing

  gap = max(rows - 1, 0)
  (spacing * spacing - gap * gap - 1).isqrt() + 1
}

// Whether every pixel whose center is in a circle is free. The circle is in fixed point.
pub fn Occupancy.has_room(self, center: Vector, radius: Int) -> Bool {
  for y in first_pixel_from(center.y - radius)..first_pixel_from(center.y + radius + 1) {
    down = (y << fraction_bits) + half - center.y
    across = (radius * radius - down * down).isqrt()
    left = first_pixel_from(center.x - across)
    right = first_pixel_from(center.x + across + 1)
    if not @taken.is_clear(y, left, right) { return false }
  }

  true
}

// Returns the first pixel whose center is at or after a position.
pub fn first_pixel_from(position: Int) -> Int { (position + half - 1) >> fraction_bits }

// Takes one streak's pixels and the margin around them. If any of those pixels isn't free, it takes
// nothing and returns false.
pub fn Occupancy.reserve(edit self, spans: [Span]) -> Bool {
  for span in spans {
    if not @taken.is_clear(span.y, span.left, span.right) { return false }
  }

  for span in spans { stamp(edit @taken, span, @reach) }

  true
}

fn stamp(edit taken: Bitmap, span: Span, reach: [Side]) {
  for rows in 1 - reach.size..reach.size {
    sideways = reach[rows.abs()]
    taken.fill(span.y + rows, span.left - sideways, span.right + sideways)
  }
}
