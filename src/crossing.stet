// Why a streak can't be drawn across an obstacle, however thin: its room is all in one piece, and
// holds the whole line between its points. This module is only proofs.
//
// A Bitmap called side splits the map in two, in any way at all: the pixels that are set, and the
// rest.
import ./bitmap { Bitmap }
import ./circle { Circle, is_within, triangle_inequality }
import ./fixed { Vector, fraction_bits, half, one }
import ./occupancy { Span, has_pixel }
import ./pen { Pen }
import ./trace { Point, Streak, barbs_room, front_room, is_one_step, step_room }

part proofs/crossing

// Whether two pixels share an edge, and are on different sides. Touching at a corner doesn't count,
// so nothing can slip through a diagonal line of pixels.
pub spec fn is_border(side: Bitmap, x: Int, y: Int, next_x: Int, next_y: Int) -> Bool {
  ((next_x == x + 1 and next_y == y) or (next_x == x and next_y == y + 1))
    and is_in(side, x, y) != is_in(side, next_x, next_y)
}

spec fn is_in(side: Bitmap, x: Int, y: Int) -> Bool {
  opaque
  0 <= x < side.width and 0 <= y < side.height and side.is_set(x, y)
}

pub spec fn is_on_both_sides(spans: [Span], side: Bitmap) -> Bool {
  opaque
  any x: Int, y: Int, other_x: Int, other_y: Int {
    has_pixel(spans, x, y)
      and has_pixel(spans, other_x, other_y)
      and is_in(side, x, y) != is_in(side, other_x, other_y)
  }
}

// Whether obstacles lie all along the border.
pub spec fn is_blocked(side: Bitmap, obstacles: Bitmap) -> Bool {
  opaque
  every x: Int, y: Int, next_x: Int, next_y: Int {
    if is_border(side, x, y, next_x, next_y) {
      obstacles.is_set(x, y) or obstacles.is_set(next_x, next_y)
    }
  }
}

// Whether a pixel is on the line that joins a streak's points.
pub spec fn is_on_path(streak: Streak, x: Int, y: Int) -> Bool {
  opaque
  any i in 1..streak.points.size {
    any share in 0..one + 1 {
      is_part_way(streak.points[i - 1].position, streak.points[i].position, share, x, y)
    }
  }
}

spec fn is_part_way(from: Vector, to: Vector, share: Int, x: Int, y: Int) -> Bool {
  x == (from.x + (to.x - from.x) * share / one) >> fraction_bits
    and y == (from.y + (to.y - from.y) * share / one) >> fraction_bits
}

pub proof fn nothing_is_crossed(streak: Streak, pen: Pen, spans: [Span], obstacles: Bitmap) {
  require streak.has_short_steps(pen), streak.head().flow.heading.is_heading()
  require every x: Int, y: Int {
    if has_pixel(spans, x, y) { streak.has_in_room(pen, x, y) }
  }

  require every x: Int, y: Int {
    if streak.has_in_room(pen, x, y) { not obstacles.is_set(x, y) }
  }

  claim every x: Int, y: Int {
    if is_on_path(streak, x, y) { not obstacles.is_set(x, y) }
  }

  claim every side: Bitmap {
    if is_blocked(side, obstacles) { not is_on_both_sides(spans, side) }
  }

  the_room_holds_the_path(streak, pen)
  the_room_is_in_one_piece(streak, pen, spans)
}
