// Each circle is in one piece, and shares a pixel with the next.
part of crossing

spec fn side_at(side: Bitmap, position: Vector) -> Bool {
  is_in(side, position.x >> fraction_bits, position.y >> fraction_bits)
}

spec fn keeps_to(circle: Circle, side: Bitmap, is_inside: Bool) -> Bool {
  every x: Int, y: Int {
    if circle.holds(x, y) { is_in(side, x, y) == is_inside }
  }
}

spec fn has_no_border(circle: Circle, side: Bitmap) -> Bool {
  every x: Int, y: Int, next_x: Int, next_y: Int {
    if is_border(side, x, y, next_x, next_y) {
      not (circle.holds(x, y) and circle.holds(next_x, next_y))
    }
  }
}

spec fn has_border_in_room(streak: Streak, pen: Pen, side: Bitmap) -> Bool {
  opaque
  any x: Int, y: Int, next_x: Int, next_y: Int {
    is_border(side, x, y, next_x, next_y)
      and streak.has_in_room(pen, x, y)
      and streak.has_in_room(pen, next_x, next_y)
  }
}

proof fn the_room_holds_the_path(streak: Streak, pen: Pen) {
  require streak.has_short_steps(pen)
  claim every x: Int, y: Int {
    if is_on_path(streak, x, y) { streak.has_in_room(pen, x, y) }
  }

  prove every i in 1..streak.points.size {
    holds_line(streak.points[i - 1], streak.points[i], pen)
  } by {
    a_step_holds_its_line(streak.points[i - 1], streak.points[i], pen)
  }
}

// Ink can be on two sides only if the room itself crosses from one to the other.
proof fn the_room_is_in_one_piece(streak: Streak, pen: Pen, spans: [Span]) {
  require streak.has_short_steps(pen), streak.head().flow.heading.is_heading()
  require every x: Int, y: Int {
    if has_pixel(spans, x, y) { streak.has_in_room(pen, x, y) }
  }

  claim every side: Bitmap {
    if is_on_both_sides(spans, side) { has_border_in_room(streak, pen, side) }
  } by {
    if not has_border_in_room(streak, pen, side) { the_room_keeps_to_one_side(streak, pen, side) }
  }
}

proof fn the_room_keeps_to_one_side(streak: Streak, pen: Pen, side: Bitmap) {
  require streak.has_short_steps(pen), streak.head().flow.heading.is_heading()
  require not has_border_in_room(streak, pen, side)

  spec tail = side_at(side, streak.points[0].position)
  claim every x: Int, y: Int {
    if streak.has_in_room(pen, x, y) { is_in(side, x, y) == tail }
  }

  points = streak.points
  prove every i in 1..points.size {
    side_at(side, points[i].position) == tail
      and keeps_to(step_room(points[i - 1], points[i], pen), side, tail)
  } by {
    a_step_keeps_to_one_side(points[i - 1], points[i], pen, side)
  }

  an_arrowhead_keeps_to_one_side(streak.head(), pen, side)
}

proof fn a_step_keeps_to_one_side(from: Point, to: Point, pen: Pen, side: Bitmap) {
  require is_one_step(from, to, pen), has_no_border(step_room(from, to, pen), side)
  claim side_at(side, to.position) == side_at(side, from.position)
  claim keeps_to(step_room(from, to, pen), side, side_at(side, from.position))

  a_circle_keeps_to_one_side(step_room(from, to, pen), side)
  a_step_holds(from, to, pen, 0, from.position.x >> fraction_bits, from.position.y >> fraction_bits)
  a_step_holds(from, to, pen, one, to.position.x >> fraction_bits, to.position.y >> fraction_bits)
}

proof fn an_arrowhead_keeps_to_one_side(head: Point, pen: Pen, side: Bitmap) {
  require head.flow.heading.is_heading()
  require has_no_border(barbs_room(head, pen), side), has_no_border(front_room(head, pen), side)
  claim keeps_to(barbs_room(head, pen), side, side_at(side, head.position))
  claim keeps_to(front_room(head, pen), side, side_at(side, head.position))

  // Each circle is on one side, and a pixel that they share makes it the same side.
  a_circle_keeps_to_one_side(barbs_room(head, pen), side)
  a_circle_keeps_to_one_side(front_room(head, pen), side)
  an_arrowheads_circles_meet(head, pen)
}

proof fn a_circle_keeps_to_one_side(circle: Circle, side: Bitmap) {
  require has_no_border(circle, side)
  claim every x: Int, y: Int {
    if circle.holds(x, y) { is_in(side, x, y) == side_at(side, circle.center) }
  } by {
    walk_to_center(circle, side, x, y)
  }
}

// A move toward the center's pixel never leaves the circle.
proof fn walk_to_center(circle: Circle, side: Bitmap, x: Int, y: Int) {
  require has_no_border(circle, side), circle.holds(x, y)

  spec across = (circle.center.x >> fraction_bits) - x
  spec down = (circle.center.y >> fraction_bits) - y

  decreases max(across, -across) + max(down, -down)

  claim is_in(side, x, y) == side_at(side, circle.center)

  if across != 0 or down != 0 {
    (next_x, next_y) = if across != 0 { (x + toward(across), y) } else { (x, y + toward(down)) }
    prove circle.holds(next_x, next_y)
    prove not is_border(side, x, y, next_x, next_y) and not is_border(side, next_x, next_y, x, y)
    walk_to_center(circle, side, next_x, next_y)
  }
}

spec fn toward(offset: Int) -> Int {
  if offset > 0 { 1 } else { -1 }
}

spec fn holds_line(from: Point, to: Point, pen: Pen) -> Bool {
  every share: Int, x: Int, y: Int {
    if 0 <= share <= one and is_part_way(from.position, to.position, share, x, y) {
      step_room(from, to, pen).holds(x, y)
    }
  }
}

proof fn a_step_holds_its_line(from: Point, to: Point, pen: Pen) {
  require is_one_step(from, to, pen)
  claim every share: Int, x: Int, y: Int {
    if 0 <= share <= one and is_part_way(from.position, to.position, share, x, y) {
      step_room(from, to, pen).holds(x, y)
    }
  } by {
    a_step_holds(from, to, pen, share, x, y)
  }
}

proof fn a_step_holds(from: Point, to: Point, pen: Pen, share: Int, x: Int, y: Int) {
  require is_one_step(from, to, pen),
    0 <= share <= one,
    is_part_way(from.position, to.position, share, x, y)
  claim step_room(from, to, pen).holds(x, y)

  (across, down) = (to.position.x - from.position.x, to.position.y - from.position.y)
  scaling(across, down, pen.step() + one / 4, share - half, half)
  holds_nearby(
    step_room(from, to, pen),
    x,
    y,
    across * (share - half),
    down * (share - half),
    (pen.step() + one / 4) * half,
  )
}

// Both hold the pixel that's one barb's length ahead.
proof fn an_arrowheads_circles_meet(head: Point, pen: Pen) {
  require head.flow.heading.is_heading()
  claim any x: Int, y: Int {
    barbs_room(head, pen).holds(x, y) and front_room(head, pen).holds(x, y)
  }

  barb = pen.barb(head.flow.speed)
  back = barb * 13 / 10 - barb
  Vector { x: across, y: down } = head.flow.heading
  x = (head.position.x + across * barb / one) >> fraction_bits
  y = (head.position.y + down * barb / one) >> fraction_bits
  holds_nearby(barbs_room(head, pen), x, y, across * barb, down * barb, (one + 1) * barb)
  scaling(across, down, one + 1, -back, back)
  holds_nearby(front_room(head, pen), x, y, across * -back, down * -back, (one + 1) * back)
}

// A circle holds the pixel around a place that's over three quarters of a pixel inside it. The
// place is across and down from its center, with 32 bits after the point.
proof fn holds_nearby(circle: Circle, x: Int, y: Int, across: Int, down: Int, distance: Int) {
  spec slack = (half + 4) * one
  spec pixel_across = x * one + half - circle.center.x
  spec pixel_down = y * one + half - circle.center.y

  require is_within(across, down, distance), 0 <= distance <= circle.radius * one - slack * 3 / 2
  require -slack <= pixel_across * one - across <= slack, -slack <= pixel_down * one - down <= slack

  claim circle.holds(x, y)

  a_square_fits(pixel_across * one - across, pixel_down * one - down, slack, slack * 3 / 2)
  triangle_inequality(
    across,
    down,
    distance,
    pixel_across * one - across,
    pixel_down * one - down,
    slack * 3 / 2,
  )
  reach = distance + slack * 3 / 2
  product_grows(reach, reach, circle.radius * one, circle.radius * one)
}

proof fn a_square_fits(across: Int, down: Int, most: Int, distance: Int) {
  require -most <= across <= most, -most <= down <= most, is_within(most, most, distance)
  claim is_within(across, down, distance)
}

proof fn scaling(across: Int, down: Int, distance: Int, factor: Int, most: Int) {
  require is_within(across, down, distance), -most <= factor <= most
  claim is_within(across * factor, down * factor, distance * most)

  product_grows(across * across + down * down, factor * factor, distance * distance, most * most)
}
