// What holds of each step holds all along a streak, though half of it is traced backward.
part of trace

spec fn Tracer.is_step(self, from: Point, to: Point) -> Bool {
  @field.has_flow(to.position, to.flow)
    and is_gentle(@field, from, to)
    and is_one_step(from, to, @pen)
    and @occupancy.is_all_free(step_room(from, to, @pen))
}

spec fn Tracer.are_linked(self, a: Point, b: Point) -> Bool {
  opaque
  @is_step(a, b) and @is_step(b, a)
}

spec fn Tracer.leads_from(self, seed: Point, points: [Point]) -> Bool {
  (points.is_empty() or @are_linked(seed, points[0])) and @is_path(points)
}

spec fn Tracer.is_path(self, points: [Point]) -> Bool {
  every i in 1..points.size { @are_linked(points[i - 1], points[i]) }
}

proof fn halves_join(tracer: Tracer, behind: [Point], seed: Point, ahead: [Point], whole: [Point]) {
  require tracer.leads_from(seed, behind), tracer.leads_from(seed, ahead)
  require whole == behind.reversed() + [seed] + ahead
  claim tracer.is_path(whole)

  prove every i in 1..whole.size { tracer.are_linked(whole[i - 1], whole[i]) }
}

pub proof fn room_ignores_length(streak: Streak, pen: Pen, other: Pen) {
  require pen.width == other.width, pen.top_speed == other.top_speed, pen.outline == other.outline
  claim streak.has_short_steps(pen) == streak.has_short_steps(other)
  claim every x: Int, y: Int {
    if streak.has_in_room(pen, x, y) { streak.has_in_room(other, x, y) }
  }
}

proof fn a_step_is_short(heading: Vector, step: Int) {
  require heading.is_heading(), 0 <= step <= one * one / 4
  claim is_within(heading.x * step / one, heading.y * step / one, step + one / 4)

  rounding_shortens(heading.x * step)
  rounding_shortens(heading.y * step)
}

proof fn rounding_shortens(n: Int) { claim (n / one) * (n / one) * one * one <= n * n }
