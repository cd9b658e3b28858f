// Follows the wind both ways from a seed, in fixed point, for as long as there's room to draw.
import ./circle { Circle, is_within }
import ./field { Field, Flow }
import ./fixed { Vector, half, one }
import ./occupancy { Occupancy }
import ./pen { Pen, tip_lead }

part proofs/trace

pub data Point { position: Vector, flow: Flow } where position.fits(), flow.heading.fits()

// The points run downwind, and the arrowhead is drawn at the last, along its heading.
pub data Streak { points: List<Point> } where points.size >= 2

pub fn Streak.head(self) -> Point { @points[@points.size - 1] }

// This circle holds all of a step's ink, so that a streak can't hop over a thin obstacle.
pub fn step_room(from: Point, to: Point, pen: Pen) -> Circle {
  Circle {
    center: from.position.plus(to.position).times(half),
    radius: pen.radius(max(from.flow.speed, to.flow.speed)) + pen.step() / 2 + pen.overhang(),
  }
}

// Two circles hold an arrowhead's ink: one through its barbs, and a smaller one around its front.
pub fn barbs_room(head: Point, pen: Pen) -> Circle {
  Circle { center: head.position, radius: seed_radius(pen, head.flow.speed) }
}

pub fn front_room(head: Point, pen: Pen) -> Circle {
  barb = pen.barb(head.flow.speed)
  Circle {
    center: head.position.plus(head.flow.heading.times(barb * 13 / 10)),
    radius: barb * 3 / 4 + pen.overhang(),
  }
}

// A streak's room is all of those circles, which make a narrow strip along its path.
pub spec fn Streak.has_in_room(self, pen: Pen, x: Int, y: Int) -> Bool {
  opaque
  barbs_room(@head(), pen).holds(x, y)
    or front_room(@head(), pen).holds(x, y)
    or any i in 1..@points.size { step_room(@points[i - 1], @points[i], pen).holds(x, y) }
}

pub spec fn Streak.has_short_steps(self, pen: Pen) -> Bool {
  every i in 1..@points.size { is_one_step(@points[i - 1], @points[i], pen) }
}

// The quarter of a pixel allows for rounding, with the widest pen.
pub spec fn is_one_step(from: Point, to: Point, pen: Pen) -> Bool {
  is_within(to.position.x - from.position.x, to.position.y - from.position.y, pen.step() + one / 4)
}

// These are the cosines of 10, 15 and 30 degrees.
const sharpest_turn = one * 985 / 1000
const arrow_tolerance = one * 966 / 1000
const ripple_tolerance = one * 866 / 1000

table Way  | sign: Int {
  upwind   | -1
  downwind | 1
}

pub data Tracer { field: read Field, occupancy: read Occupancy, pen: Pen }

// An arrowhead lies along the wind at its base, within 15 degrees of the wind at its tip, and
// within 30 of the wind in between.
pub spec fn points_downwind(head: Point, field: Field, pen: Pen) -> Bool {
  heading = head.flow.heading
  length = pen.barb(head.flow.speed) * tip_lead / one
  field.is_downwind(head.position, heading)
    and agrees_at(field, head, heading, length, 9659)
    and agrees_up_to(field, head, heading, length)
}

// Each point has the forecast's flow, and that turns by at most 10 degrees from one to the next.
// In between, it strays by at most 30.
pub spec fn follows_wind(points: [Point], field: Field) -> Bool {
  (every point in points { field.has_flow(point.position, point.flow) })
    and every i in 1..points.size { is_gentle(field, points[i - 1], points[i]) }
}

spec fn is_gentle(field: Field, a: Point, b: Point) -> Bool {
  cosine_is_at_least(9848, a.flow.heading, b.flow.heading)
    and (agrees_between(field, a, b) or agrees_between(field, b, a))
}

spec fn agrees_between(field: Field, from: Point, to: Point) -> Bool {
  opaque
  any direction: Vector, length: Int {
    direction.is_heading()
      and length > 0
      and is_ahead(to.position, from.position, direction, length)
      and agrees_up_to(field, from, direction, length)
  }
}

// Whether the forecast is within 30 degrees of a point's heading, at each pixel of a line from it.
spec fn agrees_up_to(field: Field, from: Point, direction: Vector, end: Int) -> Bool {
  every pixels in 1..end.ceil_div(one) { agrees_at(field, from, direction, pixels * one, 8659) }
}

spec fn agrees_at(field: Field, from: Point, direction: Vector, along: Int, cosine: Int) -> Bool {
  opaque
  any place: Vector, heading: Vector {
    is_ahead(place, from.position, direction, along)
      and field.is_downwind(place, heading)
      and cosine_is_at_least(cosine, from.flow.heading, heading)
  }
}

// The cosine is in ten-thousandths. The rules give their own, so that loosening one of the
// constants above breaks a proof.
spec fn cosine_is_at_least(cosine: Int, a: Vector, b: Vector) -> Bool {
  10_000 * (a.x * b.x + a.y * b.y) >= cosine * one * one
}

spec fn is_ahead(place: Vector, from: Vector, heading: Vector, distance: Int) -> Bool {
  place.x == from.x + heading.x * distance / one and place.y == from.y + heading.y * distance / one
}

// Returns none if the seed has no room, or if its streak would be too short to read.
pub fn Tracer.trace(self, position: Vector) -> Streak? {
  claim if result is some(streak) { points_downwind(streak.head(), @field, @pen) }
  claim if result is some(streak) {
    follows_wind(streak.points, @field) and streak.has_short_steps(@pen)
  }

  claim if result is some(streak) {
    every x: Int, y: Int {
      if streak.has_in_room(@pen, x, y) { @occupancy.is_free(x, y) }
    }
  }

  // Most seeds fall on a pixel that's taken, which is quicker to find out than the wind there.
  if not @occupancy.has_room(Circle { center: position, radius: 0 }) { return none }
  seed = Point { position, flow: try @field.flow_at(position) }

  // A streak starts only where it has more room than it needs, so that it doesn't end as soon as
  // it leans toward a neighbor.
  if not @occupancy.has_room(barbs_room(seed, @pen)) { return none }

  step = @pen.step()
  barb = @pen.barb(seed.flow.speed)
  usual_steps = max(@pen.length * one / step, 2)
  fewest_steps = (4 * barb / step).clamp(1, usual_steps / 2)

  // A stretch this short couldn't hold another streak with its arrowhead, outline and spacing.
  sliver = 8 * barb + (2 * @pen.outline + min(@occupancy.spacing, @pen.length / 4)) * one
  spare_steps = min(sliver / step, usual_steps)

  // Each side of the seed gets half of the length, and whatever the other side can't use.
  share = usual_steps / 2
  var ahead = @follow(seed, :downwind, share, spare_steps)
  var points = @follow(seed, :upwind, usual_steps - min(ahead.size, share), spare_steps)
  if points.size < share and ahead.size == share {
    ahead = @follow(seed, :downwind, usual_steps - points.size, spare_steps)
  }

  spec halves = (points, ahead)
  points.reverse()
  points.push(seed)
  points.append(ahead)
  proof halves_join(self, halves.0, seed, halves.1, points)

  while points.size > fewest_steps {
    invariant @is_path(points)

    if barbs_stand_out(points, @pen) and @can_have_arrowhead(points[points.size - 1]) {
      return Streak { points }
    }

    points.pop()
  }

  none
}

// The clear space that a seed needs, which is the circle through an arrowhead's barbs.
pub fn seed_radius(pen: Pen, speed: Size) -> Int { pen.barb(speed) * 11 / 10 + pen.overhang() }

// Returns the points after the seed. If the room ends within spare_steps of the usual length, the
// streak runs on to that end, and leaves no hole that's too small to fill.
fn Tracer.follow(self, seed: Point, way: Way, steps: Size, spare_steps: Size) -> List<Point> {
  proved require @field.has_flow(seed.position, seed.flow)
  claim @leads_from(seed, result)

  var point = seed, points = List<Point>()
  for _ in 0..steps + spare_steps {
    invariant @leads_from(seed, points) and point == (points.last() else seed)
    invariant @field.has_flow(point.position, point.flow)

    point = @step_from(point, way) else return points

    // Turning under a quarter of the way round, each side of the seed, a streak can't meet itself.
    if point.flow.heading.dot(seed.flow.heading) <= 0 { return points }
    points.push(point)
  }

  points.truncate(steps)
  points
}

// Takes one step by the midpoint method, which doesn't drift outward on a curve as Euler's does.
fn Tracer.step_from(self, from: Point, way: Way) -> Point? {
  proved require @field.has_flow(from.position, from.flow)
  claim if result is some(to) { @are_linked(from, to) }

  step = @pen.step()
  halfway = try @field.flow_at(from.position.plus(from.flow.heading.times(way.sign * step / 2)))
  direction = halfway.heading.times(way.sign * one)
  position = from.position.plus(direction.times(step))
  flow = try @field.flow_at(position)
  if halfway.heading.dot(from.flow.heading) < sharpest_turn { return none }
  if flow.heading.dot(from.flow.heading) < sharpest_turn { return none }
  if not @is_steady(from, direction, step) { return none }

  next = Point { position, flow }
  proof a_step_is_short(direction, step)
  if not @occupancy.has_room(step_room(from, next, @pen)) { return none }
  next
}

// An arrowhead is sized for the wind at its base. Where that has just dropped, the body would cover
// it, and leave a teardrop that seems to point upwind.
fn barbs_stand_out(points: [Point], pen: Pen) -> Bool {
  barb = pen.barb(points[points.size - 1].flow.speed)
  steps_in_a_width = (pen.width * one).ceil_div(pen.step())

  // A part of the body counts if it's in the last step, or within its own width of the base.
  for steps_back in 1..min(points.size, steps_in_a_width + 1) {
    radius = pen.radius(points[points.size - 1 - steps_back].flow.speed)
    is_near = steps_back == 1 or steps_back * pen.step() <= 2 * radius
    if is_near and radius + one > barb { return false }
  }

  true
}

// An arrowhead is straight, so the wind has to agree with it all the way to its tip.
fn Tracer.can_have_arrowhead(self, point: Point) -> Bool {
  proved require @field.has_flow(point.position, point.flow)
  claim if result { points_downwind(point, @field, @pen) }

  heading = point.flow.heading
  front = front_room(point, @pen)
  length = @pen.barb(point.flow.speed) * tip_lead / one
  @occupancy.has_room(barbs_room(point, @pen))
    and @occupancy.has_room(front)
    and @blows_along(front.center, heading, arrow_tolerance)
    and @blows_along(point.position.plus(heading.times(length)), heading, arrow_tolerance)
    and @is_steady(point, heading, length)
}

// A grid may be as fine as the map, so this looks for a crosswind at each pixel of a line. It lets
// ripples pass, or a noisy forecast would be left blank, and look calm.
fn Tracer.is_steady(self, from: Point, direction: Vector, length: Int) -> Bool {
  claim if result { agrees_up_to(@field, from, direction, length) }

  for pixels in 1..length.ceil_div(one) {
    place = from.position.plus(direction.times(pixels * one))
    if not @blows_along(place, from.flow.heading, ripple_tolerance) { return false }
    prove agrees_at(@field, from, direction, pixels * one, 8659)
  }

  true
}

fn Tracer.blows_along(self, position: Vector, heading: Vector, tolerance: Int) -> Bool {
  @field.flow_at(position) is some(flow) and flow.heading.dot(heading) >= tolerance
}
