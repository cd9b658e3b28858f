// Turns a streak into ink: a smooth body that tapers to nothing at its tail, and an arrowhead. Any
// outline is the same shapes, grown on every side.
import vectors { Vec2, vec2 }
import ./circle { Circle }
import ./fixed { Vector, one }
import ./occupancy { Span, has_pixel }
import ./pen { Outline, Pen, barb_lag, tip_lead }
import ./trace { Point, Streak, barbs_room, front_room, seed_radius, step_room }

part proofs/stroke

// For each pixel of the spans in turn, coverage says how much of it is inked, from 1 to 255.
pub data Layer { spans: List<Span> = [], coverage: List<u8> = [] }

// Whether it covers all of a pixel.
pub spec fn Layer.is_solid(self, x: Int, y: Int) -> Bool {
  opaque

  claim if result { has_pixel(@spans, x, y) }

  any index in 0..@spans.size { @is_solid_in(index, x, y) }
}

pub spec fn Layer.is_solid_in(self, index: Int, x: Int, y: Int) -> Bool {
  @spans.get(index) is some(span)
    and span.y == y
    and span.left <= x < span.right
    and @coverage.get(@pixels_before(index) + x - span.left) == 255
}

pub spec fn Layer.pixels_before(self, index: Int) -> Int {
  span = @spans.get(index - 1) else return 0
  @pixels_before(index - 1) + span.right - span.left
}

// The fill is what gets the streak's own color. The outline lies under all of it, so that the map
// doesn't show through where the two meet.
pub data Ink { outline: Layer, fill: Layer }

// All of its pixels. Some are there twice.
pub spec fn Ink.spans(self) -> [Span] {
  claim every x: Int, y: Int {
    has_pixel(result, x, y) == (has_pixel(@outline.spans, x, y) or has_pixel(@fill.spans, x, y))
  }

  @outline.spans + @fill.spans
}

// The columns of one row of a Brush that may have been drawn on.
data Touched { left: Int, right: Int }

type Width = Int where it >= 1

// Scratch space for the box around one streak. Its cells are all zero between streaks, so a long
// diagonal streak costs only as much as its ink.
pub type Brush {
  cells: List<u8> = [],
  rows: List<Touched> = [],
  left: i32 = 0,
  top: i32 = 0,
  width: Width = 1,
}

pub spec fn Brush.is_clean(self) -> Bool {
  every cell in @cells { cell == 0 }
}

pub fn Brush.new() -> Brush { Brush {} }

pub fn Brush.ink(edit self, streak: Streak, pen: Pen) -> Ink {
  proved require @is_clean()
  claim @is_clean()

  // Ink goes only where the tracer found room for it.
  claim every x: Int, y: Int {
    if has_pixel(result.spans(), x, y) { streak.has_in_room(pen, x, y) }
  }

  // There's always an arrowhead, and it's given the last point's place and heading.
  claim Brush.draw_arrowhead called
  claim before Brush.draw_arrowhead(_, _, base, used, _) { base == streak.head() and used == pen }

  outline = if pen.outline > 0 { @layer(streak, pen, pen.outline) } else { Layer {} }
  Ink { outline, fill: @layer(streak, pen, 0) }
}

// Draws a streak's shape, grown by spread pixels all the way round.
fn Brush.layer(edit self, streak: Streak, pen: Pen, spread: Outline) -> Layer {
  proved require @is_clean()
  claim @is_clean()
  claim every x: Int, y: Int {
    if has_pixel(result.spans, x, y) { streak.has_in_room(pen, x, y) }
  }

  @frame(streak, pen)
  steps = streak.points.size - 1
  var from = to_pixels(streak.points[0].position), from_radius = F64(spread)
  for index in 1..streak.points.size {
    invariant every x: Int, y: Int {
      if @has_ink(x, y) { streak.has_in_room(pen, x, y) }
    }

    point = streak.points[index]
    to = to_pixels(point.position)
    to_radius =
      F64(spread) + to_float(pen.radius(point.flow.speed)) * taper(F64(index) / F64(steps))
    @draw_step(step_room(streak.points[index - 1], point, pen), from, from_radius, to, to_radius)
    (from, from_radius) = (to, to_radius)
  }

  head = streak.head()
  @draw_arrowhead(barbs_room(head, pen), head, pen, spread)
  @draw_arrowhead(front_room(head, pen), head, pen, spread)
  @lift()
}

// The share of its full width that a streak has, at a fraction of the way from its tail.
fn taper(along: F64) -> F64 { along * (2.0 - along) }

fn to_float(fixed: Int) -> F64 { F64(fixed) / F64(one) }

// Moves the scratch space over a streak's room, whose largest circle is an arrowhead's.
fn Brush.frame(edit self, streak: Streak, pen: Pen) {
  claim if (old self).is_clean() { @is_clean() }

  front = front_room(streak.head(), pen).center
  var low = front, high = front
  for point in streak.points {
    low = Vector { x: min(low.x, point.position.x), y: min(low.y, point.position.y) }
    high = Vector { x: max(high.x, point.position.x), y: max(high.y, point.position.y) }
  }

  border = seed_radius(pen, pen.top_speed)
  @left = i32((low.x - border).floor_div(one))
  @top = i32((low.y - border).floor_div(one))
  @width = (high.x + border).ceil_div(one) - @left
  height = (high.y + border).ceil_div(one) - @top
  @cells.grow_to(@width * height, 0)
  @rows.clear()
  @rows.grow_to(height, Touched { left: @width, right: 0 })
}

// Returns a position in pixels, with their centers at whole numbers.
fn to_pixels(position: Vector) -> Vec2<F64> {
  vec2(to_float(position.x) - 0.5, to_float(position.y) - 0.5)
}

fn Brush.draw_step(
  edit self,
  room: Circle,
  from: Vec2<F64>,
  from_radius: F64,
  to: Vec2<F64>,
  to_radius: F64,
) {
  claim @has_drawn_within(old self, room)

  step = to - from
  per_length = step / step.dot(step)
  per_side = vec2(-per_length.y, per_length.x)

  // A step is swept by a circle that grows as it moves. So the one that comes nearest to a pixel
  // isn't level with it, but toward the wider end. If one end holds the other, there are no sides.
  growth = (to_radius - from_radius) / step.length()
  has_sides = growth.abs() < 1.0
  wider_end = if growth > 0.0 { 1.0 } else { 0.0 }
  lean = if has_sides { growth / (1.0 - growth * growth).sqrt() } else { 0.0 }
  @shade(room, pixel => {
    nearest = (pixel - from).dot(per_length) + (pixel - from).dot(per_side).abs() * lean
    along = if has_sides { nearest.clamp(0.0, 1.0) } else { wider_end }
    distance = (pixel - from - step * along).length()
    radius = from_radius + (to_radius - from_radius) * along

    // How much of a pixel's width the stroke overlaps. Where it's thin, it fades out.
    min(radius - distance + 0.5, 2.0 * radius)
  })
}

// The arrowhead is a dart, whose barbs sweep back from the streak's last point. It's worked out
// with x along the wind and y away from the middle, where its two halves look the same.
fn Brush.draw_arrowhead(edit self, room: Circle, head: Point, pen: Pen, spread: Outline) {
  claim @has_drawn_within(old self, room)

  size = to_float(pen.barb(head.flow.speed))
  base = to_pixels(head.position)
  forward = vec2(to_float(head.flow.heading.x), to_float(head.flow.heading.y))
  across = vec2(-forward.y, forward.x)
  notch = vec2(0.0, 0.0)
  tip = vec2(size * to_float(tip_lead), 0.0)
  barb = vec2(-size * to_float(barb_lag), size)
  at_edge = 0.5 + F64(spread)

  @shade(room, pixel => {
    place = vec2((pixel - base).dot(forward), (pixel - base).dot(across).abs())
    distance = min(distance_to(place, tip, barb), distance_to(place, barb, notch))
    is_inside = is_left_of(place, tip, barb) and is_left_of(place, barb, notch)
    if is_inside { at_edge + distance } else { at_edge - distance }
  })
}

fn distance_to(place: Vec2<F64>, from: Vec2<F64>, to: Vec2<F64>) -> F64 {
  edge = to - from
  along = ((place - from).dot(edge) / edge.dot(edge)).clamp(0.0, 1.0)
  (place - from - edge * along).length()
}

fn is_left_of(place: Vec2<F64>, from: Vec2<F64>, to: Vec2<F64>) -> Bool {
  (to.x - from.x) * (place.y - from.y) > (to.y - from.y) * (place.x - from.x)
}

// Draws the part of a shape that's in one circle of a streak's room. Where shapes overlap, a pixel
// keeps the larger coverage, so that the joints don't show.
inline fn Brush.shade(edit self, room: Circle, coverage_at: fn(Vec2<F64>) -> F64) {
  claim @has_drawn_within(old self, room)

  (top, bottom) = room.rows()
  for y in top..bottom {
    (left, right) = room.columns(y)
    @shade_run(y, left, right, coverage_at)
  }
}

inline fn Brush.shade_run(
  edit self,
  y: Int,
  left: Int,
  right: Int,
  coverage_at: fn(Vec2<F64>) -> F64,
) {
  claim if (old self).is_tracked() { @is_tracked() }
  claim every x: Int, other_y: Int {
    if @has_ink(x, other_y) {
      (old self).has_ink(x, other_y) or (other_y == y and left <= x < right)
    }
  }

  (start, end) = (left - @left, right - @left)
  edit touched = @rows[y - @top]
  touched = Touched { left: min(touched.left, start), right: max(touched.right, end) }
  edit row = @cells[(y - @top) * @width..][..@width]
  for offset, edit cell in row[start..end] {
    coverage = coverage_at(vec2(F64(left + offset), F64(y)))
    cell = max(cell, u8((coverage * 255.0 + 0.5).to_int_clamped(0, 255)))
  }
}

// Collects what's been drawn, and leaves the scratch space clean.
fn Brush.lift(edit self) -> Layer {
  proved require @is_tracked()
  claim @is_clean()
  claim every x: Int, y: Int {
    if has_pixel(result.spans, x, y) { (old self).has_ink(x, y) }
  }

  var ink = Layer {}
  for index, touched in @rows {
    invariant every x: Int, y: Int {
      if @has_ink(x, y) { (old self).has_ink(x, y) and y >= @top + index }
    }

    lift_row(edit @cells[index * @width..][..@width], touched, @left, @top + index, edit ink)
  }

  proof no_ink_is_clean(self)
  ink
}

// The row's first cell is the map's pixel at left and y.
fn lift_row(edit row: [u8], touched: Touched, left: Int, y: Int, edit ink: Layer) {
  claim has_lifted(old row, row, left, y, old ink.spans, ink.spans)
  claim every at in 0..row.size {
    if touched.left <= at < touched.right { row[at] == 0 }
  }

  var x = touched.left
  while x < touched.right {
    start = x
    while x < touched.right and row[x] != 0 { x += 1 }
    if x > start {
      ink.spans.push(Span { y: i32(y), left: i32(left + start), right: i32(left + x) })
      ink.coverage.extend(row[start..x])
      row[start..x].fill(0)
    }

    x += 1
  }
}
