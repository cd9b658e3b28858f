// Turns a streak into ink: a smooth body that tapers to nothing at its tail, and an arrowhead.
import vectors { Vec2, vec2 }
import ./fixed { Vector, one }
import ./occupancy { Span }
import ./pen { Pen, barb_lag, tip_lead }
import ./trace { Point, Streak }

// For each pixel of the spans in turn, coverage says how much of it is inked, from 1 to 255.
pub data Ink { spans: List<Span> = [], coverage: List<u8> = [] }

// The columns of one row of a Brush that may have been drawn on.
data Touched { left: Int, right: Int }

// Scratch space for the box around one streak. Its cells are all zero between streaks, so a long
// diagonal streak costs only as much as its ink.
pub type Brush { cells: List<u8> = [], rows: List<Touched> = [], width: Int = 0, corner: Vector }

pub fn Brush.new() -> Brush { Brush { corner: Vector { x: 0, y: 0 } } }

pub fn Brush.ink(edit self, streak: Streak, pen: Pen) -> Ink {
  @frame(streak, pen)
  steps = streak.points.size - 1
  var from = @local(streak.points[0].position), from_radius = 0.0
  for index in 1..=steps {
    point = streak.points[index]
    to = @local(point.position)
    to_radius = to_float(pen.radius(point.flow.speed)) * taper(F64(index) / F64(steps))
    @draw_step(from, from_radius, to, to_radius)
    (from, from_radius) = (to, to_radius)
  }

  @draw_arrowhead(streak.head(), pen)
  @lift()
}

// The share of its full width that a streak has, at a fraction of the way from its tail.
fn taper(along: F64) -> F64 { along * (2.0 - along) }

fn to_float(fixed: Int) -> F64 { F64(fixed) / F64(one) }

// Moves the scratch space over a streak, with room on every side for the largest arrowhead.
fn Brush.frame(edit self, streak: Streak, pen: Pen) {
  var low = streak.head().position, high = streak.head().position
  for point in streak.points {
    low = Vector { x: min(low.x, point.position.x), y: min(low.y, point.position.y) }
    high = Vector { x: max(high.x, point.position.x), y: max(high.y, point.position.y) }
  }

  border = pen.barb(pen.top_speed) * tip_lead / one + 2 * one
  @corner = Vector { x: (low.x - border).round_down(one), y: (low.y - border).round_down(one) }
  @width = (high.x + border - @corner.x).ceil_div(one)
  height = (high.y + border - @corner.y).ceil_div(one)
  @cells.grow_to(@width * height, 0)
  @rows.clear()
  @rows.grow_to(height, Touched { left: @width, right: 0 })
}

// Returns a position in the scratch space, where the centers of pixels are at whole numbers.
fn Brush.local(self, position: Vector) -> Vec2<F64> {
  vec2(to_float(position.x - @corner.x) - 0.5, to_float(position.y - @corner.y) - 0.5)
}

fn Brush.draw_step(edit self, from: Vec2<F64>, from_radius: F64, to: Vec2<F64>, to_radius: F64) {
  step = to - from
  per_length = step / step.dot(step)
  @shade(from.min(to), from.max(to), max(from_radius, to_radius), pixel => {
    along = (pixel - from).dot(per_length).clamp(0.0, 1.0)
    distance = (pixel - from - step * along).length()
    radius = from_radius + (to_radius - from_radius) * along

    // How much of a pixel's width the stroke overlaps. Where it's thin, it fades out.
    min(radius - distance + 0.5, 2.0 * radius)
  })
}

// The arrowhead is a dart, whose barbs sweep back from the streak's last point. It's worked out
// with x along the wind and y away from the middle, where its two halves look the same.
fn Brush.draw_arrowhead(edit self, head: Point, pen: Pen) {
  size = to_float(pen.barb(head.flow.speed))
  base = @local(head.position)
  forward = vec2(to_float(head.flow.heading.x), to_float(head.flow.heading.y))
  across = vec2(-forward.y, forward.x)
  notch = vec2(0.0, 0.0)
  tip = vec2(size * to_float(tip_lead), 0.0)
  barb = vec2(-size * to_float(barb_lag), size)

  front = base + forward * tip.x
  left = base + forward * barb.x - across * barb.y
  right = base + forward * barb.x + across * barb.y
  @shade(front.min(left).min(right), front.max(left).max(right), 0.0, pixel => {
    place = vec2((pixel - base).dot(forward), (pixel - base).dot(across).abs())
    distance = min(distance_to(place, tip, barb), distance_to(place, barb, notch))
    is_inside = is_left_of(place, tip, barb) and is_left_of(place, barb, notch)
    if is_inside { 0.5 + distance } else { 0.5 - distance }
  })
}

fn distance_to(place: Vec2<F64>, from: Vec2<F64>, to: Vec2<F64>) -> F64 {
  edge = to - from
  along = ((place - from).dot(edge) / edge.dot(edge)).clamp(0.0, 1.0)
  (place - from - edge * along).length()
}

fn is_left_of(place: Vec2<F64>, from: Vec2<F64>, to: Vec2<F64>) -> Bool {
  (to.x - from.x) * (place.y - from.y) > (to.y - from.y) * (place.x - from.x)
}

// Draws a shape that lies within a radius of a box. Where shapes overlap, a pixel keeps the larger
// coverage, so that the joints don't show.
inline fn Brush.shade(
  edit self,
  low: Vec2<F64>,
  high: Vec2<F64>,
  radius: F64,
  coverage_at: fn(Vec2<F64>) -> F64,
) {
  left = first_pixel_from(low.x - radius - 0.5)
  right = first_pixel_from(high.x + radius + 0.5)
  for y in first_pixel_from(low.y - radius - 0.5)..first_pixel_from(high.y + radius + 0.5) {
    edit touched = @rows[y]
    touched = Touched { left: min(touched.left, left), right: max(touched.right, right) }
    edit row = @cells[y * @width..(y + 1) * @width]
    for x in left..right {
      coverage = coverage_at(vec2(F64(x), F64(y)))
      row[x] = max(row[x], u8((coverage * 255.0 + 0.5).to_int_clamped(0, 255)))
    }
  }
}

fn first_pixel_from(position: F64) -> Int {
  position.ceil().to_int() else panic("a streak is on the map")
}

// Collects what's been drawn, and leaves the scratch space clean.
fn Brush.lift(edit self) -> Ink {
  var ink = Ink {}
  left = @corner.x / one
  top = @corner.y / one
  for y, touched in @rows {
    edit row = @cells[y * @width..(y + 1) * @width]
    var x = touched.left
    while x < touched.right {
      start = x
      while x < touched.right and row[x] != 0 { x += 1 }
      if x > start {
        ink.spans.push(Span { y: i32(top + y), left: i32(left + start), right: i32(left + x) })
        ink.coverage.extend(row[start..x])
        row[start..x].fill(0)
      }

      x += 1
    }
  }

  ink
}
