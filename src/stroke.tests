import ./field { Flow }
import ./inked { pixels_of }

const wide_pen = Pen { width: 11, length: 100, top_speed: 10 * one }

// A straight streak of 60 pixels, whose last point is at (100, 100). At 0 degrees it goes right.
fn straight(degrees: Int, speed: Int) -> Streak {
  angle = F64(degrees).to_radians()
  heading = Vector {
    x: (angle.cos() * F64(one)).to_int_clamped(),
    y: (angle.sin() * F64(one)).to_int_clamped(),
  }

  end = Vector { x: 100 * one, y: 100 * one }
  flow = Flow { heading, speed: speed * one }
  Streak {
    points: List.filled_by(21, i => Point {
      position: end.plus(heading.times(3 * (i - 20) * one)),
      flow,
    }),
  }
}

fn ink_of(streak: Streak) -> Layer {
  var brush = Brush()
  brush.ink(streak, wide_pen).fill
}

// How many pixels' worth of ink there is in a column.
fn thickness(ink: Layer, column: Int) -> F64 {
  var total = 0
  for (x, _), coverage in pixels_of(ink) {
    if x == column { total += coverage }
  }

  F64(total) / 255.0
}

test "just behind its arrowhead, a streak's width shows the speed" {
  (speed, width) = each((1, 2.0), (5, 6.0), (10, 11.0), (25, 11.0))
  expect (thickness(ink_of(straight(0, speed)), 95) - width).abs() < 0.1
}

test "where the wind changes along a streak, each part has the width of its own speed" {
  (first, second) = each((2, 10), (10, 2))
  (before, after) = (straight(0, first), straight(0, second))
  ink = ink_of(Streak { points: before.points[..11] + after.points[11..] })
  for x in 41..64 { expect thickness(ink, x) == thickness(ink_of(before), x) }
  for x in 76..120 { expect thickness(ink, x) == thickness(ink_of(after), x) }
}

test "faster wind is never drawn narrower, at the same place along a streak" {
  degrees = each(0, 30, 225)
  speed = each(1..12)
  faster = pixels_of(ink_of(straight(degrees, speed + 1)))
  for pixel, coverage in pixels_of(ink_of(straight(degrees, speed))) {
    expect faster.get(pixel) is some(more) and more >= coverage
  }
}

test "a streak widens smoothly from nothing at its tail" {
  ink = ink_of(straight(0, 10))
  expect thickness(ink, 39) == 0.0 and 0.0 < thickness(ink, 40) < 0.5
  for x in 41..95 { expect 0.0 < thickness(ink, x) - thickness(ink, x - 1) < 0.6 }
}

// Draws a streak in a steady west wind. Returns the most that its body is thinner in one column
// than on average in two that are equally far to each side.
fn deepest_dent(width: Int, steps: Int, speed: Int) -> F64 {
  pen = Pen { ..wide_pen, width }
  flow = Flow { heading: Vector { x: one, y: 0 }, speed }
  points =
    List.filled_by(steps + 1, i => Point { position: Vector { x: i * pen.step(), y: 0 }, flow })

  neck = max((steps * pen.step() - pen.barb(speed) / 2) / one - 1, 0)
  var brush = Brush(), columns = List.filled(neck, 0.0), deepest = 0.0
  for (x, _), coverage in pixels_of(brush.ink(Streak { points }, pen).fill) {
    if 0 <= x < neck { columns[x] += F64(coverage) / 255.0 }
  }

  for x in 0..neck {
    for apart in 1..min(x + 1, neck - x) {
      deepest = max(deepest, (columns[x - apart] + columns[x + apart]) / 2.0 - columns[x])
    }
  }

  deepest
}

test "a short, wide streak has no notches at its points" {
  expect deepest_dent(30, 4, 10 * one) < 0.25
}

test "the arrowhead is wider than the body, and narrows to a point downwind" {
  degrees = each(0..24) * 15
  angle = F64(degrees).to_radians()

  // The barbs are 8.875 pixels out, and the tip is twice as far ahead.
  var widest = 0.0, furthest = 0.0
  for (x, y), _ in pixels_of(ink_of(straight(degrees, 10))) {
    (right, down) = (F64(x) - 99.5, F64(y) - 99.5)
    ahead = right * angle.cos() + down * angle.sin()
    aside = (down * angle.cos() - right * angle.sin()).abs()
    if ahead > 4.0 { expect aside < (17.75 - ahead) / 2.4 + 0.6 }
    (widest, furthest) = (max(widest, aside), max(furthest, ahead))
  }

  expect 8.0 < widest < 9.4 and 16.5 < furthest < 18.3
}

test "the middle of a streak is solid, right through its arrowhead" {
  pixels = pixels_of(ink_of(straight(0, 10)))
  for x in 50..114 { expect pixels.get((x, 100)) == 255 }
}

test "a brush carries nothing over from one streak to the next" {
  var brush = Brush()
  _ = brush.ink(straight(40, 10), wide_pen)
  expect brush.ink(straight(200, 3), wide_pen).fill == ink_of(straight(200, 3))
}

type PenWidth = Int where 1 <= it <= 30
type FixedSpeed = Int where 1 <= it <= 12 * one
type StepCount = Int where 1 <= it <= 12

test "in a steady wind, no streak has a dent in its side" (
  width: PenWidth,
  steps: StepCount,
  speed: FixedSpeed,
) {
  set_time_limit(120s)
  expect deepest_dent(width, steps, speed) < 0.25
}

// The brush draws only in a streak's room, so a shape that outgrew its circles would be clipped.
test "a step and an arrowhead look the same when they're given more room" (
  width: PenWidth,
  degrees: u16,
  offset: (u16, u16),
  speeds: (FixedSpeed, FixedSpeed),
  outline: Outline,
) {
  set_time_limit(120s)
  pen = Pen { ..wide_pen, width, outline }
  heading = straight(degrees, 1).head().flow.heading
  start = Vector { x: offset.0, y: offset.1 }
  from = Point { position: start, flow: Flow { heading, speed: speeds.0 } }
  to = Point {
    position: start.plus(heading.times(pen.step())),
    flow: Flow { heading, speed: speeds.1 },
  }

  plenty = Circle { center: to.position, radius: 3 * pen.barb(pen.top_speed) + outline * one }
  var brush = Brush()
  brush.frame(Streak { points: [from, to] }, Pen { ..pen, width: 4 * width + 20 })

  var steps = List<Layer>()
  for room in [step_room(from, to, pen), plenty] {
    from_radius = to_float(pen.radius(speeds.0)) + F64(outline)
    to_radius = to_float(pen.radius(speeds.1)) + F64(outline)
    brush.draw_step(room, to_pixels(start), from_radius, to_pixels(to.position), to_radius)
    steps.push(brush.lift())
  }

  expect steps[0] == steps[1] and not steps[0].spans.is_empty()

  brush.draw_arrowhead(plenty, to, pen, outline)
  whole = brush.lift()
  for room in [barbs_room(to, pen), front_room(to, pen)] {
    brush.draw_arrowhead(room, to, pen, outline)
  }

  expect brush.lift() == whole and not whole.spans.is_empty()
}

type SlimWidth = Int where 1 <= it <= 12
type Band = Int where 1 <= it <= 4
type Turn = Int where -10 <= it <= 10

// A streak that turns by some degrees at each point, and has a point for each speed.
fn curved(pen: Pen, start: (u16, u16), degrees: Int, turn: Turn, speeds: [FixedSpeed]) -> Streak {
  var position = Vector { x: start.0, y: start.1 }, points = List<Point>()
  for index, speed in speeds {
    heading = straight(degrees + index * turn, 1).head().flow.heading
    position = position.plus(heading.times(pen.step()))
    points.push(Point { position, flow: Flow { heading, speed } })
  }

  Streak { points }
}

// Returns the pixels whose centers are within a distance of this one's.
fn around(pixel: (Int, Int), distance: F64) -> List<(Int, Int)> {
  reach = distance.to_int_clamped()
  var pixels = List<(Int, Int)>()
  for down in -reach..=reach {
    for across in -reach..=reach {
      if F64(across * across + down * down) <= distance * distance {
        pixels.push((pixel.0 + across, pixel.1 + down))
      }
    }
  }

  pixels
}

test "an outline goes all the way round a streak, and leaves its own shape as it was" (
  width: SlimWidth,
  outline: Band,
  start: (u16, u16),
  degrees: u16,
  turn: Turn,
  speeds: [FixedSpeed; 8],
) {
  set_time_limit(120s)
  pen = Pen { ..wide_pen, width, outline }
  streak = curved(pen, start, degrees, turn, speeds)
  var brush = Brush()
  ink = brush.ink(streak, pen)
  expect brush.ink(streak, Pen { ..pen, outline: 0 }) == Ink { outline: Layer {}, fill: ink.fill }

  // A pixel with any ink has its center within half a pixel of the shape, and one that's over half
  // covered has it inside.
  band = pixels_of(ink.outline)
  for pixel, coverage in pixels_of(ink.fill) {
    solid = F64(outline) - if coverage > 128 { 0.5 } else { 1.0 }
    expect around(pixel, solid).all(near => band.get(near) == 255)
    expect around(pixel, solid + 0.95).all(near => band.has(near))
  }
}

test "an outline has its width at each side, ahead of the tip and behind the tail, at any speed" {
  outline = each(1..5)
  pen = Pen { ..wide_pen, width: 6, outline }
  speed = each(1, 4, 10, 90)
  var brush = Brush()
  ink = brush.ink(straight(0, speed), pen)
  for x in 40..90 {
    expect (thickness(ink.outline, x) - thickness(ink.fill, x) - F64(2 * outline)).abs() < 0.1
  }

  // The tail is at 40.
  columns = pixels_of(ink.outline).keys().map(pixel => pixel.0)
  tip = 100.0 + 2.0 * to_float(pen.barb(speed * one))
  expect columns.min() == 40 - outline
  expect columns.max() is some(last) and (F64(last) + 0.5 - tip - F64(outline)).abs() < 0.6
}
