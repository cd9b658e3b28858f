import ./forecasts { field_of }

const usual_pen = Pen { width: 6, length: 100, top_speed: 10 * one }

// Traces from a pixel's corner, on a map of 200 by 200 with an optional wall one pixel thick.
fn traced(forecast: Str, x: Int, y: Int, wall: Int? = none, pen: Pen = usual_pen) -> Streak? {
  field = field_of(forecast, 200, 200)
  var obstacles = field.gaps()
  if wall is some(column) { obstacles.fill_box(column, 0, column + 1, 200) }
  occupancy = Occupancy(obstacles, 8)
  Tracer { field, occupancy, pen }.trace(Vector { x: x * one, y: y * one })
}

test "in a steady wind, a streak is straight, runs downwind and has its full length" {
  streak = traced("270/5", 100, 80, pen: Pen { ..usual_pen, length: 80 }) else panic("there's room")
  expect streak.points.map(point => point.position)
    == List.filled_by(41, i => Vector { x: (60 + 2 * i) * one, y: 80 * one })
}

test "a streak runs on over a stretch that's too short for another" {
  streak = traced("270/5", 70, 80) else panic("there's room")
  expect streak.points[0].position.x < 5 * one and streak.head().position.x == 120 * one
}

test "a streak that's blocked on one side of its seed makes up its length on the other" {
  streak = traced("270/5", each(10, 190), 80) else panic("there's room")
  expect 46 <= streak.points.size <= 51
}

test "a streak stops short of a wall, with room for its arrowhead" {
  streak = traced("270/5", 100, 80, wall: 120) else panic("there's room")
  tip = streak.head().position.x + 2 * usual_pen.barb(5 * one)
  expect 116 * one < tip < 120 * one
}

test "a streak leaves room for its outline, at a wall and at the map's edges" {
  outline = each(1..5)
  pen = Pen { ..usual_pen, length: 200, outline }
  streak = traced("270/5", 100, 80, wall: 120, pen: pen) else panic("there's room")
  tip = streak.head().position.x + 2 * pen.barb(5 * one)
  expect 116 * one < tip + outline * one < 120 * one
  expect 0 < streak.points[0].position.x - outline * one < 5 * one

  // A barb is 4.2 pixels from the middle.
  expect traced("270/5", 100, 4 + outline, pen: pen) is none
  expect traced("270/5", 100, 5 + outline, pen: pen) is not none
}

test "a streak ends at calm air and at missing data" {
  calm = traced("5,0 5,0 0,0 5,0 5,0", 60, 80) else panic("there's room")
  expect 80 * one < calm.head().position.x < 95 * one
  missing = traced("5,0 5,0 5,0 - 5,0", 60, 80) else panic("there's room")
  expect 80 * one < missing.head().position.x < 100 * one
}

test "no streak starts in calm air, in missing data, on an obstacle or in too small a space" {
  expect traced("270/0.4", 100, 100) is none
  expect traced("-", 100, 100) is none
  expect traced("270/5", 100, 100, wall: 102) is none
  expect traced("270/5", 10, 100, wall: 22) is none
}

test "in a whirl, a streak keeps to its circle and stops before it meets itself" {
  whirl = "-9,-9 -9,9\n9,-9 9,9"
  streak =
    traced(whirl, 160, 100, pen: Pen { ..usual_pen, length: 5000 }) else panic("there's room")
  for point in streak.points {
    distance = point.position.plus(Vector { x: -100 * one, y: -100 * one }).length_squared().isqrt()
    expect (distance - 60 * one).abs() < one / 20
  }

  // Half of the circle is 94 steps. It turns counterclockwise, so it ends at the top.
  expect 90 <= streak.points.size <= 96
  expect streak.head().position.y < 42 * one
}

test "a streak doesn't cross a line where two winds meet" {
  streak = traced("9,0 9,0 -9,0 -9,0", 60, 100) else panic("there's room")
  expect streak.points.all(point => point.position.x < 100 * one)
}

// A west wind with a point for each pixel, which veers by some degrees from one column to another.
fn veering(degrees: Int, first: Int, last: Int = 200) -> Text {
  List.filled_by(201, x => "{if first <= x <= last { 270 + degrees } else { 270 }}/5").join(" ")
}

test "a streak follows a bend of 9 degrees in one step, and ends at one of 11 or more" {
  degrees = each(9, 11, 45, 80) * each(-1, 1)
  ahead = traced(veering(degrees, 100), 80, 100) else panic("there's room")
  expect (ahead.head().position.x > 99 * one) == (degrees.abs() == 9)
  behind = traced(veering(degrees, 0, 100), 120, 100) else panic("there's room")
  expect (behind.points[0].position.x < 101 * one) == (degrees.abs() == 9)
}

test "a streak ends at a sharp bend that lies between two of its points" {
  degrees = each(9, 11, 45)
  streak = traced(veering(degrees, 101, 101), 120, 100) else panic("there's room")
  expect (streak.points[0].position.x == 102 * one) == (degrees > 9)
}

// At 5 m/s, the tip is 8.4 pixels ahead of the last point, and the points are 2 apart.
test "an arrowhead reaches into wind that's 14 degrees off, and backs away from 16 or more" {
  degrees = each(14, 16, 45, 89) * each(-1, 1)
  streak = traced(veering(degrees, 100), 80, 100) else panic("there's room")
  expect streak.head().position.x == one * if degrees.abs() == 14 { 98 } else { 90 }
}

test "an arrowhead backs away from a crosswind under its middle, though its tip is past it" {
  streak = traced(veering(45, 100, 104), 80, 100) else panic("there's room")
  expect streak.head().position.x == 90 * one
}

test "an arrowhead backs away from a headwind just ahead of its base" {
  headwind = "330/10 30/10 90/10 90/10 30/10 330/10"
  forecast = "{"270/10 ".repeat(101)} {headwind} {"270/10 ".repeat(94)}"
  streak = traced(forecast, 80, 100) else panic("there's room")
  expect streak.head().position.x == 88 * one
}

// This pen's points are 10 pixels apart.
test "a wide streak ends at a crosswind anywhere between two of its points" {
  degrees = each(31, 80)
  column = each(101..110)
  pen = Pen { ..usual_pen, width: 30 }
  streak = traced(veering(degrees, column, column), 130, 100, pen: pen) else panic("there's room")
  expect streak.points[0].position.x == 110 * one
}

test "a wide streak runs on over a ripple of 29 degrees" {
  pen = Pen { ..usual_pen, width: 30 }
  streak = traced(veering(29, 102, 103), 130, 100, pen: pen) else panic("there's room")
  expect streak.points[0].position.x < 100 * one
}
