import ./fixed { Vector, half, one }

type Coordinate = i32 where 0 <= it < 30
type Spacing = Int where 1 <= it <= 12
type Position = Int where -2 * one <= it <= 14 * one
type Radius = Int where 0 <= it <= 5 * one

fn pixel(x: i32, y: i32) -> Span { Span { y, left: x, right: x + 1 } }

// Measures between the nearest corners or edges of two pixels.
fn are_apart(a: (i32, i32), b: (i32, i32), spacing: Int) -> Bool {
  across = max(0.0, F64((a.0 - b.0).abs()) - 1.0)
  down = max(0.0, F64((a.1 - b.1).abs()) - 1.0)
  across.hypot(down) >= F64(spacing)
}

test "a pixel is accepted exactly when it's far enough from all earlier ones" (
  pixels: List<(Coordinate, Coordinate)>,
  spacing: Spacing,
) {
  var occupancy = Occupancy(Bitmap(30, 30), spacing), accepted = List<(i32, i32)>()
  for (x, y) in pixels {
    is_free = accepted.all(earlier => are_apart(earlier, (x, y), spacing))
    expect occupancy.reserve([pixel(x, y)]) == is_free
    if is_free { accepted.push((x, y)) }
  }
}

test "a span's margin is exactly the pixels that are too close to it" {
  spacing = each(1, 2, 5, 13)
  var occupancy = Occupancy(Bitmap(40, 40), spacing)
  expect occupancy.reserve([Span { y: 20, left: 18, right: 21 }])
  for y in 0..40 {
    for x in 0..40 {
      is_free = [i32(18), 19, 20].all(inked => are_apart((inked, 20), (i32(x), i32(y)), spacing))
      expect occupancy.taken.is_set(x, y) == not is_free
    }
  }
}

test "a streak that's refused leaves no trace" {
  var obstacles = Bitmap(20, 20)
  obstacles.fill(15, 15, 16)
  var occupancy = Occupancy(obstacles, 3)
  expect not occupancy.reserve([pixel(1, 1), pixel(15, 15)])
  expect not occupancy.reserve([pixel(1, 1), pixel(20, 1)])
  expect occupancy.reserve([pixel(1, 1), pixel(1, 2), pixel(14, 15)])
}

test "a circle has room unless it holds the center of an obstacle or a pixel off the map" (
  x: Position,
  y: Position,
  radius: Radius,
) {
  var obstacles = Bitmap(12, 12)
  obstacles.fill(3, 8, 9)
  var has_room = true
  for row in -8..20 {
    for column in -8..20 {
      offset = Vector { x: column * one + half - x, y: row * one + half - y }
      if obstacles.is_set(column, row) and offset.length_squared() <= radius * radius {
        has_room = false
      }
    }
  }

  expect Occupancy(obstacles, 1).has_room(Circle { center: Vector { x, y }, radius }) == has_room
}
