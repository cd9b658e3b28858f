import ./forecasts { Forecast, field_of }

type Small = Int where 1 <= it <= 24

fn drawn(bitmap: Bitmap) -> List<Text> {
  List.filled_by(bitmap.height, y => {
    var row = ""
    for x in 0..bitmap.width {
      row.add(if bitmap.is_set(x, y) { "#" } else { "." })
    }

    row
  })
}

test "the flow matches the model's" (forecast: Forecast, x: u8, y: u8) {
  flow = field_of(forecast.text(), 256, 256).flow_at(Vector { x: x * one, y: y * one })
  (right, down) = forecast.wind_at(F64(x) / 256.0, F64(y) / 256.0) else {
    expect flow is none
    return
  }

  speed = right.hypot(down)
  if flow is some(found) {
    expect speed > 0.499
    expect (F64(found.speed) / F64(one) - speed).abs() < 0.001
    expect (F64(found.heading.x) / F64(one) - right / speed).abs() < 0.001
    expect (F64(found.heading.y) / F64(one) - down / speed).abs() < 0.001
  } else {
    expect speed < 0.501
  }
}

test "there's no flow off the map" {
  (x, y) = each((-1, 0), (0, -1), (10 * one, 0), (0, 10 * one))
  expect field_of("270/5", 10, 10).flow_at(Vector { x, y }) is none
}

test "every pixel with calm air or missing data is a gap" (
  forecast: Forecast,
  width: Small,
  height: Small,
) {
  gaps = field_of(forecast.text(), width, height).gaps()
  for y in 0..height {
    for x in 0..width {
      if forecast.has_gap_in(x, y, width, height) { expect gaps.is_set(x, y) }
    }
  }
}

// The claim on gaps would allow it to set every pixel. Here a component changes by at most 24 m/s
// in the 48 pixels of a cell, so a pixel's center is at most 0.71 m/s faster than the rest of it.
test "a pixel that's well clear of calm air and missing data isn't a gap" (forecast: Forecast) {
  set_time_limit(120s)
  (width, height) = (48 * max(forecast.columns - 1, 1), 48 * max(forecast.rows - 1, 1))
  gaps = field_of(forecast.text(), width, height).gaps()
  for y in 0..height {
    for x in 0..width {
      if not gaps.is_set(x, y) { continue }
      (right, down) =
        forecast.wind_at((F64(x) + 0.5) / F64(width), (F64(y) + 0.5) / F64(height)) else continue
      expect right.hypot(down) < 1.21
    }
  }
}

test "moving air isn't a gap" {
  // The wind reaches 0.5 m/s at x = 2.5.
  expect drawn(field_of("0,0 2,0", 10, 1).gaps()) == ["###......."]
  expect drawn(field_of("1,0 1,0 -\n1,0 1,0 1,0\n1,0 1,0 1,0", 6, 3).gaps())
    == ["...###", "...###", "......"]
}

test "a strip of calm that's far thinner than a pixel is a gap" {
  expect drawn(field_of("90,0 90,0 0,0 90,0", 7, 1).gaps()) == ["....#.."]
}

test "a grid that's finer than the map loses no gap" {
  expect drawn(field_of("5,0 5,0 5,0 5,0 5,0 5,0 5,0 - 5,0 5,0", 3, 1).gaps()) == ["..#"]
}

test "a pixel is missing if any part of it is, and not if it only touches missing data" {
  expect drawn(field_of("0,0 0,0 -", 4, 1).missing()) == ["..##"]
  expect drawn(field_of("0,0 0,0 -", 5, 1).missing()) == ["..###"]
  expect drawn(field_of("-\n0,0\n0,0", 1, 4).missing()) == ["#", "#", ".", "."]
  expect drawn(field_of("- 5,0 5,0 5,0 5,0 5,0 5,0 - 5,0 -", 3, 1).missing()) == ["#.#"]
}

test "a wind just at the limit is calm from every direction" {
  degrees = each(0..360)
  expect field_of("{degrees}/0.5", 1, 1).gaps().is_set(0, 0)
  expect not field_of("{degrees}/0.51", 1, 1).gaps().is_set(0, 0)
}

// A longer heading would take a step, or an arrowhead, outside the room that was found for it.
test "a heading's length is 1, even in the faintest wind" {
  field = Field {
    ..field_of(each("0.00002,0.00002", "0.001,-0.0004", "63.6,63.6"), 1, 1),
    calm_speed: 0,
  }

  flow = field.flow_at(Vector { x: 0, y: 0 }) else panic("the air is moving")
  expect one - 2 <= flow.heading.length_squared().isqrt() <= one
}
