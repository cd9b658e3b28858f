import ./bitmap { Side }
import ./forecasts { Forecast, field_of }

fn outside(forecast: Str, low: F64, high: F64, width: Side = 1, height: Side = 1) -> Bitmap {
  Range { low, high }.pixels_outside(field_of(forecast, width, height))
}

test "a steady wind just at a limit is in range from every direction, and one past it isn't" {
  (low, high) = each((1.0, 4.5), (0.7, 3.3), (89.9, 89.99))
  for degrees in 0..360 {
    for speed in [low, high] { expect outside("{degrees}/{speed}", low, high).is_empty() }
    for speed in [low - 0.001, high + 0.001] {
      expect outside("{degrees}/{speed}", low, high).is_set(0, 0)
    }
  }
}

test "the widest range has the fastest wind, but no calm air or missing data" {
  expect outside(each("0/90", "54,-72", "270/0.501"), 0.0, 90.0).is_empty()
  expect outside(each("0/0", "270/0.5", "-"), 0.0, 90.0).is_set(0, 0)
}

test "strong winds that meet don't cancel into the range" {
  pixels = outside(each("240/5 300/5", "270/8 90/8"), 1.0, 4.5, 960)
  for x in 0..960 { expect pixels.is_set(x, 0) }
}

test "a gust or a lull that's far thinner than a pixel is out of range" {
  pixels = outside("{"3,0 ".repeat(40)}{each(4.6, 0.9)},0 {"3,0 ".repeat(50)}", 1.0, 4.5, 3)
  expect [0, 1, 2].filter(x => pixels.is_set(x, 0)) == [1]
}

// Here the speed changes by over 0.001 m/s in the smallest step that fixed point has across a cell.
test "even the steepest change in the wind stretches a limit by under 0.001 m/s" {
  for at in 1..97 {
    edge = 90.0 * F64(at + 1) / 97.0
    expect outside("0/0 0/90", 0.0, edge - 0.001, 97, 1).is_set(at, 0)
    expect outside("0/90\n0/0", 90.001 - edge, 90.0, 1, 97).is_set(0, at)
  }
}

type Small = Int where 1 <= it <= 24
type Tenths = Int where 0 <= it <= 120

// The least wind and the most strength at nine places in a pixel, or none if any is unknown.
fn extremes(forecast: Forecast, x: Int, y: Int, width: Int, height: Int) -> (F64, F64)? {
  var least = F64.infinity(), most = 0.0
  for i in [0.0, 0.5, 0.999999] {
    for j in [0.0, 0.5, 0.999999] {
      (across, down) = ((F64(x) + i) / F64(width), (F64(y) + j) / F64(height))
      (right, downward) = try forecast.wind_at(across, down)
      least = min(least, right.hypot(downward))
      most = max(most, try forecast.strength_at(across, down))
    }
  }

  (least, most)
}

test "a pixel is in range only if all of it is, and always if it's well inside" (
  forecast: Forecast,
  width: Small,
  height: Small,
  from: Tenths,
  span: Tenths,
) {
  set_time_limit(120s)
  (low, high) = (F64(from) / 20.0, F64(from) / 20.0 + F64(span + 1) / 10.0)
  pixels = outside(forecast.text(), low, high, 2 * width, 2 * height)

  // The wind changes by at most 34 m/s along a side of a cell.
  cells =
    F64(forecast.columns - 1) / F64(pixels.width) + F64(forecast.rows - 1) / F64(pixels.height)
  change = 34.0 * cells
  for y in 0..pixels.height {
    for x in 0..pixels.width {
      (least, most) = extremes(forecast, x, y, pixels.width, pixels.height) else {
        expect pixels.is_set(x, y)
        continue
      }

      if pixels.is_set(x, y) {
        expect least - change < max(low, 0.501) or most + change > high
      } else {
        expect least > max(low, 0.5) - 0.001 and most < high + 0.001
      }
    }
  }
}
