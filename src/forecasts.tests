// Forecasts for tests, and a plain model of the wind in them that shares nothing with the program.
import ./bitmap { Side }
import ./field { Field }
import ./fixed { one }
import ./wind

// Calm air is up to half a meter per second.
pub fn field_of(text: Str, width: Side, height: Side) -> Field {
  Field { grid: wind.parse(text), width, height, calm_speed: one / 2 }
}

pub type Component = Int where -12 <= it <= 12
pub type Count = Int where 1 <= it <= 4

// The points are 4 rows of 4, each (east, north) in m/s, and the top left ones are used.
pub data Forecast {
  columns: Count,
  rows: Count,
  points: [(Component, Component); 16],
  missing: u8?,
}

fn Forecast.point(self, column: Int, row: Int) -> (Component, Component)? {
  index = min(row, @rows - 1) * 4 + min(column, @columns - 1)
  if @missing is some(missing) and missing == index { none } else { @points[index] }
}

pub fn Forecast.text(self) -> Text {
  var text = ""
  for row in 0..@rows {
    for column in 0..@columns {
      text.add(if @point(column, row) is some((east, north)) { "{east},{north} " } else { "- " })
    }

    text.add("\n")
  }

  text
}

// Returns the wind to the right and downward, at fractions of the way across and down the map.
pub fn Forecast.wind_at(self, across: F64, down: F64) -> (F64, F64)? {
  (right, downward, _) = try @mix_at(across, down)
  (right, downward)
}

// Returns the points' speeds, interpolated without their directions.
pub fn Forecast.strength_at(self, across: F64, down: F64) -> F64? { (try @mix_at(across, down)).2 }

fn Forecast.mix_at(self, across: F64, down: F64) -> (F64, F64, F64)? {
  x = across * F64(@columns - 1)
  y = down * F64(@rows - 1)
  column = x.floor().to_int_clamped()
  row = y.floor().to_int_clamped()
  var right = 0.0, downward = 0.0, strength = 0.0
  for (i, j) in [(column, row), (column + 1, row), (column, row + 1), (column + 1, row + 1)] {
    (east, north) = try @point(i, j)
    weight = (1.0 - (x - F64(i)).abs()) * (1.0 - (y - F64(j)).abs())
    right += weight * F64(east)
    downward -= weight * F64(north)
    strength += weight * F64(east * east + north * north).sqrt()
  }

  (right, downward, strength)
}

// Tries nine places in a pixel of a map. Fixed point is good to about a thousandth of a m/s.
pub fn Forecast.has_gap_in(self, x: Int, y: Int, width: Int, height: Int) -> Bool {
  parts = [0.01, 0.5, 0.99]
  parts.any(i => parts.any(j => {
    (right, down) = @wind_at((F64(x) + i) / F64(width), (F64(y) + j) / F64(height)) else return true
    right.hypot(down) < 0.499
  }))
}

// With at most three cells each way, every cell that overlaps a pixel has one of these places.
pub fn Forecast.has_missing_in(self, x: Int, y: Int, width: Int, height: Int) -> Bool {
  parts = [0.01, 0.5, 0.99]
  parts.any(i => parts.any(j => {
    @wind_at((F64(x) + i) / F64(width), (F64(y) + j) / F64(height)) is none
  }))
}
