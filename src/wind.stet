// The forecast: a grid of winds, read from text, with the winds between its points interpolated.
import ./circle { is_within, triangle_inequality }
import ./fixed { Vector, fraction_bits, one }
import ./speed { to_fixed_toward_zero }

part proofs/wind

// A larger number is taken to be a code for missing data, such as 99 or 9999, and not a speed.
pub const max_speed = 90

// A speed that's above every wind, in fixed point.
pub const ceiling = (max_speed + 1) * one

pub type Grid { pub readonly columns: Size, pub readonly rows: Size, points: List<Vector?> }
  where columns >= 1, rows >= 1

// The winds at the corners of one square of the grid.
pub data Cell { north_west: Vector, north_east: Vector, south_west: Vector, south_east: Vector }

pub type Fraction = Int where 0 <= it <= one

pub table Problem | message: Str {
  empty           | "there's no wind in it"
  ragged          | "it has a different number of points from the first row"
  malformed       | "expected FROM/SPEED, EAST,NORTH or -"
  bad_direction   | "a direction has to be from 0 to 360"
  bad_speed       | "a speed has to be from 0 to 90 m/s (write - for missing data)"
  bad_size        | "expected size COLUMNS ROWS, with two whole numbers of 1 or more"
  misplaced_size  | "a grid can have only one size line, before its points"
}

// Lines and points are counted from 1.
pub data Invalid { problem: Problem, line: Int? = none, point: Int? = none }

pub Invalid is Shown {
  fn text(self) -> Text {
    match (@line, @point) {
      (some(line), some(point)) => "line {line}, point {point}: {@problem.message}"
      (some(line), none) => "line {line}: {@problem.message}"
      (none, _) => @problem.message
    }
  }
}

pub data Shape { columns: Int, rows: Int }

pub data WrongSize { expected: Shape, found: Shape }

pub WrongSize is Shown {
  fn text(self) -> Text {
    "expected {@expected.columns} by {@expected.rows} points, found {@found.columns} by {@found.rows}"
  }
}

// Reads a row of points from each line, north first. README.md describes the format.
pub fn parse(text: Str) -> Grid fails Invalid | WrongSize { parse_lines(lines_of(text), 1) }

// Returns every line, without its comment.
pub fn lines_of(text: Str) -> List<Str> {
  var lines = List<Str>()
  for piece in text.trim_prefix("\u{feff}").lines() {
    for line in piece.split('\r') { lines.push(line.cut('#').0) }
  }

  lines
}

pub fn parse_lines(lines: [Str], first_line: Int) -> Grid fails Invalid | WrongSize {
  // A grid that disagrees with its size line is refused.
  claim if succeeds {
    every parse_size(_) returned size {
      size == Shape { columns: result.columns, rows: result.rows }
    }
  }

  var points = List<Vector?>(), columns = 0, rows = 0
  var stated: Shape? = none
  for index, content in lines {
    invariant every parse_size(_) returned size { size == stated and size is not none }

    line = first_line + index
    if content.words().first() == "size" {
      if rows > 0 or stated is not none { fail Invalid { problem: :misplaced_size, line } }

      stated = parse_size(content) else fail Invalid { problem: :bad_size, line }
      continue
    }

    var count = 0
    for word in content.words() {
      count += 1
      point = parse_point(word) catch problem { fail Invalid { problem, line, point: count } }

      points.push(point)
    }

    if count == 0 { continue }
    if rows > 0 and count != columns { fail Invalid { problem: :ragged, line } }
    columns = count
    rows += 1
  }

  if rows == 0 { fail Invalid { problem: :empty } }
  found = Shape { columns, rows }
  if stated is some(expected) and expected != found { fail WrongSize { expected, found } }
  Grid { columns, rows, points }
}

fn parse_size(line: Str) -> Shape? {
  [_, first, second] = line.words().list() else return none
  columns = try first.parse_digits(10)
  rows = try second.parse_digits(10)
  if columns < 1 or rows < 1 { return none }
  Shape { columns, rows }
}

fn parse_point(word: Str) -> Vector? fails Problem {
  if word == "-" { return none }

  if word.cut('/') is (first, some(second)) {
    degrees = parse_number(first)
    speed = parse_number(second)
    if not (0.0 <= degrees <= 360.0) { fail :bad_direction }
    if not (0.0 <= speed <= F64(max_speed)) { fail :bad_speed }

    // A forecast says where the wind comes from, clockwise from north.
    angle = degrees.to_radians()
    return from_components(-speed * angle.sin(), -speed * angle.cos())
  }

  (first, some(second)) = word.cut(',') else fail :malformed
  east = parse_number(first)
  north = parse_number(second)
  if not (east.hypot(north) <= F64(max_speed)) { fail :bad_speed }
  from_components(east, north)
}

fn parse_number(text: Str) -> F64 fails Problem { text.to_float() else fail :malformed }

// Rounds toward zero, so that a wind just at the calm limit is calm from every direction.
fn from_components(east: F64, north: F64) -> Vector {
  Vector { x: to_fixed_toward_zero(east), y: -to_fixed_toward_zero(north) }
}

pub fn Grid.shape(self) -> Shape { Shape { columns: @columns, rows: @rows } }

pub fn Grid.missing_count(self) -> Int { @points.count(point => point is none) }

// Returns a grid whose winds all blow east, each as fast as this one's is short of the ceiling.
// They can't cancel each other, so it's slow just where these points' speeds are high.
pub fn Grid.headroom(self) -> Grid {
  claim result.is_headroom_of(self)

  Grid { columns: @columns, rows: @rows, points: @points.map(headroom_above) }
}

fn headroom_above(point: Vector?) -> Vector? {
  claim is_headroom(result, point)

  wind = try point
  headroom: Size = ceiling - wind.length_squared().isqrt()
  Vector { x: headroom, y: 0 }
}

// A grid that's one point wide or high still has one cell that way, with the same wind throughout.
pub fn Grid.cells_across(self) -> Int {
  claim result == if @columns == 1 { 1 } else { @columns - 1 }

  max(@columns - 1, 1)
}

pub fn Grid.cells_down(self) -> Int {
  claim result == if @rows == 1 { 1 } else { @rows - 1 }

  max(@rows - 1, 1)
}

// A wind in a claim, where numbers have no limits.
pub spec data Wind { x: Int, y: Int }

// What the forecast says at a place, which is measured in cells and in fixed point.
pub spec fn Grid.wind_at(self, across: Int, down: Int) -> Wind? {
  cell = try @corners(across / one, down / one)
  cell.mix(across % one, down % one)
}

// The strength at a place is the points' speeds, interpolated without their directions.
pub spec fn Grid.strength_at(self, across: Int, down: Int) -> Int? {
  cell = try @corners(across / one, down / one)
  Cell { north_west: a, north_east: b, south_west: c, south_east: d } = cell
  weighted(speed_of(a), speed_of(b), speed_of(c), speed_of(d), across % one, down % one)
}

spec fn speed_of(wind: Vector) -> Int { square_root(wind.x * wind.x + wind.y * wind.y) }

// Unlike isqrt, this takes a number of any size.
spec fn square_root(n: Int) -> Int {
  opaque

  claim result >= 0 and result * result <= max(n, 0) < (result + 1) * (result + 1)

  if n <= 0 { return 0 }
  even = 2 * square_root(n / 4)
  if (even + 1) * (even + 1) <= n { even + 1 } else { even }
}

pub spec fn Grid.corners(self, column: Int, row: Int) -> Cell? {
  Cell {
    north_west: try @point(column, row),
    north_east: try @point(column + 1, row),
    south_west: try @point(column, row + 1),
    south_east: try @point(column + 1, row + 1),
  }
}

spec fn Grid.point(self, column: Int, row: Int) -> Vector? {
  try @points.get(min(row, @rows - 1) * @columns + min(column, @columns - 1))
}

pub spec fn Cell.mix(self, across: Int, down: Int) -> Wind {
  Wind {
    x: weighted(@north_west.x, @north_east.x, @south_west.x, @south_east.x, across, down),
    y: weighted(@north_west.y, @north_east.y, @south_west.y, @south_east.y, across, down),
  }
}

// Each corner counts for more the nearer it is.
spec fn weighted(a: Int, b: Int, c: Int, d: Int, across: Int, down: Int) -> Int {
  between(between(a, b, across), between(c, d, across), down) >> (2 * fraction_bits)
}

spec fn between(from: Int, to: Int, share: Int) -> Int { from * (one - share) + to * share }

// Returns none if any corner is missing, since the wind inside would be a guess.
pub fn Grid.cell(self, column: Int, row: Int) -> Cell? {
  require 0 <= column < @cells_across(), 0 <= row < @cells_down()
  claim result == @corners(column, row)

  east = min(column + 1, @columns - 1)
  south = min(row + 1, @rows - 1)
  Cell {
    north_west: try @points[row * @columns + column],
    north_east: try @points[row * @columns + east],
    south_west: try @points[south * @columns + column],
    south_east: try @points[south * @columns + east],
  }
}

pub fn Cell.at(self, across: Fraction, down: Fraction) -> Vector {
  claim Wind { x: result.x, y: result.y } == @mix(across, down)

  Vector {
    x: blend(@north_west.x, @north_east.x, @south_west.x, @south_east.x, across, down),
    y: blend(@north_west.y, @north_east.y, @south_west.y, @south_east.y, across, down),
  }
}

// Rounds only once, so that in any rectangle the result lies between those at the corners.
fn blend(a: Int, b: Int, c: Int, d: Int, across: Fraction, down: Fraction) -> Int {
  claim result == weighted(a, b, c, d, across, down)

  north = a * one + (b - a) * across
  south = c * one + (d - c) * across
  (north * one + (south - north) * down) >> (2 * fraction_bits)
}
