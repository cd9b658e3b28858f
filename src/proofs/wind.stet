// In any rectangle of a cell, the interpolated wind lies between the winds at its corners. It's no
// faster than its strength, which is low wherever its headroom is high.
part of wind

// Whether a wind is in the smallest box that holds four others.
pub spec fn Wind.is_among(self, a: Wind, b: Wind, c: Wind, d: Wind) -> Bool {
  is_among(@x, a.x, b.x, c.x, d.x) and is_among(@y, a.y, b.y, c.y, d.y)
}

spec fn is_among(n: Int, a: Int, b: Int, c: Int, d: Int) -> Bool {
  min(min(a, b), min(c, d)) <= n <= max(max(a, b), max(c, d))
}

pub proof fn corners_bound_a_rectangle(
  cell: Cell,
  west: Int,
  across: Int,
  east: Int,
  north: Int,
  down: Int,
  south: Int,
) {
  require west <= across <= east, north <= down <= south
  claim cell.mix(across, down).is_among(
    cell.mix(west, north),
    cell.mix(east, north),
    cell.mix(west, south),
    cell.mix(east, south),
  )

  Cell { north_west: a, north_east: b, south_west: c, south_east: d } = cell
  corners_bound_a_component(a.x, b.x, c.x, d.x, west, across, east, north, down, south)
  corners_bound_a_component(a.y, b.y, c.y, d.y, west, across, east, north, down, south)
}

proof fn corners_bound_a_component(
  a: Int,
  b: Int,
  c: Int,
  d: Int,
  west: Int,
  across: Int,
  east: Int,
  north: Int,
  down: Int,
  south: Int,
) {
  require west <= across <= east, north <= down <= south
  claim is_among(
    weighted(a, b, c, d, across, down),
    weighted(a, b, c, d, west, north),
    weighted(a, b, c, d, east, north),
    weighted(a, b, c, d, west, south),
    weighted(a, b, c, d, east, south),
  )

  ends_bound_a_line(between(a, b, across), between(c, d, across), north, down, south)
  ends_bound_a_line(between(a, c, north), between(b, d, north), west, across, east)
  ends_bound_a_line(between(a, c, south), between(b, d, south), west, across, east)
}

proof fn ends_bound_a_line(from: Int, to: Int, low: Int, share: Int, high: Int) {
  require low <= share <= high
  claim between(from, to, low) <= between(from, to, share) <= between(from, to, high)
    or between(from, to, high) <= between(from, to, share) <= between(from, to, low)
}

pub spec fn Grid.is_headroom_of(self, grid: Grid) -> Bool {
  @columns == grid.columns
    and @rows == grid.rows
    and @points.size == grid.points.size
    and every index, point in @points { is_headroom(point, grid.points[index]) }
}

spec fn is_headroom(headroom: Vector?, point: Vector?) -> Bool {
  wind = point else return headroom is none
  headroom is some(spare) and spare.x == ceiling - speed_of(wind) and spare.x >= 0 and spare.y == 0
}

pub proof fn headroom_bounds_the_strength(grid: Grid, headroom: Grid, across: Int, down: Int) {
  require headroom.is_headroom_of(grid), across >= 0, down >= 0
  claim if headroom.wind_at(across, down) is some(spare) {
    spare.x >= 0
      and spare.y == 0
      and grid.strength_at(across, down) is some(strength)
      and strength <= ceiling - spare.x
  }

  (column, row) = (across / one, down / one)
  if headroom.corners(column, row) is some(cell) {
    Cell { north_west: a, north_east: b, south_west: c, south_east: d } = cell
    mixes_add_up(a.x, b.x, c.x, d.x, across % one, down % one)
  }
}

proof fn mixes_add_up(a: Int, b: Int, c: Int, d: Int, across: Fraction, down: Fraction) {
  require a >= 0, b >= 0, c >= 0, d >= 0
  claim weighted(a, b, c, d, across, down) >= 0
  claim weighted(ceiling - a, ceiling - b, ceiling - c, ceiling - d, across, down)
    <= ceiling - weighted(a, b, c, d, across, down)
}

// Winds can cancel, but never add up to more than their strength, but for rounding.
pub proof fn the_strength_bounds_the_wind(grid: Grid, across: Int, down: Int) {
  require across >= 0, down >= 0
  claim if grid.wind_at(across, down) is some(wind) {
    grid.strength_at(across, down) is some(strength)
      and strength >= 0
      and is_within(wind.x, wind.y, strength + 4)
  }

  if grid.corners(across / one, down / one) is some(cell) {
    Cell { north_west: a, north_east: b, south_west: c, south_east: d } = cell
    speeds_bound_a_cell(
      cell,
      speed_of(a),
      speed_of(b),
      speed_of(c),
      speed_of(d),
      across % one,
      down % one,
    )
  }
}

proof fn speeds_bound_a_cell(
  cell: Cell,
  p: Int,
  q: Int,
  r: Int,
  s: Int,
  across: Fraction,
  down: Fraction,
) {
  require p >= 0, is_within(cell.north_west.x, cell.north_west.y, p + 1)
  require q >= 0, is_within(cell.north_east.x, cell.north_east.y, q + 1)
  require r >= 0, is_within(cell.south_west.x, cell.south_west.y, r + 1)
  require s >= 0, is_within(cell.south_east.x, cell.south_east.y, s + 1)

  spec wind = cell.mix(across, down)
  spec strength = weighted(p, q, r, s, across, down)
  claim strength >= 0 and is_within(wind.x, wind.y, strength + 4)

  Cell { north_west: a, north_east: b, south_west: c, south_east: d } = cell
  (north_x, north_y, north) =
    (between(a.x, b.x, across), between(a.y, b.y, across), between(p + 1, q + 1, across))
  (south_x, south_y, south) =
    (between(c.x, d.x, across), between(c.y, d.y, across), between(r + 1, s + 1, across))
  speeds_bound_a_line(a.x, a.y, p + 1, b.x, b.y, q + 1, across)
  speeds_bound_a_line(c.x, c.y, r + 1, d.x, d.y, s + 1, across)
  speeds_bound_a_line(north_x, north_y, north, south_x, south_y, south, down)
  mixes_add_up(p, q, r, s, across, down)
  rounding_adds_little(
    between(north_x, south_x, down),
    between(north_y, south_y, down),
    between(north, south, down),
  )
}

proof fn speeds_bound_a_line(
  x: Int,
  y: Int,
  speed: Int,
  to_x: Int,
  to_y: Int,
  to_speed: Int,
  share: Fraction,
) {
  require speed >= 0, to_speed >= 0, is_within(x, y, speed), is_within(to_x, to_y, to_speed)
  claim between(speed, to_speed, share) >= 0
  claim is_within(between(x, to_x, share), between(y, to_y, share), between(speed, to_speed, share))

  rest = one - share
  triangle_inequality(
    x * rest,
    y * rest,
    speed * rest,
    to_x * share,
    to_y * share,
    to_speed * share,
  )
}

proof fn rounding_adds_little(x: Int, y: Int, length: Int) {
  require length >= 0, is_within(x, y, length)
  claim is_within(x >> 32, y >> 32, (length >> 32) + 3)

  unit = 1 << 32
  (lost_x, lost_y) = (x - (x >> 32) * unit, y - (y >> 32) * unit)
  product_grows(lost_x, lost_x, unit, unit)
  product_grows(lost_y, lost_y, unit, unit)
  triangle_inequality(x, y, length, -lost_x, -lost_y, 2 * unit)
}
