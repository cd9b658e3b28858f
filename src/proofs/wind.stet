// In any rectangle of a cell, the interpolated wind lies between the winds at its corners.
part of wind

// Whether a wind is in the smallest box that holds four others.
pub spec fn Wind.is_among(self, a: Wind, b: Wind, c: Wind, d: Wind) -> Bool {
  is_among(@x, a.x, b.x, c.x, d.x) and is_among(@y, a.y, b.y, c.y, d.y)
}

spec fn is_among(n: Int, a: Int, b: Int, c: Int, d: Int) -> Bool {
  min(min(a, b), min(c, d)) <= n <= max(max(a, b), max(c, d))
}

pub proof fn corners_bound_a_rectangle(
  cell: Cell,
  west: Int,
  across: Int,
  east: Int,
  north: Int,
  down: Int,
  south: Int,
) {
  require west <= across <= east, north <= down <= south
  claim cell.mix(across, down).is_among(
    cell.mix(west, north),
    cell.mix(east, north),
    cell.mix(west, south),
    cell.mix(east, south),
  )

  Cell { north_west: a, north_east: b, south_west: c, south_east: d } = cell
  corners_bound_a_component(a.x, b.x, c.x, d.x, west, across, east, north, down, south)
  corners_bound_a_component(a.y, b.y, c.y, d.y, west, across, east, north, down, south)
}

proof fn corners_bound_a_component(
  a: Int,
  b: Int,
  c: Int,
  d: Int,
  west: Int,
  across: Int,
  east: Int,
  north: Int,
  down: Int,
  south: Int,
) {
  require west <= across <= east, north <= down <= south
  claim is_among(
    weighted(a, b, c, d, across, down),
    weighted(a, b, c, d, west, north),
    weighted(a, b, c, d, east, north),
    weighted(a, b, c, d, west, south),
    weighted(a, b, c, d, east, south),
  )

  ends_bound_a_line(between(a, b, across), between(c, d, across), north, down, south)
  ends_bound_a_line(between(a, c, north), between(b, d, north), west, across, east)
  ends_bound_a_line(between(a, c, south), between(b, d, south), west, across, east)
}

proof fn ends_bound_a_line(from: Int, to: Int, low: Int, share: Int, high: Int) {
  require low <= share <= high
  claim between(from, to, low) <= between(from, to, share) <= between(from, to, high)
    or between(from, to, high) <= between(from, to, share) <= between(from, to, low)
}
