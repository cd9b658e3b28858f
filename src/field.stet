// The wind at each place on the map. The grid is stretched so that its corners are the map's.
import ./bitmap { Bitmap, Side, is_before }
import ./fixed { Vector, fraction_bits, one }
import ./wind { Cell, Fraction, Grid, Wind, corners_bound_a_rectangle }

part proofs/field

// Air that's no faster than calm_speed, which is in fixed point, is calm.
pub data Field { grid: Grid, width: Side, height: Side, calm_speed: Int }

// The way that moving air goes, and how fast. The speed is above zero.
pub data Flow { heading: Vector, speed: Size }

// The forecast's wind at a position on the map, or none if it's missing.
pub spec fn Field.wind_at(self, position: Vector) -> Wind? {
  @grid.wind_at(
    position.x * @grid.cells_across() / @width,
    position.y * @grid.cells_down() / @height,
  )
}

pub spec fn Field.strength_at(self, position: Vector) -> Int? {
  @grid.strength_at(
    position.x * @grid.cells_across() / @width,
    position.y * @grid.cells_down() / @height,
  )
}

pub spec fn Field.is_on_map(self, position: Vector) -> Bool {
  0 <= position.x < @width * one and 0 <= position.y < @height * one
}

// Whether a position is on the map, and has neither missing data nor calm air.
pub spec fn Field.is_windy(self, position: Vector) -> Bool {
  @is_on_map(position)
    and @wind_at(position) is some(wind)
    and wind.x * wind.x + wind.y * wind.y > @calm_speed * @calm_speed
}

// Whether there's calm air or missing data anywhere in a pixel, or it's off the map.
pub spec fn Field.has_gap_in(self, x: Int, y: Int) -> Bool {
  any position: Vector {
    position.x >> fraction_bits == x
      and position.y >> fraction_bits == y
      and not @is_windy(position)
  }
}

// Whether any part of a pixel is in a cell of the grid that has a missing corner.
pub spec fn Field.has_missing_in(self, x: Int, y: Int) -> Bool {
  any column: Int, row: Int {
    @grid.corners(column, row) is none and @is_in(x, y, column, row)
  }
}

spec fn Field.is_in(self, x: Int, y: Int, column: Int, row: Int) -> Bool {
  opaque
  overlaps(x, @width, column, @grid.cells_across())
    and overlaps(y, @height, row, @grid.cells_down())
}

// A side of the map is divided evenly into pixels, and also into cells.
spec fn overlaps(pixel: Int, pixels: Int, cell: Int, cells: Int) -> Bool {
  0 <= cell < cells and pixel * cells < (cell + 1) * pixels and cell * pixels < (pixel + 1) * cells
}

// Whether a heading goes the way that the forecast's wind does, to a hundredth of a degree.
pub spec fn Field.is_downwind(self, position: Vector, heading: Vector) -> Bool {
  @is_windy(position)
    and heading.is_heading()
    and @wind_at(position) is some(wind)
    and is_along(heading, wind)
}

// Whether a flow has the forecast's direction and speed.
pub spec fn Field.has_flow(self, position: Vector, flow: Flow) -> Bool {
  @is_downwind(position, flow.heading)
    and @wind_at(position) is some(wind)
    and has_speed(wind, flow.speed)
}

spec fn is_along(heading: Vector, wind: Wind) -> Bool {
  ahead = heading.x * wind.x + heading.y * wind.y
  aside = heading.x * wind.y - heading.y * wind.x
  -ahead < 10_000 * aside < ahead
}

spec fn has_speed(wind: Wind, speed: Int) -> Bool {
  speed > 0 and speed * speed <= wind.x * wind.x + wind.y * wind.y < (speed + 1) * (speed + 1)
}

// Returns none off the map, and where the air is calm or the data is missing.
pub fn Field.flow_at(self, position: Vector) -> Flow? {
  claim (result is not none) == @is_windy(position)
  claim if result is some(flow) { @has_flow(position, flow) }

  if not (0 <= position.x < @width * one and 0 <= position.y < @height * one) { return none }
  across = @across(position.x)
  down = @down(position.y)
  cell = try @grid.cell(across >> fraction_bits, down >> fraction_bits)
  wind = cell.at(across % one, down % one)
  if @is_calm(wind) { return none }

  flow_of(wind)
}

fn flow_of(wind: Vector) -> Flow {
  proved require wind.x != 0 or wind.y != 0
  claim result.heading.is_heading() and is_along(result.heading, Wind { x: wind.x, y: wind.y })
  claim has_speed(Wind { x: wind.x, y: wind.y }, result.speed)

  // The wind is scaled up to 30 bits first, or a faint one's length would be mostly rounding.
  squared = wind.length_squared()
  shift = (60 - squared.bit_width()) / 2
  length = (squared << (2 * shift)).isqrt()
  scale = one << shift
  heading = Vector { x: wind.x * scale / length, y: wind.y * scale / length }
  prove length >= 1 << 29
  proof rounding_keeps_the_heading(Wind { x: wind.x, y: wind.y }, 1 << shift, length, heading)
  proof a_root_scales_down(squared, 1 << shift, length)
  Flow { heading, speed: length >> shift }
}

fn Field.is_calm(self, wind: Vector) -> Bool { wind.length_squared() <= @calm_speed * @calm_speed }

// These two convert from pixels to cells, both in fixed point.
fn Field.across(self, x: Int) -> Int { x * @grid.cells_across() / @width }

fn Field.down(self, y: Int) -> Int { y * @grid.cells_down() / @height }

// The pixels from left and top up to, but not including, right and bottom.
data Area { left: Int, top: Int, right: Int, bottom: Int }

// Returns the pixels that are in a cell, wholly or partly.
fn Field.area_of(self, column: Int, row: Int) -> Area {
  require 0 <= column < @grid.cells_across(), 0 <= row < @grid.cells_down()
  claim every x: Int, y: Int { result.has(x, y) == @is_in(x, y, column, row) }
  claim every position: Vector {
    if @is_in_cell(position, column, row) { result.holds(position) }
  } by {
    a_position_is_in_its_cell(position.x, @width, @grid.cells_across())
    a_position_is_in_its_cell(position.y, @height, @grid.cells_down())
  }

  Area {
    left: column * @width / @grid.cells_across(),
    top: row * @height / @grid.cells_down(),
    right: ((column + 1) * @width).ceil_div(@grid.cells_across()),
    bottom: ((row + 1) * @height).ceil_div(@grid.cells_down()),
  }
}

// Returns a bitmap of the pixels that have missing data anywhere in their squares.
pub fn Field.missing(self) -> Bitmap {
  claim result.width == @width and result.height == @height
  claim every x: Int, y: Int { result.has(x, y) == @has_missing_in(x, y) }

  var missing = Bitmap(@width, @height), filled = Area { left: 0, top: 0, right: 0, bottom: 0 }
  for row in 0..@grid.cells_down() {
    invariant @is_found_up_to(missing, filled, 0, row)

    for column in 0..@grid.cells_across() {
      invariant @is_found_up_to(missing, filled, column, row)

      if @grid.cell(column, row) is not none { continue }

      // In a grid that's finer than the map, many cells in turn have the same pixels.
      area = @area_of(column, row)
      if area != filled {
        missing.fill_box(area.left, area.top, area.right, area.bottom)
      }

      filled = area
    }
  }

  missing
}

// Unless there's wind at a position, its pixel is set in gaps.
spec fn Field.is_covered(self, position: Vector, gaps: Bitmap) -> Bool {
  @is_windy(position) or gaps.is_set(position.x >> fraction_bits, position.y >> fraction_bits)
}

// Returns a bitmap of the pixels that have calm air or missing data anywhere in their squares.
// Looking only at their centers would let a streak jump a strip of calm that's under a pixel wide.
//
// A pixel's east and south edges are rounded down to a Fraction of a cell, and it looks past them
// by overreach. In the sliver that's lost, the wind can change by up to 0.003 m/s. Only the tint
// has to look there, since it's promised to keep within 0.001 m/s of its range. The rules for
// streaks and marks are about the wind in fixed point, which never comes from that sliver.
pub fn Field.gaps(self, overreach: Fraction = 0) -> Bitmap {
  claim result.width == @width and result.height == @height
  claim every x: Int, y: Int {
    if @has_gap_in(x, y) { result.is_set(x, y) }
  }

  claim every x: Int, y: Int {
    if @has_missing_in(x, y) { result.is_set(x, y) }
  }

  var gaps = Bitmap(@width, @height)
  cells_across = @grid.cells_across()
  cells_down = @grid.cells_down()

  // Each position is in some cell, so covering the cells row by row covers the map.
  prove every position: Vector {
    if @is_on_map(position) {
      0 <= @column_of(position) < cells_across and 0 <= @row_of(position) < cells_down
    }
  } by {
    a_position_is_in_its_cell(position.x, @width, cells_across)
    a_position_is_in_its_cell(position.y, @height, cells_down)
  }

  for row in 0..cells_down {
    // The rows of cells above this one are covered.
    invariant gaps.width == @width and gaps.height == @height
    invariant @covers_missing_up_to(gaps, 0, row)
    invariant every position: Vector {
      if @row_of(position) < row { @is_covered(position, gaps) }
    }

    for column in 0..cells_across {
      invariant @covers_missing_up_to(gaps, column, row)
      invariant every position: Vector {
        if @row_of(position) < row or (@row_of(position) == row and @column_of(position) < column) {
          @is_covered(position, gaps)
        }
      }

      area = @area_of(column, row)
      if @grid.cell(column, row) is some(cell) {
        @add_calm(cell, column, row, area, overreach, edit gaps)
      } else {
        gaps.fill_box(area.left, area.top, area.right, area.bottom)
      }
    }
  }

  gaps
}

// Every wind in a rectangle of a cell is a mix of the four at its corners. So those four settle
// most areas at once, and only an area on the edge of the calm has to be split.
fn Field.add_calm(
  self,
  cell: Cell,
  column: Int,
  row: Int,
  area: Area,
  overreach: Fraction,
  edit gaps: Bitmap,
) {
  proved require @grid.corners(column, row) == cell
  claim gaps.width == old gaps.width and gaps.height == old gaps.height
  claim every x: Int, y: Int {
    if (old gaps).is_set(x, y) { gaps.is_set(x, y) }
  }

  claim every position: Vector {
    if area.holds(position) and @is_in_cell(position, column, row) { @is_covered(position, gaps) }
  }

  west = within_cell(@across(area.left * one), column)
  east = within_cell(@across(area.right * one) + overreach, column)
  north = within_cell(@down(area.top * one), row)
  south = within_cell(@down(area.bottom * one) + overreach, row)
  corners = [cell.at(west, north), cell.at(east, north), cell.at(west, south), cell.at(east, south)]
  slowest = slowest_between(corners)
  if not @is_calm(slowest) {
    prove every position: Vector {
      if area.holds(position) and @is_in_cell(position, column, row) { @is_windy(position) }
    } by {
      across = position.x * @grid.cells_across() / @width % one
      down = position.y * @grid.cells_down() / @height % one
      keeps_order(area.left * one, position.x, area.right * one, @grid.cells_across(), @width)
      keeps_order(area.top * one, position.y, area.bottom * one, @grid.cells_down(), @height)
      corners_bound_a_rectangle(cell, west, across, east, north, down, south)
      wind = cell.mix(across, down)
      prove slowest.x * slowest.x <= wind.x * wind.x
      prove slowest.y * slowest.y <= wind.y * wind.y
    }

    return
  }

  width = area.right - area.left
  height = area.bottom - area.top
  if (width == 1 and height == 1) or corners.all(wind => @is_calm(wind)) {
    gaps.fill_box(area.left, area.top, area.right, area.bottom)
  } else if width > height {
    middle = area.left + width / 2
    @add_calm(cell, column, row, Area { ..area, right: middle }, overreach, edit gaps)
    @add_calm(cell, column, row, Area { ..area, left: middle }, overreach, edit gaps)
  } else {
    middle = area.top + height / 2
    @add_calm(cell, column, row, Area { ..area, bottom: middle }, overreach, edit gaps)
    @add_calm(cell, column, row, Area { ..area, top: middle }, overreach, edit gaps)
  }
}

// A pixel can straddle two cells, and each of them looks only at its own part.
fn within_cell(cells: Int, index: Int) -> Fraction { (cells - index * one).clamp(0, one) }

// Returns a wind that's no faster than any mix of these: the slowest in the box that holds them.
fn slowest_between(winds: [Vector; 4]) -> Vector {
  [a, b, c, d] = winds
  Vector { x: nearest_zero(a.x, b.x, c.x, d.x), y: nearest_zero(a.y, b.y, c.y, d.y) }
}

fn nearest_zero(a: Int, b: Int, c: Int, d: Int) -> Int {
  0.clamp(min(min(a, b), min(c, d)), max(max(a, b), max(c, d)))
}
