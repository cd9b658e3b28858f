// For the proofs that no gap is missed, and that rounding doesn't spoil a flow.
part of field

spec fn Area.holds(self, position: Vector) -> Bool {
  @left * one <= position.x < @right * one and @top * one <= position.y < @bottom * one
}

spec fn Area.has(self, x: Int, y: Int) -> Bool { @left <= x < @right and @top <= y < @bottom }

// The bitmap has only missing data, and that includes all of it in the cells before this one.
spec fn Field.is_found_up_to(
  self,
  missing: Bitmap,
  filled: Area,
  end_column: Int,
  end_row: Int,
) -> Bool {
  missing.width == @width
    and missing.height == @height
    and (every x: Int, y: Int {
      if filled.has(x, y) { missing.has(x, y) }
    })
    and (every x: Int, y: Int {
      if missing.has(x, y) { @has_missing_in(x, y) }
    })
    and every x: Int, y: Int, column: Int, row: Int {
      if is_before(column, row, end_column, end_row)
          and @grid.corners(column, row) is none
          and @is_in(x, y, column, row) {
        missing.has(x, y)
      }
    }
}

spec fn Field.covers_missing_up_to(self, gaps: Bitmap, end_column: Int, end_row: Int) -> Bool {
  every x: Int, y: Int, column: Int, row: Int {
    if is_before(column, row, end_column, end_row)
        and @grid.corners(column, row) is none
        and @is_in(x, y, column, row) {
      gaps.is_set(x, y)
    }
  }
}

spec fn Field.column_of(self, position: Vector) -> Int {
  position.x * @grid.cells_across() / @width / one
}

spec fn Field.row_of(self, position: Vector) -> Int {
  position.y * @grid.cells_down() / @height / one
}

spec fn Field.is_in_cell(self, position: Vector, column: Int, row: Int) -> Bool {
  @is_on_map(position) and @column_of(position) == column and @row_of(position) == row
}

// The forecast's wind is known all over a pixel that has no missing data in it.
pub proof fn no_unknown_place_is_left_out(field: Field, position: Vector) {
  require field.is_on_map(position), field.wind_at(position) is none
  claim field.has_missing_in(position.x >> fraction_bits, position.y >> fraction_bits)

  a_position_is_in_its_cell(position.x, field.width, field.grid.cells_across())
  a_position_is_in_its_cell(position.y, field.height, field.grid.cells_down())
}

proof fn a_position_is_in_its_cell(at: Int, pixels: Int, cells: Int) {
  require 0 <= at < pixels * one, cells >= 1

  spec cell = at * cells / pixels / one
  claim overlaps(at >> fraction_bits, pixels, cell, cells)
  claim cell * pixels / cells * one <= at < ((cell + 1) * pixels).ceil_div(cells) * one
}

proof fn keeps_order(low: Int, at: Int, high: Int, cells: Int, pixels: Int) {
  require low <= at <= high, cells >= 1, pixels >= 1
  claim low * cells / pixels <= at * cells / pixels <= high * cells / pixels
}

proof fn rounding_keeps_the_heading(wind: Wind, gain: Int, length: Int, heading: Vector) {
  require gain >= 1, length >= 1 << 29
  require length * length
    <= (wind.x * wind.x + wind.y * wind.y) * (gain * gain)
    < (length + 1) * (length + 1)
  require heading.x == wind.x * (one * gain) / length, heading.y == wind.y * (one * gain) / length
  claim heading.is_heading() and is_along(heading, wind)

  (x, y) = (wind.x * gain, wind.y * gain)
  rounding_a_component(x, length, heading.x)
  rounding_a_component(y, length, heading.y)
  area = length * length
  (lost_x, lost_y) = (x * one - heading.x * length, y * one - heading.y * length)
  product_is_within(lost_x, y, length)
  ahead = heading.x * wind.x + heading.y * wind.y
  aside = heading.x * wind.y - heading.y * wind.x
  factor = gain * length
  prove ahead * factor >= (one - 2) * area
  prove -2 * area <= aside * factor <= 2 * area

  // Dividing by the factor bounds the error on each side.
  scaling_keeps_order(ahead, 10_000 * aside, factor)
  scaling_keeps_order(10_000 * aside, -ahead, factor)
}

proof fn rounding_a_component(part: Int, length: Int, rounded: Int) {
  require length >= 1, part * part < (length + 1) * (length + 1), rounded == part * one / length
  claim -length <= part <= length
  claim -length <= part * one - rounded * length <= length
  claim 0
    <= part * part * one * one - rounded * rounded * length * length
    <= 2 * one * length * length
}

proof fn product_is_within(a: Int, b: Int, most: Int) {
  require -most <= a <= most, -most <= b <= most
  claim -most * most <= a * b <= most * most
}

proof fn a_root_scales_down(squared: Int, gain: Int, length: Int) {
  require gain >= 1,
    length >= 0,
    length * length <= squared * (gain * gain) < (length + 1) * (length + 1)

  spec root = length / gain
  claim root * root <= squared < (root + 1) * (root + 1)

  // Both bounds are squared, and then the gain is divided out.
  product_grows(root * gain, root * gain, length, length)
  product_grows(length + 1, length + 1, (root + 1) * gain, (root + 1) * gain)
  scaling_keeps_order(root * root, squared, gain * gain)
  scaling_keeps_order((root + 1) * (root + 1), squared, gain * gain)
}
