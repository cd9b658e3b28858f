// Where a position lies in the grid, for the proof that no gap is missed.
part of field

spec fn Area.holds(self, position: Vector) -> Bool {
  @left * one <= position.x < @right * one and @top * one <= position.y < @bottom * one
}

spec fn Field.column_of(self, position: Vector) -> Int {
  position.x * @grid.cells_across() / @width / one
}

spec fn Field.row_of(self, position: Vector) -> Int {
  position.y * @grid.cells_down() / @height / one
}

spec fn Field.is_in_cell(self, position: Vector, column: Int, row: Int) -> Bool {
  @is_on_map(position) and @column_of(position) == column and @row_of(position) == row
}

proof fn keeps_order(low: Int, at: Int, high: Int, cells: Int, pixels: Int) {
  require low <= at <= high, cells >= 1, pixels >= 1
  claim low * cells / pixels <= at * cells / pixels <= high * cells / pixels
}
