type Column = Int where -5 <= it <= 205
type Row = Int where -1 <= it <= 3
type Width = Int where 1 <= it <= 200
data Run { y: Row, left: Column, right: Column }

test "matches a set of pixels" (width: Width, filled: List<Run>, asked: Run) {
  var bitmap = Bitmap(width, 3), pixels = Set<(Int, Int)>()
  for run in filled {
    bitmap.fill(run.y, run.left, run.right)
    for x in run.left..run.right { pixels.add((x, run.y)) }
  }

  var is_clear = true
  for x in asked.left..asked.right {
    is_set = pixels.has((x, asked.y)) or not (0 <= x < width and 0 <= asked.y < 3)
    expect bitmap.is_set(x, asked.y) == is_set
    if is_set { is_clear = false }
  }

  expect bitmap.is_clear(asked.y, asked.left, asked.right) == is_clear
}

test "a run is exact at the edges of a word" {
  left = each(0, 1, 63, 64, 65)
  right = each(66, 127, 128, 129, 192)
  var bitmap = Bitmap(192, 1)
  bitmap.fill(0, left, right)
  for x in 0..192 { expect bitmap.is_set(x, 0) == (left <= x < right) }
  expect bitmap.is_clear(0, 0, left) and not bitmap.is_clear(0, 0, left + 1)
  expect bitmap.is_clear(0, right, 192) and not bitmap.is_clear(0, right - 1, 192)
}

test "a box that hangs off the map doesn't spill into the next row" {
  var bitmap = Bitmap(10, 4)
  bitmap.fill_box(8, -3, 15, 2)
  for y in 0..4 {
    for x in 0..10 { expect bitmap.is_set(x, y) == (x >= 8 and y < 2) }
  }
}
