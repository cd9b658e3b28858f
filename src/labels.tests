test "columns are found by name, and a name may hold a comma" {
  expect parse("name,y,x,width,height\n\"Ashby, Upper\", 2, -1, 30, 9\n")
    == [Label { x: -1, y: 2, width: 30, height: 9 }]
  expect parse("x,y,width,height\n") == []
}

test "a label that would reserve nothing is refused" {
  expect parse(
    each("x,y,width,height\n1,1,0,5", "x,y,width,height\n1,1,5,-5", "x,y,width\n1,1,5")
  ) fails csv.RecordError { .. }
}

test "a label takes its rectangle and its padding, and no more" {
  var obstacles = Bitmap(12, 12)
  add_to([Label { x: 4, y: 1, width: 3, height: 2 }], 2, edit obstacles)
  for y in 0..12 {
    for x in 0..12 { expect obstacles.is_set(x, y) == (2 <= x < 9 and y < 5) }
  }
}

test "labels may be far off the map, or far larger" {
  var obstacles = Bitmap(3, 3)
  far = i32.max_value()
  add_to([Label { x: far, y: far, width: far, height: far }], 65_535, edit obstacles)
  expect not obstacles.is_set(2, 2)
  add_to([Label { x: -9, y: -9, width: far, height: far }], 0, edit obstacles)
  expect obstacles.is_set(0, 0) and obstacles.is_set(2, 2)
}
