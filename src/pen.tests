test "the width goes from one pixel in still air to the full width at the top speed" {
  pen = Pen { width: 7, length: 100, top_speed: 10 * one }
  expect 2 * pen.radius(0) == one
  expect 2 * pen.radius(5 * one) == 4 * one
  expect 2 * pen.radius(10 * one) == 7 * one
  expect 2 * pen.radius(30 * one) == 7 * one
}

test "faster wind is never narrower" (pen: Pen, slow: u32, more: u32) {
  expect pen.radius(slow) <= pen.radius(Int(slow) + more)
}
