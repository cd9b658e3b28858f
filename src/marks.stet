// Blank map reads as still air. These marks go where there are no streaks for some other reason.
import ./bitmap { Bitmap, is_before }

pub spec fn is_on_hatch(x: Int, y: Int) -> Bool { (x + y) % 12 == 0 or (x - y) % 12 == 0 }

pub spec fn is_on_dot(x: Int, y: Int) -> Bool { x % 8 < 2 and y % 8 < 2 }

spec fn needs_hatch(missing: Bitmap, labeled: Bitmap, x: Int, y: Int) -> Bool {
  is_on_hatch(x, y) and missing.has(x, y) and not labeled.is_set(x, y)
}

// Returns the pixels of the cross-hatching.
pub fn hatching(missing: Bitmap, labeled: Bitmap) -> Bitmap {
  claim result.width == missing.width and result.height == missing.height
  claim every x: Int, y: Int { result.has(x, y) == needs_hatch(missing, labeled, x, y) }

  var hatched = Bitmap(missing.width, missing.height)
  for y in 0..missing.height {
    invariant hatched.width == missing.width and hatched.height == missing.height
    invariant every column: Int, row: Int {
      hatched.has(column, row) == (row < y and needs_hatch(missing, labeled, column, row))
    }

    if missing.is_clear(y, 0, missing.width) { continue }
    for x in 0..missing.width {
      invariant hatched.width == missing.width and hatched.height == missing.height
      invariant every column: Int, row: Int {
        hatched.has(column, row)
          == (is_before(column, row, x, y) and needs_hatch(missing, labeled, column, row))
      }

      is_on_line = (x + y) % 12 == 0 or (x - y) % 12 == 0
      if is_on_line and missing.is_set(x, y) and not labeled.is_set(x, y) {
        hatched.fill(y, x, x + 1)
      }
    }
  }

  hatched
}
