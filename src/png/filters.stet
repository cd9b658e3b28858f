// PNG's row filters, which store each byte as its difference from a guess made from its neighbors.

// These are in the order of their numbers in a file.
pub type Filter = unfiltered | sub | up | average | paeth

// Restores a row in place. A byte's left neighbor is pixel_bytes before it, or else counts as 0.
pub simd fn undo(filter: Filter, edit row: [u8], above: [u8], pixel_bytes: Size) {
  require row.size == above.size, 1 <= pixel_bytes <= row.size

  match filter {
    :unfiltered => {}
    :sub => for at in pixel_bytes..row.size { row[at] +%= row[at - pixel_bytes] }
    :up => for at in 0..row.size { row[at] +%= above[at] }
    :average => {
      for at in 0..pixel_bytes { row[at] +%= above[at] / 2 }
      for at in pixel_bytes..row.size {
        row[at] +%= u8((u16(row[at - pixel_bytes]) + above[at]) / 2)
      }
    }
    :paeth => {
      for at in 0..pixel_bytes { row[at] +%= above[at] }
      for at in pixel_bytes..row.size {
        row[at] +%= paeth_guess(row[at - pixel_bytes], above[at], above[at - pixel_bytes])
      }
    }
  }
}

// Filters a row of three-byte pixels.
pub simd fn apply_paeth(row: [u8], above: [u8], edit out: [u8]) {
  require row.size == above.size, row.size == out.size, row.size >= 3

  for at in 0..3 { out[at] = row[at] -% above[at] }
  for at in 3..row.size {
    out[at] = row[at] -% paeth_guess(row[at - 3], above[at], above[at - 3])
  }
}

// Returns whichever neighbor is nearest to left + above - corner.
inline fn paeth_guess(left: u8, above: u8, corner: u8) -> u8 {
  rise = i16(above) - i16(corner)
  run = i16(left) - i16(corner)
  from_left = max(rise, -rise)
  from_above = max(run, -run)
  from_corner = max(rise + run, -(rise + run))
  other = if from_above <= from_corner { above } else { corner }
  if from_left <= min(from_above, from_corner) { left } else { other }
}
