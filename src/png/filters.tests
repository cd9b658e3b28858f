// This is the predictor as the PNG specification writes it.
fn plain_paeth(a: u8, b: u8, c: u8) -> u8 {
  p = Int(a) + b - c
  (pa, pb, pc) = ((p - a).abs(), (p - b).abs(), (p - c).abs())
  if pa <= pb and pa <= pc { a } else if pb <= pc { b } else { c }
}

test "each filter is undone as the specification says" (
  filter: Filter,
  row: [u8; 12],
  above: [u8; 12],
) {
  pixel_bytes = each(1, 3, 4, 6)
  var stored = row
  for at in 0..12 {
    left = row.get(at - pixel_bytes) else 0
    corner = above.get(at - pixel_bytes) else 0
    stored[at] -%= match filter {
      :unfiltered => 0
      :sub => left
      :up => above[at]
      :average => u8((Int(left) + above[at]) / 2)
      :paeth => plain_paeth(left, above[at], corner)
    }
  }

  if filter == :paeth and pixel_bytes == 3 {
    var applied = [u8(0); 12]
    apply_paeth(row, above, edit applied)
    expect applied == stored
  }

  undo(filter, edit stored, above, pixel_bytes)
  expect stored == row
}
