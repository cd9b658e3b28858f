test "the checksum matches a plain version" (bytes: List<u8>, run: u16) {
  all = bytes + List.filled(run % 9000, u8(255))
  var low = 1, high = 0
  for byte in all {
    low = (low + byte) % 65_521
    high = (high + low) % 65_521
  }

  expect adler32(all) == high * 65_536 + low
}

test "the codes in RFC 1951's example, with their bits reversed" {
  expect codes_for([3, 3, 3, 3, 3, 2, 4, 4])
    == [0b010, 0b110, 0b001, 0b101, 0b011, 0, 0b0111, 0b1111]
  expect codes_for([1, 1, 1]) is none
}

test "the last ranges in RFC 1951's tables" {
  expect length_range(27) == Range { base: 227, extra_bits: 5 }
  expect distance_range(29) == Range { base: 24_577, extra_bits: 13 }
}
