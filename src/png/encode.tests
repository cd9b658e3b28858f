import ./inflate { inflate }

test "a file has a header, its filtered rows and an end" {
  file = encode(Picture { width: 2, height: 1, rgb: [10, 20, 30, 11, 22, 33] })
  expect file[..8] == signature
  expect file[12..16] == "IHDR".bytes and file[16..29] == [0, 0, 0, 2, 0, 0, 0, 1, 8, 2, 0, 0, 0]
  expect file[37..41] == "IDAT".bytes
  expect inflate(file[41..41 + file.load_be32(33)], 7) == [4, 10, 20, 30, 1, 2, 3]
  expect file.last_items(12) == [0, 0, 0, 0, 'I', 'E', 'N', 'D', 0xae, 0x42, 0x60, 0x82]
}
