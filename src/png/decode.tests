import random
import ./deflate { deflate }
import ./encode { put_chunk }

type Small = Int where 1 <= it <= 9

// Builds a file from its header's fields, its filtered lines and any other chunks.
fn file_of(size: (u32, u32), format: [u8; 3], lines: [u8], extra: [(Str, [u8])] = []) -> List<u8> {
  [depth, code, interlace] = format
  var file = copy signature[..]
  header = concat([size.0.be_bytes(), size.1.be_bytes(), [depth, code, 0, 0, interlace]])
  put_chunk("IHDR", header, edit file)
  for (kind, body) in extra { put_chunk(kind, body, edit file) }
  put_chunk("IDAT", deflate(lines), edit file)
  put_chunk("IEND", [], edit file)
  file
}

fn two_pixels(depth: u8, code: u8, row: [u8], extra: [(Str, [u8])] = []) -> List<u8> {
  decode(file_of((2, 1), [depth, code, 0], [u8(0)] + row, extra)).rgb
}

test "what's written reads back" (width: Small, height: Small, seed: u8) {
  var rng = random.new(seed)
  picture = Picture { width, height, rgb: rng.bytes(3 * width * height) }
  expect decode(encode.encode(picture)) == picture
}

test "gray, at each depth" {
  expect two_pixels(1, 0, [0b0100_0000]) == [0, 0, 0, 255, 255, 255]
  expect two_pixels(2, 0, [0b0110_0000]) == [85, 85, 85, 170, 170, 170]
  expect two_pixels(4, 0, [0x1e]) == [17, 17, 17, 238, 238, 238]
  expect two_pixels(8, 0, [7, 200]) == [7, 7, 7, 200, 200, 200]
  expect two_pixels(16, 0, [7, 7, 255, 255]) == [7, 7, 7, 255, 255, 255]
}

test "what's transparent is shown over white" {
  expect two_pixels(8, 6, [1, 2, 3, 255, 0, 0, 0, 51]) == [1, 2, 3, 204, 204, 204]
  expect two_pixels(8, 4, [9, 255, 9, 0]) == [9, 9, 9, 255, 255, 255]
  expect two_pixels(8, 0, [7, 8], [("tRNS", [0, 8])]) == [7, 7, 7, 255, 255, 255]
  expect two_pixels(8, 2, [1, 2, 3, 1, 2, 4], [("tRNS", [0, 1, 0, 2, 0, 4])])
    == [1, 2, 3, 255, 255, 255]
}

test "a palette, with or without transparency" {
  palette: [u8] = [1, 2, 3, 4, 5, 6]
  expect two_pixels(4, 3, [0x10], [("PLTE", palette)]) == [4, 5, 6, 1, 2, 3]
  expect two_pixels(8, 3, [1, 0], [("PLTE", palette), ("tRNS", [0])]) == [4, 5, 6, 255, 255, 255]
  expect two_pixels(8, 3, [2, 0], [("PLTE", palette)]) fails :damaged
}

test "an interlaced picture is put back in order" {
  // In a picture of 3 by 3, the second and third passes are empty.
  lines: [u8] = [0, 1, 0, 3, 0, 7, 9, 0, 2, 0, 8, 0, 4, 5, 6]
  expect decode(file_of((3, 3), [8, 0, 1], lines)).rgb == List.filled_by(27, i => u8(1 + i / 3))
}

test "a bad file is refused with its reason" {
  expect decode("GIF89a") fails :not_png
  expect decode(file_of((0, 1), [8, 0, 0], [0])) fails :damaged
  expect decode(file_of((1, 1), [3, 0, 0], [0, 0])) fails :damaged
  expect decode(file_of((1, 1), [8, 0, 0], [5, 0])) fails :damaged
  expect decode(file_of((32_767, 32_767), [8, 0, 0], [0, 0])) fails :damaged
  expect decode(file_of((32_768, 1), [8, 0, 0], [0, 0])) fails :too_large
  expect decode(file_of((1, 32_768), [8, 0, 0], [0, 0])) fails :too_large
  expect decode(file_of((1, 1), [8, 5, 0], [0, 0])) fails :damaged
  expect two_pixels(8, 0, [0, 0], [("NEWS", [])]) fails :unsupported
  expect two_pixels(8, 0, [0, 0], [("tEXt", [])]).size == 6
}

test "a file that's cut short or has a byte changed is refused" {
  file = file_of((2, 1), [8, 0, 0], [0, 1, 2])
  for at in 8..file.size {
    expect decode(file[..at]) fails :truncated
    var changed = copy file
    changed[at] ^= 1
    expect decode(changed) fails :damaged | :truncated
  }
}

// The checksums are right here, so that the bytes get past them.
test "no header or rows make it panic" (size: (Small, Small), kind: Kind, shift: u8, seed: u8) {
  depth = 1 << (shift % 5)
  is_interlaced = each(false, true)
  header = Header { width: size.0, height: size.1, kind, depth, is_interlaced }
  var rng = random.new(seed), lines = List<u8>()
  for pass in if is_interlaced { adam7[..] } else { whole[..] } {
    for _ in 0..header.rows_in(pass) {
      lines.push(u8(rng.below(5)))
      lines.extend(rng.bytes(header.row_bytes(pass)))
    }
  }

  (palette, transparency) = (rng.bytes(768), rng.bytes(rng.below(8)))
  format = [u8(depth), kind.code, u8(Int(is_interlaced))]
  file =
    file_of((u32(size.0), u32(size.1)), format, lines, [("PLTE", palette), ("tRNS", transparency)])
  if kind.min_depth <= depth <= kind.max_depth {
    expect decode(file).rgb.size == 3 * size.0 * size.1
  } else {
    expect decode(file) fails :damaged
  }
}
