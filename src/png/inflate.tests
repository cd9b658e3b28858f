import codec

fn from_hex(hex: Str) -> List<u8> { codec.from_hex(hex) else panic("it's hex") }

// zlib itself packed these three.
const stored = from_hex("7801010400fbff63616c6d03f8019e")
const fixed = from_hex("78da2bcfcc4b5128472100480b0729")

const dynamic = from_hex(
  "78daddccb90dc0000cc3c05965097ee4fdfb3840a608eb030104956da8cc5a0d9b23674c723b1558cfe5459c5be644fa"
    + "635b74093ec7c0db9f670f2e3b776a"
)

test "each kind of block" {
  expect inflate(stored, 4) == "calm".bytes
  expect inflate(fixed, 19) == "wind wind wind wind".bytes
  expect inflate(dynamic, 300) == List.filled_by(300, i => u8(i * i / 7 % 11 + 97))
}

test "data of the wrong size is refused, even if that size would fill the memory" {
  expect inflate(stored, each(3, 5, 1 << 50)) fails Corrupt {}
  expect inflate(fixed, each(0, 18, 20)) fails Corrupt {}
}

test "data that's cut short anywhere is refused" {
  for size in 0..dynamic.size { expect inflate(dynamic[..size], 300) fails Corrupt {} }
}

test "a flipped bit is refused, or changes nothing" {
  (packed, size) = each((stored, 4), (fixed, 19), (dynamic, 300))
  for bit in 0..8 * packed.size {
    var damaged = copy packed
    damaged[bit / 8] ^= u8(1) << (bit % 8)
    unpacked = inflate(damaged, size) catch _ { continue }
    expect unpacked == inflate(packed, size)
  }
}
