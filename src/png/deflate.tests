import random
import ./inflate { inflate }

type Letter = u8 where it < 3
type SmallPiece = Int where 20 <= it <= 400

test "any bytes come back" (bytes: List<u8>) { expect inflate(deflate(bytes), bytes.size) == bytes }

test "runs come back, across the edges of pieces" (runs: List<(Letter, u8)>, piece: SmallPiece) {
  bytes = runs.first_items(12).flat_map(((letter, count)) => List.filled(count, u8(letter)))
  expect inflate(deflate(bytes, piece), bytes.size) == bytes
}

test "a repeat comes back from just inside the window and just outside it" {
  var rng = random.new(1)
  phrase = rng.bytes(300)
  bytes = phrase + List.filled(each(32_767, 32_768, 32_769) - 300, u8(0)) + phrase
  expect inflate(deflate(bytes), bytes.size) == bytes
}

test "a flat picture packs small" { expect deflate(List.filled(100_000, u8(7))).size < 1200 }

test "every length and distance is in its symbol's range" {
  for length in 3..=max_match {
    range = zlib.length_range(length_symbol(length))
    expect 0 <= length - range.base < 1 << range.extra_bits
  }

  for distance in 1..=max_distance {
    range = zlib.distance_range(distance_symbol(distance))
    expect 0 <= distance - range.base < 1 << range.extra_bits
  }
}

test "a code is complete and short enough, however uneven the counts" {
  lengths = code_lengths(List.filled_by(30, i => 1 << i))
  expect lengths.all(length => 1 <= length <= 15)
  expect lengths.sum(length => 1 << (15 - length)) == 1 << 15
  expect code_lengths([99, 0, 9, 0]) == [1, 3, 2, 3]
}
