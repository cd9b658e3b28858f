// What reading and writing zlib's format have in common (RFC 1950 and RFC 1951).

pub const end_of_block = 256
pub const first_length_symbol = 257
pub const length_symbols = 29
pub const distance_symbols = 30
pub const max_code_bits = 15
pub const max_match = 258

// The order in which a block's header gives the lengths of the code for its code lengths.
pub const header_order: [u8; 19] = [
  16, 17, 18, 0, 8, 7, 9, 6, 10, 5, 11, 4, 12, 3, 13, 2, 14, 1, 15,
]

// A symbol stands for its base, plus a number that's in the extra bits after it.
pub data Range { base: Int, extra_bits: Int }

pub fn length_range(symbol: Int) -> Range {
  require 0 <= symbol < length_symbols

  if symbol < 8 { return Range { base: 3 + symbol, extra_bits: 0 } }
  if symbol == 28 { return Range { base: max_match, extra_bits: 0 } }
  extra_bits = symbol / 4 - 1
  Range { base: 3 + ((4 + symbol % 4) << extra_bits), extra_bits }
}

pub fn distance_range(symbol: Int) -> Range {
  require 0 <= symbol < distance_symbols

  if symbol < 4 { return Range { base: 1 + symbol, extra_bits: 0 } }
  extra_bits = symbol / 2 - 1
  Range { base: 1 + ((2 + symbol % 2) << extra_bits), extra_bits }
}

// Returns each symbol's Huffman code with its first bit lowest, as it lies in the stream. A length
// of 0 is a symbol that isn't used. Returns none if there are too many codes for their lengths.
pub fn codes_for(lengths: [u8]) -> List<u16>? {
  var counts = [0; max_code_bits + 1], next = [0; max_code_bits + 1]
  for length in lengths { counts[length] += 1 }

  var code = 0
  for length in 1..=max_code_bits {
    next[length] = code
    if code + counts[length] > 1 << length { return none }
    code = 2 * (code + counts[length])
  }

  var codes = List.filled(lengths.size, u16(0))
  for symbol, length in lengths {
    if length == 0 { continue }
    codes[symbol] = u16(next[length]).reverse_bits() >> (16 - length)
    next[length] += 1
  }

  codes
}

// The checksum is worked out in blocks, each as two sums that can be vectorized.
pub simd fn adler32(bytes: [u8]) -> u32 {
  var low = 1, high = 0
  for block in bytes.chunks(4096) {
    var sum = u32(0), weighted = u32(0)
    for at, byte in block {
      // Neither can wrap: the larger is at most 255 * 4096 * 4097 / 2.
      sum +%= byte
      weighted +%= u32.wrap(block.size - at) *% byte
    }

    high = (high + block.size * low + weighted) % 65_521
    low = (low + sum) % 65_521
  }

  u32(high * 65_536 + low)
}
