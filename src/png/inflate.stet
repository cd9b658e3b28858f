// Unpacks zlib data whose unpacked size is known, as a PNG's is.
import cursor/low_bits { Reader }
import ./zlib { distance_symbols, end_of_block, first_length_symbol, length_symbols }

pub type Corrupt {}

// Two bits can stand for a match of 258 bytes, and nothing packs better.
const best_ratio = 1032

pub fn inflate(packed: [u8], size: Size) -> List<u8> fails Corrupt {
  // The size comes from the file too, so it's checked before any memory is set aside for it.
  if size / best_ratio > packed.size { fail Corrupt {} }
  header = packed.be16(0) else fail Corrupt {}
  uses_deflate = header & 0x8f20 == 0x0800
  if not uses_deflate or header % 31 != 0 { fail Corrupt {} }

  var out = List.filled(size, u8(0))
  used = read_blocks(packed[2..], edit out) catch _ { fail Corrupt {} }
  if packed.be32(2 + used) != zlib.adler32(out) { fail Corrupt {} }
  out
}

// Fills out exactly, and returns how many bytes that took.
fn read_blocks(blocks: [u8], edit out: [u8]) -> Int {
  var reader = low_bits.reader(blocks), filled = 0, is_last = false
  while not is_last {
    is_last = reader.unsigned(1) == 1
    kind = reader.unsigned(2)
    if kind == 0 {
      filled = read_stored(blocks, edit reader, edit out, filled)
    } else if kind == 1 {
      filled = read_symbols(edit reader, fixed_literals, fixed_distances, edit out, filled)
    } else if kind == 2 {
      (literals, distances) = read_codes(edit reader)
      filled = read_symbols(edit reader, literals, distances, edit out, filled)
    } else {
      fail Corrupt {}
    }
  }

  if filled != out.size { fail Corrupt {} }
  reader.position.ceil_div(8)
}

fn read_stored(blocks: [u8], edit reader: Reader, edit out: [u8], filled: Size) -> Size {
  _ = reader.align()
  size = reader.unsigned(16)
  if size + reader.unsigned(16) != 0xffff or size > out.size - filled { fail Corrupt {} }
  start = reader.position / 8
  reader.skip(8 * size)
  out[filled..filled + size].copy_from(blocks[start..start + size])
  filled + size
}

// Has an entry for each value of the next few bits: 16 times the symbol, plus its code's length.
// The entry is 0 where no code matches.
type Decoder { entries: List<u16> }

fn Decoder.of(lengths: [u8]) -> Decoder? {
  codes = try zlib.codes_for(lengths)
  var entries = List.filled(1 << (lengths.max() else 0), u16(0))
  for symbol, length in lengths {
    if length == 0 { continue }
    for at in Int(codes[symbol])..entries.size by 1 << length {
      entries[at] = u16(16 * symbol + length)
    }
  }

  Decoder { entries }
}

inline fn Decoder.read(self, edit reader: Reader) -> Int {
  entry = @entries[Int(reader.peek() & u64(@entries.size - 1))]
  if entry == 0 { fail Corrupt {} }
  reader.skip(entry % 16)
  entry / 16
}

table fixed_literal_length(symbol: Int) -> u8 {
  144..=255 => 9
  256..=279 => 7
  else      => 8
}

const fixed_literals =
  Decoder.of(List.filled_by(288, fixed_literal_length)) else panic("it's a code")

const fixed_distances = Decoder.of([u8(5); 32]) else panic("it's a code")

// Reads a block's own codes, for literals and lengths and for distances.
fn read_codes(edit reader: Reader) -> (Decoder, Decoder) {
  literal_count = first_length_symbol + reader.unsigned(5)
  total = literal_count + 1 + reader.unsigned(5)
  header_count = 4 + reader.unsigned(4)
  var header_lengths = [u8(0); 19]
  for symbol in zlib.header_order[..header_count] {
    header_lengths[symbol] = u8(reader.unsigned(3))
  }

  header = Decoder.of(header_lengths) else fail Corrupt {}

  var lengths = List<u8>()
  while lengths.size < total {
    match header.read(edit reader) {
      16 => {
        previous = lengths.last() else fail Corrupt {}
        lengths.grow_by(3 + reader.unsigned(2), previous)
      }
      17 => lengths.grow_by(3 + reader.unsigned(3), 0)
      18 => lengths.grow_by(11 + reader.unsigned(7), 0)
      length => lengths.push(u8(length))
    }
  }

  if lengths.size > total { fail Corrupt {} }
  literals = Decoder.of(lengths[..literal_count]) else fail Corrupt {}
  distances = Decoder.of(lengths[literal_count..]) else fail Corrupt {}
  (literals, distances)
}

fn read_symbols(
  edit reader: Reader,
  literals: Decoder,
  distances: Decoder,
  edit out: [u8],
  filled: Size,
) -> Size {
  var at = filled
  loop {
    symbol = literals.read(edit reader)
    if symbol < end_of_block {
      if at >= out.size { fail Corrupt {} }
      out[at] = u8(symbol)
      at += 1
      continue
    }

    if symbol == end_of_block { return at }
    if symbol >= first_length_symbol + length_symbols { fail Corrupt {} }
    length = read_in_range(edit reader, zlib.length_range(symbol - first_length_symbol))
    distance_symbol = distances.read(edit reader)
    if distance_symbol >= distance_symbols { fail Corrupt {} }
    distance = read_in_range(edit reader, zlib.distance_range(distance_symbol))
    if distance > at or length > out.size - at { fail Corrupt {} }

    // A match may overlap what it writes, and then each copy can be twice as long as the last.
    from = at - distance
    end = at + length
    while at < end {
      count = min(at - from, end - at)
      out.copy_items(from, at, count)
      at += count
    }
  }
}

inline fn read_in_range(edit reader: Reader, range: zlib.Range) -> Int {
  range.base + reader.unsigned(range.extra_bits)
}
