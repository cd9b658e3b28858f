// Packs bytes as zlib data. It goes for speed: it takes the first match that it finds, and packs
// pieces of the input on separate cores.
import parallel
import cursor/low_bits { Writer }
import ./zlib { distance_symbols, end_of_block, first_length_symbol, length_symbols }
import ./zlib { max_code_bits, max_match }

const min_match = 4
const max_distance = 32_768
const hash_bits = 14

type PieceSize = Int where 1 <= it <= 1 << 30

pub fn deflate(bytes: [u8], piece_size: PieceSize = 1 << 18) -> List<u8> {
  blocks = parallel.filled_by(bytes.size.ceil_div(piece_size), index => {
    pack_block(bytes[index * piece_size..].first_items(piece_size))
  })

  var out: List<u8> = [0x78, 0x01]
  for block in blocks { out.extend(block) }

  // An empty block with the fixed codes is the last.
  out.extend([0x03, 0x00])
  out.put_be32(zlib.adler32(bytes))
  out
}

// Some bytes that are written as they are, and then a copy of earlier ones.
data Match { literals: u32, length: u16, distance: u16 }

fn find_matches(bytes: [u8]) -> List<Match> {
  var matches = List<Match>(), last_seen = List.filled(1 << hash_bits, u32(0))
  var at = 1, written = 0
  while at + min_match <= bytes.size {
    word = bytes.load_le32(at)
    slot = (word *% 0x9e37_79b1) >> (32 - hash_bits)
    earlier = Int(replace(edit last_seen[slot], u32(at)))
    if at - earlier > max_distance or bytes.load_le32(earlier) != word {
      at += 1
      continue
    }

    length = bytes[at..].first_items(max_match).common_prefix(bytes[earlier..]).size
    matches.push(Match {
      literals: u32(at - written),
      length: u16(length),
      distance: u16(at - earlier),
    })

    at += length
    written = at
  }

  matches
}

fn length_symbol(length: Int) -> Int {
  if length == max_match { return length_symbols - 1 }
  extra_bits = max((length - 3).bit_width() - 3, 0)
  4 * extra_bits + ((length - 3) >> extra_bits)
}

fn distance_symbol(distance: Int) -> Int {
  extra_bits = max((distance - 1).bit_width() - 2, 0)
  2 * extra_bits + ((distance - 1) >> extra_bits)
}

// Visits a block's symbols in order, each with the extra bits that follow it and their count.
inline fn each_symbol(bytes: [u8], matches: [Match], visit: fn(Int, Int, Int)) {
  var at = 0
  for found in matches {
    for byte in bytes[at..at + found.literals] { visit(byte, 0, 0) }
    at += Int(found.literals) + found.length

    for_length = length_symbol(found.length)
    lengths = zlib.length_range(for_length)
    visit(first_length_symbol + for_length, found.length - lengths.base, lengths.extra_bits)
    for_distance = distance_symbol(found.distance)
    distances = zlib.distance_range(for_distance)
    visit(first_distance + for_distance, found.distance - distances.base, distances.extra_bits)
  }

  for byte in bytes[at..] { visit(byte, 0, 0) }
  visit(end_of_block, 0, 0)
}

// Here the distance symbols are numbered after the others, as in a block's header.
const first_distance = first_length_symbol + length_symbols

// The result ends on a whole byte, so that blocks can be joined.
fn pack_block(bytes: [u8]) -> List<u8> {
  matches = find_matches(bytes)
  var counts = [0; first_distance + distance_symbols]
  each_symbol(bytes, matches, (symbol, _, _) => { counts[symbol] += 1 })
  lengths = code_lengths(counts[..first_distance]) + code_lengths(counts[first_distance..])
  codes = codes_for(lengths[..first_distance]) + codes_for(lengths[first_distance..])

  var writer = Writer.new()
  write_header(lengths, edit writer)
  each_symbol(bytes, matches, (symbol, extra, extra_bits) => {
    writer.put(Int(codes[symbol]) | (extra << lengths[symbol]), lengths[symbol] + extra_bits)
  })

  // An empty stored block pads the last byte.
  writer.put(0, 3)
  var block = writer.finish()
  block.extend([0x00, 0x00, 0xff, 0xff])
  block
}

fn codes_for(lengths: [u8]) -> List<u16> {
  zlib.codes_for(lengths) else panic("the lengths come from a Huffman tree")
}

// Every length is written in four bits, which costs little beside a block of the usual size.
fn write_header(lengths: [u8], edit writer: Writer) {
  writer.put(0b100, 3)
  writer.put(length_symbols, 5)
  writer.put(distance_symbols - 1, 5)
  writer.put(zlib.header_order.size - 4, 4)
  for symbol in zlib.header_order {
    writer.put(if symbol <= max_code_bits { 4 } else { 0 }, 3)
  }

  for length in lengths { writer.put(length.reverse_bits() >> 4, 4) }
}

// Every symbol gets a code, even one that isn't used, so the code is always complete. If the tree
// is too deep for the format, the counts are flattened until it fits.
fn code_lengths(counts: [Int]) -> List<u8> {
  var weights = counts.map(count => count + 1)
  loop {
    depths = huffman_depths(weights)
    if depths.all(depth => depth <= max_code_bits) { return depths.map(depth => u8(depth)) }
    for edit weight in weights { weight = weight / 2 + 1 }
  }
}

// The leaves are sorted, and the nodes that join them are made in rising order too, so the two
// lightest are always at the front of those two queues.
fn huffman_depths(weights: [Int]) -> List<Int> {
  leaves = weights.size
  order = weights.sorted_indexes((a, b) => a < b)
  var nodes = order.map(symbol => weights[symbol]), parents = List.filled(2 * leaves - 1, 0)
  var next_leaf = 0, next_joined = leaves
  while nodes.size < parents.size {
    var total = 0
    for _ in 0..2 {
      is_leaf =
        next_leaf < leaves and (next_joined == nodes.size or nodes[next_leaf] <= nodes[next_joined])
      child = if is_leaf { next_leaf } else { next_joined }
      if is_leaf { next_leaf += 1 } else { next_joined += 1 }
      parents[child] = nodes.size
      total += nodes[child]
    }

    nodes.push(total)
  }

  var node_depths = List.filled(nodes.size, 0), depths = List.filled(leaves, 0)
  for node in reverse 0..nodes.size - 1 { node_depths[node] = node_depths[parents[node]] + 1 }
  for leaf, symbol in order { depths[symbol] = node_depths[leaf] }
  depths
}
