// Reads a PNG file of any color type, depth or interlacing. What's transparent is shown over white.
import crc
import cursor
import ../bitmap { Side }
import ../picture { Color, Picture, blend }
import ./encode { signature }
import ./filters { Filter }
import ./inflate { inflate }

pub table Problem | message: Str {
  not_png         | "it isn't a PNG file"
  truncated       | "the PNG file is cut short"
  damaged         | "the PNG file is damaged"
  unsupported     | "the PNG file needs an extension that isn't supported"
  too_large       | "a map can be at most 32,767 pixels wide and high"
}

table Kind   | code: u8 | channels: Int | min_depth: Int | max_depth: Int {
  gray       | 0        | 1             | 1              | 16
  rgb        | 2        | 3             | 8              | 16
  indexed    | 3        | 1             | 1              | 8
  gray_alpha | 4        | 2             | 8              | 16
  rgb_alpha  | 6        | 4             | 8              | 16
}

// depth is the number of bits in a sample.
data Header { width: Side, height: Side, kind: Kind, depth: Int, is_interlaced: Bool }

data Chunks { header: Header, palette: [u8] = [], transparency: [u8] = [], packed: List<u8> = [] }

// The pixels that one pass of a file holds: every nth across and down, from left and top.
data Pass { left: Int = 0, top: Int = 0, across: Int, down: Int }

const whole: List<Pass> = [Pass { across: 1, down: 1 }]

const adam7: List<Pass> = [
  Pass { across: 8, down: 8 },
  Pass { left: 4, across: 8, down: 8 },
  Pass { top: 4, across: 4, down: 8 },
  Pass { left: 2, across: 4, down: 4 },
  Pass { top: 2, across: 2, down: 4 },
  Pass { left: 1, across: 2, down: 2 },
  Pass { top: 1, across: 1, down: 2 },
]

pub fn decode(file: [u8]) -> Picture fails Problem {
  body = file.strip_prefix(signature) else fail :not_png
  chunks = read_chunks(body) catch cursor.Error(_) { fail Problem.truncated }
  header = chunks.header
  passes = if header.is_interlaced { adam7[..] } else { whole[..] }
  size = passes.sum(pass => header.rows_in(pass) * (1 + header.row_bytes(pass)))
  var lines = inflate(chunks.packed, size) catch _ { fail :damaged }

  var rgb = List.filled(3 * header.width * header.height, u8(0)), at = 0
  for pass in passes {
    row_bytes = header.row_bytes(pass)
    var above = List.filled(row_bytes, u8(0))
    for index in 0..header.rows_in(pass) {
      filter = Filter.all.get(lines[at]) else fail :damaged
      edit row = lines[at + 1..at + 1 + row_bytes]
      filters.undo(filter, edit row, above, header.pixel_bits().ceil_div(8))
      y = pass.top + index * pass.down
      chunks.convert_row(row, pass, edit rgb[3 * header.width * y..3 * header.width * (y + 1)])
      above.copy_from(row)
      at += 1 + row_bytes
    }
  }

  Picture { width: header.width, height: header.height, rgb }
}

fn read_chunks(body: [u8]) -> Chunks {
  var input = cursor.new(body)
  (first_kind, first) = read_chunk(edit input)
  if first_kind != "IHDR".bytes { fail Problem.damaged }

  var chunks = Chunks { header: parse_header(first) }
  loop {
    (kind, contents) = read_chunk(edit input)
    match kind.utf8() else "" {
      "IDAT" => chunks.packed.extend(contents)
      "PLTE" => chunks.palette = contents
      "tRNS" => chunks.transparency = contents
      "IEND" => return chunks

      // A capital letter marks a chunk that the picture can't be shown without.
      else => if kind[0] is 'A'..='Z' { fail Problem.unsupported }
    }
  }
}

fn read_chunk(edit input: cursor.Cursor) -> ([u8], [u8]) {
  size = input.be32()
  named = input.bytes(4 + Int(size))
  if input.be32() != crc.crc32(0, named) { fail Problem.damaged }
  (named[..4], named[4..])
}

fn parse_header(bytes: [u8]) -> Header fails Problem {
  [_, _, _, _, _, _, _, _, depth, code, 0, 0, interlace] = bytes else fail :damaged
  kind = Kind.all.first_where(kind => kind.code == code) else fail :damaged
  is_possible = Int(depth).is_power_of_two() and kind.min_depth <= depth <= kind.max_depth
  (width, height) = (bytes.load_be32(0), bytes.load_be32(4))
  if not is_possible or interlace > 1 or width == 0 or height == 0 { fail :damaged }

  Header {
    width: Side.of(width) else fail :too_large,
    height: Side.of(height) else fail :too_large,
    kind,
    depth,
    is_interlaced: interlace == 1,
  }
}

fn Header.pixel_bits(self) -> Int { @kind.channels * @depth }

fn Header.columns_in(self, pass: Pass) -> Int { (@width - pass.left).ceil_div(pass.across) }

fn Header.row_bytes(self, pass: Pass) -> Int { (@columns_in(pass) * @pixel_bits()).ceil_div(8) }

// A pass with no columns has no rows either, not even their filter bytes.
fn Header.rows_in(self, pass: Pass) -> Int {
  if @columns_in(pass) == 0 { 0 } else { (@height - pass.top).ceil_div(pass.down) }
}

fn Chunks.convert_row(self, row: [u8], pass: Pass, edit rgb: [u8]) fails Problem {
  is_plain = @header.kind == :rgb and @header.depth == 8 and @transparency.is_empty()
  if is_plain and pass.across == 1 { return rgb.copy_from(row) }

  for column in 0..@header.columns_in(pass) {
    (color, alpha) = @pixel(row, column * @header.kind.channels)
    at = 3 * (pass.left + column * pass.across)
    for channel in 0..3 { rgb[at + channel] = blend(255, color[channel], alpha) }
  }
}

// Returns the color and the opacity of the pixel that starts at a sample.
inline fn Chunks.pixel(self, row: [u8], first: Int) -> (Color, u8) fails Problem {
  level = @level(row, first)
  match @header.kind {
    :gray => ([level; 3], @opacity_by_key(row, first))
    :gray_alpha => ([level; 3], @level(row, first + 1))
    :rgb => ([level, @level(row, first + 1), @level(row, first + 2)], @opacity_by_key(row, first))
    :rgb_alpha => ([level, @level(row, first + 1), @level(row, first + 2)], @level(row, first + 3))
    :indexed => {
      index = @sample(row, first)
      [red, green, blue] = @palette.slice(3 * index, 3 * index + 3) else fail :damaged
      ([red, green, blue], @transparency.get(index) else 255)
    }
  }
}

// A file with no alpha channel may name one color as transparent.
inline fn Chunks.opacity_by_key(self, row: [u8], first: Int) -> u8 {
  is_key = @header.kind.channels.all_below(channel => {
    @transparency.be16(2 * channel) is some(key) and key == @sample(row, first + channel)
  })

  if is_key { 0 } else { 255 }
}

inline fn Chunks.sample(self, row: [u8], index: Int) -> Int {
  depth = @header.depth
  if depth == 16 { return row.load_be16(2 * index) }
  bit = index * depth
  (Int(row[bit / 8]) >> (8 - depth - bit % 8)) & ((1 << depth) - 1)
}

// Returns a sample, scaled to 8 bits.
inline fn Chunks.level(self, row: [u8], index: Int) -> u8 {
  if @header.depth == 8 { return row[index] }
  largest = (1 << @header.depth) - 1
  u8((@sample(row, index) * 255 + largest / 2) / largest)
}
