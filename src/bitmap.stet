// One bit for each pixel of a map, packed so that a run of pixels is tested or set a word at a
// time.

// The longest side that a map can have, so that a position fits in 16.16 fixed point.
pub const max_side = 32_767

pub type Side = Int where 1 <= it <= max_side

// Whether one place comes before another, going row by row.
pub spec fn is_before(x: Int, y: Int, other_x: Int, other_y: Int) -> Bool {
  y < other_y or (y == other_y and x < other_x)
}

// Each row follows the last with no padding, lowest bit first.
pub type Bitmap { pub readonly width: Side, pub readonly height: Side, words: List<u64> }
  claim @width * @height <= 64 * @words.size

pub fn Bitmap.new(width: Side, height: Side) -> Bitmap {
  claim result.width == width and result.height == height
  claim every x: Int, y: Int { not result.has(x, y) }

  Bitmap { width, height, words: List.filled((width * height).ceil_div(64), u64(0)) }
}

// Pixels off the map count as set, so the edge stops a streak as any obstacle does.
pub fn Bitmap.is_set(self, x: Int, y: Int) -> Bool {
  if not (0 <= x < @width and 0 <= y < @height) { return true }
  has_bit(@words, y * @width + x)
}

// Whether a pixel is on the map, and is set.
pub spec fn Bitmap.has(self, x: Int, y: Int) -> Bool {
  0 <= x < @width and 0 <= y < @height and @is_set(x, y)
}

// Whether no pixel of row y is set, from left up to right.
pub fn Bitmap.is_clear(self, y: Int, left: Int, right: Int) -> Bool {
  claim result == every x in left..right { not @is_set(x, y) }

  if left >= right { return true }
  if left < 0 or right > @width or y < 0 or y >= @height { return false }
  are_bits_clear(@words, y * @width + left, y * @width + right)
}

pub fn Bitmap.is_empty(self) -> Bool {
  claim result == every x: Int, y: Int { not @has(x, y) }

  for y in 0..@height {
    if not @is_clear(y, 0, @width) { return false }
  }

  true
}

// Sets the pixels of row y, from left up to right.
pub fn Bitmap.fill(edit self, y: Int, left: Int, right: Int) {
  claim @width == old @width and @height == old @height
  claim every x: Int, row: Int {
    @is_set(x, row) == ((old self).is_set(x, row) or (row == y and left <= x < right))
  }

  from = max(left, 0)
  to = min(right, @width)
  if from < to and 0 <= y < @height { set_bits(edit @words, y * @width + from, y * @width + to) }
}

pub fn Bitmap.fill_box(edit self, left: Int, top: Int, right: Int, bottom: Int) {
  claim @width == old @width and @height == old @height
  claim every x: Int, y: Int {
    @is_set(x, y) == ((old self).is_set(x, y) or (left <= x < right and top <= y < bottom))
  }

  for y in max(top, 0)..min(bottom, @height) { @fill(y, left, right) }
}

// Sets the pixels that are set in another bitmap.
pub fn Bitmap.add(edit self, other: Bitmap) {
  require other.width == @width, other.height == @height
  claim @width == old @width and @height == old @height
  claim every x: Int, y: Int {
    @is_set(x, y) == ((old self).is_set(x, y) or other.is_set(x, y))
  }

  for index, edit word in @words { word |= other.words[index] }
}

fn has_bit(words: [u64], at: Size) -> Bool { (words[at / 64] >> (at % 64)) & 1 == 1 }

fn are_bits_clear(words: [u64], from: Size, to: Size) -> Bool {
  require from < to <= 64 * words.size
  claim result == every at in from..to { not has_bit(words, at) }

  for index in from / 64..(to + 63) / 64 {
    if words[index] & range_mask(index, from, to) != 0 { return false }
  }

  true
}

fn set_bits(edit words: [u64], from: Size, to: Size) {
  require from < to <= 64 * words.size
  claim every at in 0..64 * words.size {
    has_bit(words, at) == (has_bit(old words, at) or from <= at < to)
  }

  for index in from / 64..(to + 63) / 64 { words[index] |= range_mask(index, from, to) }
}

// Returns the bits of one word that lie in a range, which has to overlap the word.
fn range_mask(index: Size, from: Size, to: Size) -> u64 {
  require from < 64 * index + 64, 64 * index < to
  claim every bit in 0..64 {
    ((result >> bit) & 1 == 1) == (from <= 64 * index + bit < to)
  }

  below = max(from - 64 * index, 0)
  above = max(64 * index + 64 - to, 0)
  (~u64(0) <<% below) & (~u64(0) >> above)
}
