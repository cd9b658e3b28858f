// Ways for a test to look at a picture.
import ./bitmap { Side }
import ./picture { Color, Picture }

pub fn color_at(picture: Picture, x: Int, y: Int) -> [u8] {
  picture.rgb[3 * (y * picture.width + x)..].first_items(3)
}

// Counts the pixels of a color, in a box or else in the whole picture.
pub fn count_of(picture: Picture, color: Color, box: (Int, Int, Int, Int)? = none) -> Int {
  (left, top, right, bottom) = box else (0, 0, picture.width, picture.height)
  var count = 0
  for y in top..bottom {
    for x in left..right { count += Int(color_at(picture, x, y) == color) }
  }

  count
}

pub fn cut_out(picture: Picture, left: Int, top: Int, width: Side, height: Side) -> Picture {
  expect left + width <= picture.width
  var rgb = List<u8>()
  for y in top..top + height {
    rgb.extend(picture.rgb[3 * (y * picture.width + left)..][..3 * width])
  }

  Picture { width, height, rgb }
}

// Returns the runs of rows that have a wanted color: each one's top, and the row below it.
pub fn bands_of(picture: Picture, is_wanted: fn([u8]) -> Bool) -> List<(Int, Int)> {
  var bands = List<(Int, Int)>()
  for y, row in picture.rgb.chunks(3 * picture.width).list() {
    if not row.chunks(3).any(color => is_wanted(color)) { continue }
    if edit bands.last() is some(band) and band.1 == y {
      band.1 = y + 1
    } else {
      bands.push((y, y + 1))
    }
  }

  bands
}

// Returns the runs of these colors along a line, and their lengths. It skips any blends of them.
pub fn runs_of(picture: Picture, colors: [Color], line: [(Int, Int)]) -> List<(Color, Int)> {
  var runs = List<(Color, Int)>()
  for (x, y) in line {
    color = colors.first_where(one_color => color_at(picture, x, y) == one_color) else continue
    if edit runs.last() is some(last) and last.0 == color {
      last.1 += 1
    } else {
      runs.push((color, 1))
    }
  }

  runs
}

// Returns the numbers of some columns or rows, counting the last.
pub fn from_to(first: Int, last: Int) -> List<Int> {
  List.filled_by(last - first + 1, x => first + x)
}
