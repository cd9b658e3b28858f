// Black letters for the titles and the legend. It has all of printable ASCII, with capitals
// standing for small letters.
import ./picture { Picture, black }

// A glyph is 5 by 7 squares, each this many pixels across. One more column parts it from the next.
const scale = 2
const advance = 6 * scale

pub const letter_height = 7 * scale

type Glyph = List<Text>

const drawings: [u8] = embed "font.txt"
const glyphs: Map<u8, Glyph> = read_glyphs()

// The drawings are in strips of eight lines, whose first names the glyphs below it.
fn read_glyphs() -> Map<u8, Glyph> {
  var found = Map<u8, Glyph>()
  lines = (drawings.utf8() else panic("font.txt is ASCII")).lines()
  for strip in lines.chunks(8) {
    for at in 0..strip[0].size by 6 {
      found[strip[0][at]] = strip[1..].map(row => "{row[at..at + 5]}")
    }
  }

  found
}

pub fn width_of(text: Str) -> Int { text.size * advance - scale }

// The text has to fit on the picture.
pub fn write(text: Str, left: Int, top: Int, edit picture: Picture) {
  for index, character in text.upper_ascii().bytes {
    glyph = glyphs.get(character) else panic("the text is printable ASCII")
    for down, row in glyph {
      for across, square in row.bytes {
        if square != '#' { continue }
        (x, y) = (left + index * advance + across * scale, top + down * scale)
        picture.fill_box(x, y, x + scale, y + scale, black)
      }
    }
  }
}
