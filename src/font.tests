import ./picture { white }

fn written(text: Str) -> Picture {
  var picture = Picture.filled(width_of(text), letter_height, white)
  write(text, 0, 0, edit picture)
  picture
}

test "every printable character looks different, but for small letters" {
  var seen = Set<List<u8>>()
  for code in 32..127 {
    text = "{Char(u8(code))}"
    expect written(text) == written(text.upper_ascii())
    expect written(text).rgb.has(0) == (text != " ")
    seen.add(written(text).rgb)
  }

  expect seen.size == 95 - 26
}

test "letters are upright, and go from left to right" {
  picture = written("L7")
  rows = [
    "#.....#####",
    "#.........#",
    "#........#.",
    "#.......#..",
    "#......#...",
    "#......#...",
    "#####..#...",
  ]
  expect (picture.width, picture.height) == (22, 14)
  for at, level in picture.rgb {
    (x, y) = (at / 3 % 22, at / 3 / 22)
    expect level == if rows[y / 2][x / 2] == '#' { 0 } else { 255 }
  }
}
