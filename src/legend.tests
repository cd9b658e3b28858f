import server/scenarios { read_file_bytes, run_command, write_file }
import ./command {
  dark_map, draw_on, navy, red, refusal, straw, usual_palette, white_map, with_tool,
}
import ./picture { black }
import ./pixels { bands_of, count_of, cut_out, runs_of }
import ./png/encode { encode }

const all_red = Palette { fill: red, outline: red }

const usual = Legend {
  streak_width: 6,
  outline: 0,
  spacing: 7,
  palette: Palette { fill: red, outline: white },
  top_speed: 10.0,
  calm: 0.5,
  tint: Tint { range: Range { low: 1.0, high: 4.5 }, color: [0x00, 0xc8, 0x50] },
}

fn drawn(legend: Legend, width: Side) -> Picture {
  var picture = Picture.filled(width, legend.height(width), white)
  legend.draw(0, edit picture)
  picture
}

test "it gives this run's speeds, and the range only if there is one" {
  expect usual.entries().map(entry => entry.1) == [
    "2.5 m/s",
    "5 m/s",
    "10 m/s or more",
    "Wind unknown",
    "Wind that couldn't be drawn as streaks",
    "Calm, up to 0.5 m/s (away from streaks and names)",
    "Wind in range: 1 to 4.5 m/s",
  ]
  expect Legend { ..usual, tint: none }.entries() == usual.entries()[..6]
}

test "the marks, blank map and tint look as they do on a white map" {
  [hatching, dots, blank, tint] =
    usual.entries()[3..].map(entry => usual.picture_of(entry.0)) else panic("there are four")
  for index, color in hatching.rgb.chunks(3).list() {
    (x, y) = (index % hatching.width, index / hatching.width)
    expect color == if (x + y) % 12 == 0 or (x - y) % 12 == 0 { red } else { white }
    expect dots.rgb[3 * index..][..3] == if x % 8 < 2 and y % 8 < 2 { red } else { white }
  }

  inside = (blank.width - 2) * (blank.height - 2)
  expect count_of(blank, white) == inside and count_of(tint, [0x7f, 0xe3, 0xa7]) == inside
}

test "with any outline, the marks have its color just below them" (outline: Outline) {
  palette = Palette { fill: red, outline: black }
  legend = Legend { ..usual, outline, palette }
  picture = legend.picture_of(each(:hatching, :dots))
  pixels = picture.rgb.chunks(3).list()
  expect count_of(picture, red) > 0
  for index, color in pixels {
    is_edge = outline > 0 and index >= picture.width and pixels[index - picture.width] == red
    if color != red {
      expect color == if is_edge { black } else { white }
    }
  }
}

// WCAG 2's contrast ratio, worded as the standard has it.
fn contrast(first: [u8], second: [u8]) -> F64 {
  [a, b] = [first, second].map(color => {
    [r, g, b] = color.map(level => {
      srgb = F64(level) / 255.0
      if srgb <= 0.04045 { srgb / 12.92 } else { ((srgb + 0.055) / 1.055).pow(2.4) }
    }) else panic("there are three")

    0.2126 * r + 0.7152 * g + 0.0722 * b
  }) else panic("there are two")

  (max(a, b) + 0.05) / (min(a, b) + 0.05)
}

// Any color that's too pale for white has a contrast of over 1.97 with the gray.
fn expect_samples_to_show(palette: Palette, outline: Outline) {
  legend = Legend { ..usual, outline, palette }
  needs_gray =
    contrast(palette.fill, white) < 2.0 or (outline > 0 and contrast(palette.outline, white) < 2.0)
  for (sample, _) in legend.entries()[..5] {
    picture = legend.picture_of(sample)
    behind = picture.rgb[3 * 3..][..3]
    expect picture.rgb.chunks(3).any(color => contrast(color, behind) > 1.97)
    expect behind == if needs_gray { gray } else { white }
  }
}

test "the streaks and marks show in any colors, and are on gray only if one is pale" (
  fill: Color,
  outline_color: Color,
  outline: Outline,
) {
  expect_samples_to_show(Palette { fill, outline: outline_color }, outline)
}

test "a color of any hue goes on gray just as it gets too pale for white" {
  level = u8(each(0..256))
  for color in [[level, level, level], [level, 200, 0], [255, level, 0], [0, 200, level]] {
    expect_samples_to_show(Palette { fill: color, outline: black }, 0)
    expect_samples_to_show(Palette { fill: black, outline: color }, 1)
  }
}

test "white ink still shows" {
  sample = Legend { ..usual, palette: Palette { ..usual.palette, fill: white } }.picture_of(
    each(:streak(5 * one), :hatching, :dots)
  )
  expect count_of(sample, white) > 0 and count_of(sample, gray) > 0
}

test "a white outline still shows, and changes only the streaks and marks" {
  legend = Legend { ..usual, outline: 2 }
  for (sample, _) in legend.entries() {
    picture = legend.picture_of(sample)
    if sample is :streak(_) {
      expect count_of(picture, white) > 0 and count_of(picture, gray) > 0
      expect count_of(picture, red) == count_of(usual.picture_of(sample), red)
    } else if sample is :hatching | :dots {
      expect count_of(picture, white) > 0 and count_of(picture, gray) > 0
      on_white = Legend { ..legend, palette: Palette { fill: red, outline: black } }
      expect count_of(picture, red) == count_of(on_white.picture_of(sample), red)
    } else {
      expect picture == Legend { ..legend, palette: all_red }.picture_of(sample)
    }
  }
}

// Whether a pixel has any red ink over white or gray.
fn is_reddish(color: [u8]) -> Bool { color[0] > color[1] }

test "each sample streak is as wide as that speed is on the map" {
  legend = Legend { ..usual, streak_width: 21 }
  picture = drawn(legend, 320)

  // This column is behind the barbs, where the taper leaves 98% of the width.
  x = margin + legend.inset() + 55
  for index, (top, bottom) in bands_of(picture, is_reddish)[..3] {
    var ink = 0.0
    for y in top..bottom { ink += 1.0 - F64(picture.rgb[3 * (y * 320 + x) + 1]) / 255.0 }
    expect (ink - 0.98 * [6.0, 11.0, 21.0][index]).abs() < 0.2
  }
}

type Upto60 = Int where 1 <= it <= 60
type SheetWidth = Int where 1 <= it <= 700

test "it's refused, or has all of its letters, and streaks that are whole and spaced" (
  streak_width: Upto60,
  spacing: Upto60,
  width: SheetWidth,
  outline: Outline,
) {
  set_time_limit(120s)
  legend = Legend { ..usual, streak_width, outline, spacing, palette: all_red }
  picture = drawn(legend, width) catch _ {
    expect width < 200 + 4 * streak_width
    return
  }

  words = legend.entries().map(entry => entry.1).join("")
  var line = Picture.filled(font.width_of(words), letter_height, white)
  font.write(words, 0, 0, edit line)
  expect count_of(picture, black) == count_of(line, black)

  [a, b, c] = bands_of(picture, is_reddish)[..3] else panic("there are three")
  expect b.0 - a.1 >= spacing and c.0 - b.1 >= spacing
  for (sample, _) in legend.entries()[..3] {
    box = legend.picture_of(sample)
    for index, color in box.rgb.chunks(3).list() {
      (x, y) = (index % box.width, index / box.width)
      if color != white { expect 0 < x < box.width - 1 and 0 < y < box.height - 1 }
    }
  }
}

test "at the usual --width it fits 320 pixels, however long its numbers are" {
  speed = each(199.123456789012, 1.0e-300)
  tint = Tint { range: Range { low: speed / 4.0, high: speed / 3.0 }, color: red }
  outline = each(0, 4)
  legend = Legend { ..usual, outline, spacing: 500, top_speed: speed, calm: speed, tint }
  expect drawn(legend, 320).width == 320
}

// The rest of these tests run the whole command.

const mid_gray: Color = [0x80, 0x80, 0x80]

// Cuts out the samples that are on gray, from the legend under a map that's 480 by 320.
fn samples_on_gray(options: Str) -> List<Picture> {
  picture = draw_on(dark_map, "time 06:00\n270/6 270/6 270/6 -", options).picture
  var samples = List<Picture>(), top = 352
  for y in 352..picture.height {
    if count_of(picture, mid_gray, (12, y, 92, y + 1)) > 0 { continue }

    // Blank map's sample has a gray border, but nothing gray inside it.
    if y - top > 2 and count_of(picture, mid_gray, (13, top + 1, 92, y - 1)) > 0 {
      samples.push(cut_out(picture, 12, top, 80, y - top))
    }

    top = y + 1
  }

  samples
}

test "one legend goes a gap below the panels, and shows this run's options" with scenarios {
  plain = Legend {
    streak_width: 6,
    outline: 0,
    spacing: 20,
    palette: usual_palette,
    top_speed: 10.0,
    calm: 0.5,
    tint: none,
  }

  chosen = Legend {
    streak_width: 11,
    outline: 0,
    spacing: 7,
    palette: Palette { fill: [0xaa, 0x22, 0x00], outline: white },
    top_speed: 6.0,
    calm: 0.3,
    tint: Tint { range: Range { low: 1.5, high: 4.0 }, color: [0xff, 0xcc, 0x00] },
  }

  (forecast, options, legend, top) = each(
    ("time a\n270/3\ntime b\n0/8", "--spacing 20", plain, 32 + 640 + 20),
    (
      "270/3",
      "--width 11 --top-speed 6 --color aa2200 --calm 0.3 --spray 1.5,4 --spray-color ffcc00",
      chosen,
      656,
    ),
  )

  with_tool(() => {
    picture = draw_on(white_map, forecast, options).picture
    var expected = Picture.filled(picture.width, legend.height(picture.width), white)
    legend.draw(0, edit expected)
    expect cut_out(picture, 0, top, picture.width, picture.height - top) == expected
  })
}

test "a legend that doesn't fit is refused" with scenarios {
  too_narrow = refusal("the legend doesn't fit: it needs a wider map, or a smaller --width")
  with_tool(() => {
    expect run_command("wind map -o out --spray 1,4") == too_narrow
    write_file("map", encode(Picture.filled(320, 9, white)))
    expect run_command("wind map -o out --spray 1,4 --width 32767") == too_narrow
    too_high = run_command("wind map -o out --spray 1,4 --spacing 11000")
    expect too_high.exit_code == 2 and too_high.stderr.contains("can't be over 32,767")
    expect read_file_bytes("out") is none
  })
}

test "the legend's three streaks are outlined, and its marks have edges" with scenarios {
  with_tool(() => {
    picture = draw_on(dark_map, "time 06:00\n0/0", "--outline 2 --outline-color ff0000").picture
    bands = bands_of(picture, color => color == red)

    // After the streaks come the hatching, whose first row has no edge, and three rows of dots.
    expect bands[3..].map(((top, bottom)) => bottom - top) == [23, 1, 1, 1]

    // This column is just behind the samples' arrowheads.
    for (top, bottom) in bands[..3] {
      line = List.filled_by(bottom - top, y => (70, top + y))
      expect runs_of(picture, [red, navy], line).map(part => part.0) == [red, navy, red]
    }
  })
}

test "a pale --color's samples go on gray, and other colors' don't" with scenarios {
  set_time_limit(120s)
  with_tool(() => {
    for color in ["ffffcc", "ffff00", "00ffff", "d0d0d0"] {
      expect samples_on_gray("--color {color}").size == 5
    }

    for color in ["173a6b", "ff0000", "b0b0b0"] { expect samples_on_gray("--color {color}") == [] }
  })
}

test "a pale outline puts the streaks' and the marks' samples on gray" with scenarios {
  with_tool(() => {
    samples = samples_on_gray("--outline 2 --outline-color ffe680")
    expect samples.size == 5
    for sample in samples { expect count_of(sample, straw) > 0 }
  })
}
