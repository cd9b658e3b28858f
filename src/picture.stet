// A picture in memory. It can be painted with ink, marked, tinted, and pasted onto another.
import ./bitmap { Bitmap, Side, is_before }
import ./occupancy { has_pixel }
import ./stroke { Ink, Layer }

// Red, green and blue.
pub type Color = [u8; 3]

pub const black: Color = [0, 0, 0]
pub const white: Color = [255, 255, 255]

// The colors for the two layers of a streak's ink.
pub data Palette { fill: Color, outline: Color }

// The pixels are in rows from the top, with three bytes each.
pub data Picture { width: Side, height: Side, rgb: List<u8> } where rgb.size == 3 * width * height

pub fn Picture.filled(width: Side, height: Side, color: Color) -> Picture {
  Picture { width, height, rgb: color.repeat(width * height) }
}

// Whether a pixel has another color than it had.
pub spec fn is_changed(was: Picture, now: Picture, x: Int, y: Int) -> Bool {
  opaque
  at = 3 * (y * was.width + x)
  0 <= x < was.width and any byte in at..at + 3 { now.rgb.get(byte) != was.rgb.get(byte) }
}

pub proof fn changes_add_up(first: Picture, second: Picture, third: Picture, x: Int, y: Int) {
  require second.width == first.width, is_changed(first, third, x, y)
  claim is_changed(first, second, x, y) or is_changed(second, third, x, y)
}

pub spec fn Picture.has_color(self, x: Int, y: Int, color: Color) -> Bool {
  every channel in 0..3 { @rgb.get(3 * (y * @width + x) + channel) == color[channel] }
}

// Whether a streak's solid pixels have exactly their colors: the fill's wherever that's solid, and
// the outline's wherever there's no fill.
pub spec fn Picture.shows_ink(self, ink: Ink, palette: Palette) -> Bool {
  opaque
  every x in 0..@width {
    every y: Int {
      if ink.fill.is_solid(x, y) {
        @has_color(x, y, palette.fill)
      } else if ink.outline.is_solid(x, y) and not has_pixel(ink.fill.spans, x, y) {
        @has_color(x, y, palette.outline)
      }
    }
  }
}

pub proof fn untouched_ink_still_shows(was: Picture, now: Picture, ink: Ink, palette: Palette) {
  require was.shows_ink(ink, palette), now.width == was.width
  require every x: Int, y: Int {
    if is_changed(was, now, x, y) {
      not has_pixel(ink.outline.spans, x, y) and not has_pixel(ink.fill.spans, x, y)
    }
  }

  claim now.shows_ink(ink, palette)
}

pub fn Picture.paint(edit self, ink: Ink, palette: Palette) {
  claim @width == old @width and @height == old @height

  // Ink changes no pixels but its own.
  claim every x: Int, y: Int {
    if is_changed(old self, self, x, y) { has_pixel(ink.spans(), x, y) }
  }

  claim @shows_ink(ink, palette)

  @paint_layer(ink.outline, palette.outline)
  @paint_layer(ink.fill, palette.fill)
}

fn Picture.paint_layer(edit self, layer: Layer, color: Color) {
  claim @width == old @width and @height == old @height
  claim every x: Int, y: Int {
    if is_changed(old self, self, x, y) { has_pixel(layer.spans, x, y) }
  }

  claim every x: Int, y: Int {
    if layer.is_solid(x, y) { @has_color(x, y, color) }
  }

  var done = 0
  for index, span in layer.spans {
    invariant done == layer.pixels_before(index)
    invariant every earlier in 0..index {
      every x: Int, y: Int {
        if layer.is_solid_in(earlier, x, y) { @has_color(x, y, color) }
      }
    }

    edit row = @rgb[3 * @width * span.y..][..3 * @width]
    count = Int(span.right) - span.left
    coverage = layer.coverage[done..done + count]
    paint_run(edit row[3 * Int(span.left)..][..3 * count], coverage, color)
    done += count
  }
}

// Gives exactly this color to the pixels that are set.
pub fn Picture.mark(edit self, pixels: Bitmap, color: Color) {
  require pixels.width == @width, pixels.height == @height
  claim @width == old @width and @height == old @height
  claim every x: Int, y: Int {
    if pixels.has(x, y) { @has_color(x, y, color) } else { not is_changed(old self, self, x, y) }
  }

  for y in 0..@height {
    if pixels.is_clear(y, 0, @width) { continue }
    for x in 0..@width {
      invariant @is_marked_up_to(old self, pixels, color, x, y)

      if pixels.is_set(x, y) { @set_color(x, y, color) }
    }
  }
}

spec fn Picture.is_marked_up_to(
  self,
  was: Picture,
  pixels: Bitmap,
  color: Color,
  end_x: Int,
  end_y: Int,
) -> Bool {
  every x: Int, y: Int {
    if pixels.has(x, y) and is_before(x, y, end_x, end_y) {
      @has_color(x, y, color)
    } else {
      not is_changed(was, self, x, y)
    }
  }
}

// Tints every pixel but those that are set, and returns whether there were any.
pub fn Picture.tint(edit self, left_out: Bitmap, color: Color) -> Bool {
  require left_out.width == @width, left_out.height == @height
  claim @width == old @width and @height == old @height
  claim result == any x: Int, y: Int { not left_out.is_set(x, y) }
  claim every x: Int, y: Int {
    if is_changed(old self, self, x, y) { not left_out.is_set(x, y) }
  }

  var has_tint = false
  for y in 0..@height {
    for x in 0..@width {
      invariant has_tint == has_clear_before(left_out, x, y)

      if left_out.is_set(x, y) { continue }
      at = 3 * (y * @width + x)
      @set_color(x, y, tinted([@rgb[at], @rgb[at + 1], @rgb[at + 2]], color))
      has_tint = true
    }
  }

  has_tint
}

spec fn has_clear_before(pixels: Bitmap, end_x: Int, end_y: Int) -> Bool {
  any x: Int, y: Int { not pixels.is_set(x, y) and is_before(x, y, end_x, end_y) }
}

pub fn tinted(under: Color, tint: Color) -> Color {
  [average(under[0], tint[0]), average(under[1], tint[1]), average(under[2], tint[2])]
}

fn average(a: u8, b: u8) -> u8 { u8((Int(a) + b) / 2) }

// One byte of a row, which has three for each pixel.
pub spec fn Picture.level(self, at: Int, y: Int) -> u8? { @rgb.get(3 * @width * y + at) }

// Whether all of another picture is on this one, with its top left corner here.
pub spec fn Picture.shows(self, part: Picture, left: Int, top: Int) -> Bool {
  0 <= left <= @width - part.width and 0 <= top <= @height - part.height and every at: Int, y: Int {
    if part.covers(at - 3 * left, y - top) { @level(at, y) == part.level(at - 3 * left, y - top) }
  }
}

pub spec fn Picture.covers(self, at: Int, y: Int) -> Bool {
  0 <= at < 3 * @width and 0 <= y < @height
}

pub fn Picture.paste(edit self, part: Picture, left: Int, top: Int) {
  require 0 <= left <= @width - part.width, 0 <= top <= @height - part.height
  claim @width == old @width and @height == old @height and @shows(part, left, top)
  claim every at: Int, y: Int {
    if @covers(at, y) and not part.covers(at - 3 * left, y - top) {
      @level(at, y) == (old self).level(at, y)
    }
  }

  size = 3 * part.width
  for row in 0..part.height {
    invariant every at: Int, y: Int {
      if @covers(at, y) {
        @level(at, y)
          == if part.covers(at - 3 * left, y - top) and y < top + row {
            part.level(at - 3 * left, y - top)
          } else {
            (old self).level(at, y)
          }
      }
    }

    @set_levels(3 * left, top + row, part.rgb[size * row..][..size])
  }
}

fn Picture.set_levels(edit self, from: Int, row: Int, levels: [u8]) {
  require 0 <= from <= 3 * @width - levels.size, 0 <= row < @height
  claim @width == old @width and @height == old @height
  claim every at: Int, y: Int {
    if @covers(at, y) {
      @level(at, y)
        == if y == row and from <= at < from + levels.size {
          levels.get(at - from)
        } else {
          (old self).level(at, y)
        }
    }
  }

  @rgb[3 * @width * row + from..][..levels.size].copy_from(levels)
}

pub fn Picture.fill_box(edit self, left: Int, top: Int, right: Int, bottom: Int, color: Color) {
  for y in top..bottom {
    for x in left..right { @set_color(x, y, color) }
  }
}

fn Picture.set_color(edit self, x: Int, y: Int, color: Color) {
  require 0 <= x < @width, 0 <= y < @height
  claim @width == old @width and @height == old @height and @has_color(x, y, color)
  claim every other_x: Int, other_y: Int {
    if is_changed(old self, self, other_x, other_y) { other_x == x and other_y == y }
  }

  for channel in 0..3 { @rgb[3 * (y * @width + x) + channel] = color[channel] }
}

fn paint_run(edit rgb: [u8], coverage: [u8], color: Color) {
  require rgb.size == 3 * coverage.size
  claim every at in 0..rgb.size {
    if coverage[at / 3] == 255 or (old rgb)[at] == color[at % 3] { rgb[at] == color[at % 3] }
  }

  for x, share in coverage {
    for channel in 0..3 {
      rgb[3 * x + channel] = blend(rgb[3 * x + channel], color[channel], share)
    }
  }
}

// Mixes in share parts in 255 of over, to the nearest level.
pub fn blend(under: u8, over: u8, share: u8) -> u8 {
  claim min(under, over) <= result <= max(under, over)
  claim if share == 0 { result == under }
  claim if share == 255 { result == over }

  u8((Int(under) * (255 - share) + Int(over) * share + 127) / 255)
}
