// A picture in memory, and painting ink onto it.
import ./bitmap { Side }
import ./occupancy { has_pixel }
import ./stroke { Ink }

// Red, green and blue.
pub type Color = [u8; 3]

// The pixels are in rows from the top, with three bytes each.
pub data Picture { width: Side, height: Side, rgb: List<u8> } where rgb.size == 3 * width * height

// Whether a pixel has another color than it had.
pub spec fn is_changed(was: Picture, now: Picture, x: Int, y: Int) -> Bool {
  at = 3 * (y * was.width + x)
  0 <= x < was.width and any byte in at..at + 3 { now.rgb.get(byte) != was.rgb.get(byte) }
}

pub spec fn Picture.has_color(self, x: Int, y: Int, color: Color) -> Bool {
  every channel in 0..3 { @rgb.get(3 * (y * @width + x) + channel) == color[channel] }
}

pub fn Picture.paint(edit self, ink: Ink, color: Color) {
  claim @width == old @width and @height == old @height

  // Ink changes no pixels but its own.
  claim every x: Int, y: Int {
    if is_changed(old self, self, x, y) { has_pixel(ink.spans, x, y) }
  }

  var done = 0
  for span in ink.spans {
    edit row = @rgb[3 * @width * span.y..][..3 * @width]
    count = Int(span.right) - span.left
    paint_run(edit row[3 * Int(span.left)..][..3 * count], ink.coverage[done..done + count], color)
    done += count
  }
}

fn paint_run(edit rgb: [u8], coverage: [u8], color: Color) {
  require rgb.size == 3 * coverage.size

  for x, share in coverage {
    for channel in 0..3 {
      rgb[3 * x + channel] = blend(rgb[3 * x + channel], color[channel], share)
    }
  }
}

// Mixes in share parts in 255 of over, to the nearest level.
pub fn blend(under: u8, over: u8, share: u8) -> u8 {
  claim min(under, over) <= result <= max(under, over)
  claim if share == 0 { result == under }
  claim if share == 255 { result == over }

  u8((Int(under) * (255 - share) + Int(over) * share + 127) / 255)
}
