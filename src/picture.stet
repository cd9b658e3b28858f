// A picture in memory, and painting ink onto it.
import ./bitmap { Side }
import ./stroke { Ink }

// Red, green and blue.
pub type Color = [u8; 3]

// The pixels are in rows from the top, with three bytes each.
pub data Picture { width: Side, height: Side, rgb: List<u8> } where rgb.size == 3 * width * height

pub fn Picture.paint(edit self, ink: Ink, color: Color) {
  var done = 0
  for span in ink.spans {
    start = 3 * (span.y * @width + span.left)
    count = Int(span.right) - span.left
    paint_run(edit @rgb[start..start + 3 * count], ink.coverage[done..done + count], color)
    done += count
  }
}

fn paint_run(edit rgb: [u8], coverage: [u8], color: Color) {
  require rgb.size == 3 * coverage.size

  for x, share in coverage {
    for channel in 0..3 {
      rgb[3 * x + channel] = blend(rgb[3 * x + channel], color[channel], share)
    }
  }
}

// Mixes in share parts in 255 of over, to the nearest level.
pub fn blend(under: u8, over: u8, share: u8) -> u8 {
  u8((Int(under) * (255 - share) + Int(over) * share + 127) / 255)
}
