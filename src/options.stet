// The command line. The comments in Options are what --help prints.
import cli
import codec
import ./bitmap { Side }
import ./legend { Legend, Tint }
import ./pen { Outline, Pen }
import ./picture { Color, Palette }
import ./sheet { Count }
import ./speed { MetersPerSecond, to_fixed_rounding_up }
import ./spray { Range }

pub data Rgb { color: Color }

pub Rgb is FromText {
  misfit = "has to be six hex digits"
  fn read(text: Str) -> Rgb? {
    [red, green, blue] = try codec.from_hex(text.trim_prefix("#")) else return none
    Rgb { color: [red, green, blue] }
  }
}

pub Rgb is Shown {
  fn text(self) -> Text { codec.hex(@color) }
}

// Draws a forecast's wind on a PNG map, as evenly spaced streaks.
pub data Options {
  wind: cli.FileOrDash,
  map: cli.File,
  out: cli.FileOrDash,  // the PNG file to write
  labels: List<cli.File>,  // a CSV file of the town names' rectangles: x, y, width and height
  padding: u16 = 4,  // pixels left clear around each label
  spacing: Side = 7,  // the fewest clear pixels between two streaks
  length: Side = 150,  // streaks are usually from half this many pixels long, up to this
  width: Side = 6,  // a streak's width at the top speed, in pixels
  top_speed: MetersPerSecond = 10.0,  // the m/s at which streaks stop getting wider
  calm: MetersPerSecond = 0.5,  // the m/s up to which air is calm, and gets no streaks
  color: Rgb = Rgb { color: [0x17, 0x3a, 0x6b] },  // the color of the streaks and marks
  outline: Outline = 0,  // the width of a band around each streak, in pixels
  // the color of that band, and of an edge below each mark
  outline_color: Rgb = Rgb { color: [0xff, 0xff, 0xff] },
  spray: Range?,  // tint the map where the wind is from LOW to HIGH m/s
  spray_color: Rgb = Rgb { color: [0x00, 0xc8, 0x50] },  // the color of that tint
  columns: Count = 3,  // how many hours go in each row
} where calm < top_speed, "--top-speed has to be above --calm"

pub Options is cli.Cli {
  wind as "WIND",
  map as "MAP",
  out as "-o --out",
  color as "--color RRGGBB",
  outline_color as "--outline-color RRGGBB",
  spray as "--spray LOW,HIGH",
  spray_color as "--spray-color RRGGBB"
}

pub fn Options.pen(self) -> Pen {
  Pen {
    width: @width,
    length: @length,
    top_speed: to_fixed_rounding_up(@top_speed),
    outline: @outline,
  }
}

pub fn Options.palette(self) -> Palette {
  Palette { fill: @color.color, outline: @outline_color.color }
}

pub fn Options.legend(self) -> Legend {
  Legend {
    streak_width: @width,
    outline: @outline,
    spacing: @spacing,
    palette: @palette(),
    top_speed: @top_speed,
    calm: @calm,
    tint: @spray.map(range => Tint { range, color: @spray_color.color }),
  }
}
