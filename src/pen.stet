// The sizes of a streak's parts. Tracing uses them to find room, and drawing to fill it. Speeds and
// the distances that are returned are in fixed point.
import ./bitmap { Side }
import ./fixed { half, one }
import ./speed { max_option_speed }

// In fixed point.
pub type TopSpeed = Int where 1 <= it <= max_option_speed * one

// In pixels.
pub type Outline = Int where 0 <= it <= 4

// A streak is width pixels wide at top_speed, and about length pixels long before its arrowhead.
// Its outline goes outside that.
pub data Pen { width: Side, length: Side, top_speed: TopSpeed, outline: Outline = 0 }

// Half of a streak's width before it's tapered. The width rises evenly from one pixel in still air.
pub fn Pen.radius(self, speed: Size) -> Int {
  claim one <= 2 * result <= @width * one
  claim if speed == 0 { 2 * result == one }
  claim if speed >= @top_speed { 2 * result == @width * one }

  half + (@width - 1) * half * min(speed, @top_speed) / @top_speed
}

pub proof fn faster_is_never_narrower(pen: Pen, slower: Size, faster: Size) {
  require slower <= faster
  claim pen.radius(slower) <= pen.radius(faster)
}

// How far each barb of an arrowhead is from the middle of the streak.
pub fn Pen.barb(self, speed: Size) -> Int { 2 * one + @radius(speed) * 5 / 4 }

// The distance between a streak's points. It grows with the width, so that a thick streak bends no
// more tightly for its size than a thin one, and takes no longer to draw for its area.
pub fn Pen.step(self) -> Int { max(2 * one, @width * one / 3) }

// An arrowhead's tip is this far ahead of the streak's last point, and its barbs this far behind.
// Both are multiples of Pen.barb.
pub const tip_lead = 2 * one
pub const barb_lag = one * 2 / 5

// Smoothing puts ink on pixels whose centers are up to half a pixel outside a shape. The rest of
// this allows for rounding.
const fringe = half + one / 16

// How far outside a streak's own shape its ink may go.
pub fn Pen.overhang(self) -> Int { @outline * one + fringe }
