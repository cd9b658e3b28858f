// Finds where the wind is in the range for spraying, and tints the map there.
import ./bitmap { Bitmap }
import ./field { Field }
import ./fixed { Vector, fraction_bits, one }
import ./labels
import ./picture { Picture, is_changed }
import ./scene { Scene }
import ./speed { MetersPerSecond, to_fixed_rounding_up }
import ./wind { ceiling, headroom_bounds_the_strength, max_speed, the_strength_bounds_the_wind }

part proofs/spray

pub data Range { low: MetersPerSecond, high: MetersPerSecond }

pub Range is FromText {
  misfit = "has to be LOW,HIGH: two speeds from 0 to 90 m/s, with LOW below HIGH"
  fn read(text: Str) -> Range? {
    (first, second) = text.cut(',')
    low = try first.to_float()
    high = try (try second).to_float()
    if not (0.0 <= low < high <= F64(max_speed)) { return none }
    Range { low, high }
  }
}

pub Range is Shown {
  fn text(self) -> Text { "{@low},{@high}" }
}

// In fixed point.
type Limit = Int where 0 <= it <= max_speed * one

fn Range.low_limit(self) -> Limit { to_fixed_rounding_up(@low) }

fn Range.high_limit(self) -> Limit { to_fixed_rounding_up(@high) }

// Each limit is stretched by this many steps of fixed point, so that a wind that's just at it stays
// in range. Rounding takes under 1.5 steps from a wind's speed, and adds under 1 to a limit.
const slack = 4

// How far out of range the claims let a wind be, in the same steps. The proof needs 8: the slack,
// and 4 for rounding as winds are interpolated. This is a quarter of the 0.001 m/s that users are
// promised. It isn't worked out from the slack, so that stretching that too far breaks the proof.
const tolerance = 16

// Whether the wind at a position is known, isn't calm, and is in range to under 0.001 m/s.
spec fn Range.holds_at(self, field: Field, position: Vector) -> Bool {
  (least, most) = (max(@low_limit() - tolerance, 0), @high_limit() + tolerance)
  field.is_windy(position)
    and field.wind_at(position) is some(wind)
    and least * least <= wind.x * wind.x + wind.y * wind.y <= most * most
    and field.strength_at(position) is some(strength)
    and strength <= most
}

pub spec fn Range.holds_throughout(self, field: Field, x: Int, y: Int) -> Bool {
  opaque
  every position: Vector {
    if position.x >> fraction_bits == x and position.y >> fraction_bits == y {
      @holds_at(field, position)
    }
  }
}

// Returns the pixels in which the wind is anywhere unknown, calm or out of range.
pub fn Range.pixels_outside(self, field: Field) -> Bitmap {
  require field.calm_speed >= 0
  claim result.width == field.width and result.height == field.height
  claim every x: Int, y: Int {
    if not result.is_set(x, y) {
      @holds_throughout(field, x, y) and not field.has_gap_in(x, y)
    }
  }

  // The search for calm air finds both: too little wind, and too little headroom above it.
  winds = Field { ..field, calm_speed: max(field.calm_speed, @low_limit() - slack) }
  headroom = Field {
    ..field,
    grid: field.grid.headroom(),
    calm_speed: ceiling - @high_limit() - slack,
  }

  var outside = winds.gaps(overreach: 1)
  outside.add(headroom.gaps(overreach: 1))
  prove every position: Vector {
    if not outside.is_set(position.x >> fraction_bits, position.y >> fraction_bits) {
      @holds_at(field, position)
    }
  } by {
    enough_of_both_is_in_range(self, field, winds, headroom, position)
  }

  outside
}

pub spec fn may_be_tinted(scene: Scene, x: Int, y: Int) -> Bool {
  scene.options.spray is some(range)
    and range.holds_throughout(scene.field, x, y)
    and not scene.is_reserved(x, y)
}

// Returns whether any pixel was tinted.
pub fn draw_tint(scene: Scene, edit picture: Picture) -> Bool {
  claim picture.width == old picture.width and picture.height == old picture.height

  // Tint is never on a town name, or on wind that's out of range, calm or unknown.
  claim every x: Int, y: Int {
    if is_changed(old picture, picture, x, y) { may_be_tinted(scene, x, y) }
  }

  range = scene.options.spray else return false
  var left_out = range.pixels_outside(scene.field)
  labels.add_to(scene.towns, scene.options.padding, edit left_out)
  picture.tint(left_out, scene.options.spray_color.color)
}
