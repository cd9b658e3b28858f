// A circle in fixed point, and the pixels whose centers it holds. A streak's room is made of these.
import ./fixed { Vector, fraction_bits, half, one }

pub data Circle { center: Vector, radius: Size }

pub spec fn Circle.holds(self, x: Int, y: Int) -> Bool {
  is_within(x * one + half - @center.x, y * one + half - @center.y, @radius)
}

pub spec fn is_within(across: Int, down: Int, distance: Int) -> Bool {
  claim if result and distance >= 0 {
    -distance <= across <= distance and -distance <= down <= distance
  }

  across * across + down * down <= distance * distance
}

// The sum of two vectors is no longer than their two lengths together.
pub proof fn triangle_inequality(x: Int, y: Int, length: Int, u: Int, v: Int, other: Int) {
  require length >= 0, other >= 0, is_within(x, y, length), is_within(u, v, other)
  claim is_within(x + u, y + v, length + other)

  // The squares of their cross and dot products add up to the product of their squared lengths.
  product_grows(x * x + y * y, u * u + v * v, length * length, other * other)
  prove is_within(x * v - y * u, x * u + y * v, length * other)
}

// Returns its top row, and the one below its bottom row.
pub fn Circle.rows(self) -> (Int, Int) {
  claim every x: Int, y: Int {
    if @holds(x, y) { result.0 <= y < result.1 }
  }

  pixels_around(@center.y, @radius)
}

// Returns its first column in one of its rows, and the one after its last.
pub fn Circle.columns(self, y: Int) -> (Int, Int) {
  claim every x: Int { @holds(x, y) == (result.0 <= x < result.1) }

  down = y * one + half - @center.y
  pixels_around(@center.x, (@radius * @radius - down * down).isqrt())
}

// Returns the range of pixels whose centers are within reach of a position.
fn pixels_around(position: Int, reach: Size) -> (Int, Int) {
  claim every pixel: Int {
    offset = pixel * one + half - position
    (result.0 <= pixel < result.1) == (-reach <= offset <= reach)
  }

  ((position - reach + half - 1) >> fraction_bits, (position + reach + half) >> fraction_bits)
}
