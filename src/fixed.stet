// Vectors in fixed point, with 16 bits after the point. They hold positions in pixels, winds in
// meters per second, and headings, whose length is 1. As on the map, x goes right and y goes down.

pub const fraction_bits = 16
pub const one = 1 << fraction_bits
pub const half = one / 2

pub data Vector { x: Int, y: Int }

pub fn Vector.plus(self, other: Vector) -> Vector { Vector { x: @x + other.x, y: @y + other.y } }

pub fn Vector.times(self, factor: Int) -> Vector {
  Vector { x: @x * factor / one, y: @y * factor / one }
}

pub fn Vector.dot(self, other: Vector) -> Int { (@x * other.x + @y * other.y) / one }

// Whether both parts fit in 16.16, so that sums and products of them can't overflow.
pub fn Vector.fits(self) -> Bool { -(1 << 31) <= @x < 1 << 31 and -(1 << 31) <= @y < 1 << 31 }

// This has 32 bits after the point.
pub fn Vector.length_squared(self) -> Int { @x * @x + @y * @y }

// Returns the vector turned a quarter of the way round.
pub fn Vector.sideways(self) -> Vector { Vector { x: -@y, y: @x } }

// Whether its length is 1, but for rounding.
pub spec fn Vector.is_heading(self) -> Bool {
  (one - 3) * (one - 3) <= @x * @x + @y * @y <= (one + 1) * (one + 1)
}
