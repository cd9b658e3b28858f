// Speeds as a user gives them, in m/s, and the two ways that they're rounded into fixed point. The
// limits go up and the winds go toward zero, so a wind that's just at the calm limit is calm.
import ./fixed { one }

// In m/s.
pub const max_option_speed = 200

pub type MetersPerSecond = F64
  where 0.0 <= it <= F64(max_option_speed), "has to be from 0 to 200 m/s"

pub fn to_fixed_rounding_up(limit: MetersPerSecond) -> Int {
  (limit * F64(one)).ceil().to_int() else panic("it has a range")
}

// A component is the part of a wind that blows east or north, in m/s. It may be negative.
pub fn to_fixed_toward_zero(component: F64) -> Int {
  (component * F64(one)).trunc().to_int() else panic("the speed was checked")
}
