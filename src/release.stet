// How a satellite leaves its launcher, and a numbered series of releases that's spread evenly over
// every spin axis, attitude and place in the orbit.
import vectors { Vec3, vec3 }

pub type Number = Int where 1 <= it <= 10_000, "must be from 1 to 10000"

// A release's number, and the entries that it replaces in a mission file, in that file's units.
pub data Release {
  number: Number,
  spin_deg_s: Vec3<F64>,
  start_deg: F64,
  roll_pitch_yaw_deg: Vec3<F64>,
  pole_longitude_deg: F64,
}

pub fn numbered(number: Number, total_spin_deg_s: F64) -> Release {
  (a, b, c) = (mirrored(number, 2), mirrored(number, 3), mirrored(number, 5))
  (d, e, f) = (mirrored(number, 7), mirrored(number, 11), mirrored(number, 13))
  g = mirrored(number, 17)
  z = 1.0 - 2.0 * a
  across = total_spin_deg_s * (1.0 - z * z).sqrt()
  around = (360.0 * b).to_radians()
  Release {
    number,
    spin_deg_s: vec3(across * around.cos(), across * around.sin(), total_spin_deg_s * z),
    start_deg: 360.0 * c,
    roll_pitch_yaw_deg: vec3(360.0 * d, (2.0 * e - 1.0).asin().to_degrees(), 360.0 * f),
    pole_longitude_deg: 360.0 * g,
  }
}

// Writes the number in this base, and mirrors its digits about the point.
fn mirrored(number: Number, base: Int) -> F64 {
  var rest: Int = number, numerator = 0, denominator = 1
  while rest > 0 {
    numerator = numerator * base + rest % base
    denominator *= base
    rest /= base
  }

  F64(numerator) / F64(denominator)
}

expect mirrored(6, 2) == 3.0 / 8.0
expect mirrored(17, 17) == 1.0 / 289.0
