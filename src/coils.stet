// Three coils, one along each body axis. Their moments are in A·m².
import vectors { Vec3, vec3 }

// A float holds few decimals exactly, so 0.15 / 0.05 comes out just under 3. Dividing one figure by
// another is off by less than this share of the answer.
const division_error = 1e-15

pub type Coils {
  pub readonly saturation: Vec3<F64>,
  pub readonly resolution: Vec3<F64>,  // The gap between a driver's levels, or 0 if it has no gaps.
  pub readonly command: Vec3<F64>,
}
  claim is_within(@command, @saturation)
  claim are_multiples(@command, @resolution)
  claim is_in_range(@saturation.x, @resolution.x)
    and is_in_range(@saturation.y, @resolution.y)
    and is_in_range(@saturation.z, @resolution.z)

// These ranges keep a moment over a resolution from overflowing. They allow a coil that can never
// turn on, which `mission.parse` refuses.
fn is_in_range(saturation: F64, resolution: F64) -> Bool {
  0.0 <= saturation <= 1e12 and (resolution == 0.0 or 1e-12 <= resolution <= 1e12)
}

pub spec fn is_within(command: Vec3<F64>, saturation: Vec3<F64>) -> Bool {
  command.x.abs() <= saturation.x
    and command.y.abs() <= saturation.y
    and command.z.abs() <= saturation.z
}

pub spec fn are_multiples(command: Vec3<F64>, resolution: Vec3<F64>) -> Bool {
  is_multiple(command.x, resolution.x)
    and is_multiple(command.y, resolution.y)
    and is_multiple(command.z, resolution.z)
}

// If there's a resolution, the command is a whole multiple of it, apart from a float's last digits.
spec fn is_multiple(command: F64, resolution: F64) -> Bool {
  resolution == 0.0 or command == 0.0 or any n: F64 { is_times(command.abs(), n, resolution) }
}

spec fn is_times(strength: F64, n: F64, resolution: F64) -> Bool {
  n.floor() == n and (strength - n * resolution).abs() <= strength * 1e-14
}

// Whether this is what a coil should give when that's wanted of it. One with a resolution never
// pushes the wrong way, and is within half a level unless its saturation leaves no room for that.
// It's on if it's asked for a whole level that's within its saturation.
spec fn is_answer(command: F64, wanted: F64, saturation: F64, resolution: F64) -> Bool {
  if resolution == 0.0 { return is_cut_off(command, wanted, saturation) }

  (given, asked) = (command.abs(), min(wanted.abs(), saturation))
  (if wanted < 0.0 { command <= 0.0 } else { command >= 0.0 })
    and not is_too_high(given, asked, resolution)
    and (not is_too_low(given, asked, resolution) or is_last(given, saturation, resolution))
    and (given > 0.0 or asked < resolution)
}

spec fn is_too_high(strength: F64, wanted: F64, resolution: F64) -> Bool {
  strength > wanted + resolution * 0.5 + slack(wanted, resolution)
}

spec fn is_too_low(strength: F64, wanted: F64, resolution: F64) -> Bool {
  strength < wanted - resolution * 0.5 - slack(wanted, resolution)
}

// Whether there's no room for another level before the saturation.
spec fn is_last(strength: F64, saturation: F64, resolution: F64) -> Bool {
  strength + resolution >= saturation - slack(saturation, resolution)
}

// Room for a float's last digits.
spec fn slack(strength: F64, resolution: F64) -> F64 { (strength + resolution) * 1e-14 }

// Whether a coil gives what's wanted of it, or else all that it can in that direction.
spec fn is_cut_off(command: F64, wanted: F64, saturation: F64) -> Bool {
  command
    == if wanted > saturation {
      saturation
    } else if wanted < -saturation {
      -saturation
    } else {
      wanted
    }
}

// Whether each coil that isn't dead has a level within its saturation, which `drive` can then give.
pub spec fn can_turn_on(coils: Coils) -> Bool {
  has_level(coils.saturation.x, coils.resolution.x)
    and has_level(coils.saturation.y, coils.resolution.y)
    and has_level(coils.saturation.z, coils.resolution.z)
}

spec fn has_level(saturation: F64, resolution: F64) -> Bool {
  saturation == 0.0 or resolution <= saturation
}

// A saturation of 0 stands for a coil that's missing or dead.
pub fn Coils.off(saturation: Vec3<F64>, resolution: Vec3<F64>) -> Coils {
  require is_in_range(saturation.x, resolution.x)
  require is_in_range(saturation.y, resolution.y)
  require is_in_range(saturation.z, resolution.z)
  claim identical(result.saturation, saturation) and identical(result.resolution, resolution)

  Coils { saturation, resolution, command: vec3(0.0, 0.0, 0.0) }
}

// Each coil saturates by itself, so a weak one doesn't hold the others back.
pub fn Coils.drive(edit self, wanted: Vec3<F64>) {
  require not wanted.x.is_nan(), not wanted.y.is_nan(), not wanted.z.is_nan()
  claim identical(@saturation, old @saturation) and identical(@resolution, old @resolution)
  claim is_answer(@command.x, wanted.x, @saturation.x, @resolution.x)
    and is_answer(@command.y, wanted.y, @saturation.y, @resolution.y)
    and is_answer(@command.z, wanted.z, @saturation.z, @resolution.z)

  @command = vec3(
    nearest_moment(wanted.x, @saturation.x, @resolution.x),
    nearest_moment(wanted.y, @saturation.y, @resolution.y),
    nearest_moment(wanted.z, @saturation.z, @resolution.z),
  )
}

// Of the moments that one coil can give, returns the nearest to what's wanted.
fn nearest_moment(wanted: F64, saturation: F64, resolution: F64) -> F64 {
  proved require not wanted.is_nan(), is_in_range(saturation, resolution)
  claim result.abs() <= saturation
  claim is_multiple(result, resolution)
  claim is_answer(result, wanted, saturation, resolution)

  if resolution == 0.0 { return wanted.clamp(-saturation, saturation) }

  nearest = nearest_multiple(min(wanted.abs(), saturation), resolution)
  strength = min(nearest, last_multiple(saturation, resolution))
  prove identical(strength.abs(), (-strength).abs()) and strength.abs() == strength
  if wanted < 0.0 { -strength } else { strength }
}

// Halfway between two multiples goes to the higher.
fn nearest_multiple(wanted: F64, resolution: F64) -> F64 {
  proved require 0.0 <= wanted <= 1e12, 1e-12 <= resolution <= 1e12
  claim result >= 0.0 and is_multiple(result, resolution)
  claim not is_too_high(result, wanted, resolution) and not is_too_low(result, wanted, resolution)
  claim if wanted >= resolution { result > 0.0 }

  level = in_levels(wanted, resolution).round()
  prove is_times(level * resolution, level, resolution)
  level * resolution
}

// Returns the highest multiple that's within the saturation.
fn last_multiple(saturation: F64, resolution: F64) -> F64 {
  proved require 0.0 <= saturation <= 1e12, 1e-12 <= resolution <= 1e12
  claim 0.0 <= result <= saturation and is_multiple(result, resolution)
  claim is_last(result, saturation, resolution)
  claim if saturation >= resolution { result > 0.0 }

  levels = in_levels(saturation, resolution)
  multiple = levels.floor() * resolution

  // Rounding down never adds, so the multiple is at most a few last digits over the saturation.
  prove multiple <= levels * resolution
  prove multiple <= saturation + (saturation * 6e-15 + resolution * 1e-15)

  // It takes off less than a level, so there's no room for another before the saturation.
  prove multiple + resolution >= saturation - (saturation + resolution) * 7e-15
  prove is_last(multiple, saturation, resolution) and is_last(saturation, saturation, resolution)

  // Unless it's 0, it's a whole level or more. Next to that, those last digits are so small that
  // the saturation counts as the same multiple.
  prove levels.floor() == 0.0 or levels.floor() >= 1.0
  prove multiple == 0.0 or multiple >= resolution
  prove multiple == 0.0 or is_times(min(multiple, saturation), levels.floor(), resolution)

  // It can come out a last digit over the saturation, as 3 × 0.05 does over 0.15.
  min(multiple, saturation)
}

// Divides a moment by the resolution, so that a whole or a half comes out as exactly that.
fn in_levels(moment: F64, resolution: F64) -> F64 {
  proved require 0.0 <= moment <= 1e12, 1e-12 <= resolution <= 1e12
  claim 0.0 <= result <= 2e24
  claim (result * resolution - moment).abs() <= moment * 4e-15 + resolution * 1e-21
  claim if moment >= resolution { result >= 1.0 }

  levels = moment / resolution
  nearest_half = (levels * 2.0).round() / 2.0
  snapped = if levels.is_near(nearest_half, levels * division_error) {
    nearest_half
  } else {
    levels
  }

  prove (snapped - levels).abs() <= levels * 2e-15 + 1e-30
  prove (levels * resolution - moment).abs() <= moment * 1e-15 + resolution * 1e-25
  snapped
}
