// Three coils, one along each body axis. Their moments are in A·m².
import vectors { Vec3, vec3 }

// A float holds few decimals exactly, so 0.15 / 0.05 comes out just under 3. Dividing one figure by
// another is off by less than this share of the answer.
const division_error = 1e-15

pub type Coils {
  pub readonly saturation: Vec3<F64>,
  pub readonly resolution: Vec3<F64>,  // The gap between a driver's levels, or 0 if it has no gaps.
  pub readonly command: Vec3<F64>,
}
  claim is_within(@command, @saturation)

pub spec fn is_within(command: Vec3<F64>, saturation: Vec3<F64>) -> Bool {
  command.x.abs() <= saturation.x
    and command.y.abs() <= saturation.y
    and command.z.abs() <= saturation.z
}

// Whether a coil gives what's wanted of it, or else all that it can in that direction.
spec fn is_cut_off(command: F64, wanted: F64, saturation: F64) -> Bool {
  command
    == if wanted > saturation {
      saturation
    } else if wanted < -saturation {
      -saturation
    } else {
      wanted
    }
}

// A saturation of 0 stands for a coil that's missing or dead.
pub fn Coils.off(saturation: Vec3<F64>, resolution: Vec3<F64> = vec3(0.0, 0.0, 0.0)) -> Coils {
  require saturation.x >= 0.0, saturation.y >= 0.0, saturation.z >= 0.0
  claim identical(result.saturation, saturation) and identical(result.resolution, resolution)

  Coils { saturation, resolution, command: vec3(0.0, 0.0, 0.0) }
}

// Each coil saturates by itself, so a weak one doesn't hold the others back.
pub fn Coils.drive(edit self, wanted: Vec3<F64>) {
  require not wanted.x.is_nan(), not wanted.y.is_nan(), not wanted.z.is_nan()
  claim identical(@saturation, old @saturation) and identical(@resolution, old @resolution)
  claim if @resolution == vec3(0.0, 0.0, 0.0) and is_within(wanted, @saturation) {
    @command == wanted
  }

  claim if @resolution.x == 0.0 { is_cut_off(@command.x, wanted.x, @saturation.x) }
  claim if @resolution.y == 0.0 { is_cut_off(@command.y, wanted.y, @saturation.y) }
  claim if @resolution.z == 0.0 { is_cut_off(@command.z, wanted.z, @saturation.z) }

  @command = vec3(
    nearest_moment(wanted.x, @saturation.x, @resolution.x),
    nearest_moment(wanted.y, @saturation.y, @resolution.y),
    nearest_moment(wanted.z, @saturation.z, @resolution.z),
  )
}

// Of the moments that one coil can give, returns the nearest to what's wanted.
fn nearest_moment(wanted: F64, saturation: F64, resolution: F64) -> F64 {
  cut_off = wanted.clamp(-saturation, saturation)
  if resolution == 0.0 { return cut_off }

  top = in_levels(saturation, resolution).floor()
  level = in_levels(cut_off, resolution).round().clamp(-top, top)

  // The top level can come out a last digit over the saturation, as 3 × 0.05 does over 0.15.
  (level * resolution).clamp(-saturation, saturation)
}

// Divides a moment by the resolution, so that a whole or a half comes out as exactly that.
fn in_levels(moment: F64, resolution: F64) -> F64 {
  levels = moment / resolution
  nearest_half = (levels * 2.0).round() / 2.0
  if levels.is_near(nearest_half, levels.abs() * division_error) { nearest_half } else { levels }
}
