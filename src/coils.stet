// Three coils, one along each body axis. Their moments are in A·m².
import vectors { Vec3, vec3 }

pub type Coils { pub readonly saturation: Vec3<F64>, pub readonly command: Vec3<F64> }
  claim is_within(@command, @saturation)

pub spec fn is_within(command: Vec3<F64>, saturation: Vec3<F64>) -> Bool {
  command.x.abs() <= saturation.x
    and command.y.abs() <= saturation.y
    and command.z.abs() <= saturation.z
}

// Whether a coil gives what's wanted of it, or else all that it can in that direction.
spec fn is_cut_off(command: F64, wanted: F64, saturation: F64) -> Bool {
  command
    == if wanted > saturation {
      saturation
    } else if wanted < -saturation {
      -saturation
    } else {
      wanted
    }
}

// A saturation of 0 stands for a coil that's missing or dead.
pub fn Coils.off(saturation: Vec3<F64>) -> Coils {
  require saturation.x >= 0.0, saturation.y >= 0.0, saturation.z >= 0.0
  claim identical(result.saturation, saturation)

  Coils { saturation, command: vec3(0.0, 0.0, 0.0) }
}

// Each coil saturates by itself, so a weak one doesn't hold the others back.
pub fn Coils.drive(edit self, wanted: Vec3<F64>) {
  require not wanted.x.is_nan(), not wanted.y.is_nan(), not wanted.z.is_nan()
  claim identical(@saturation, old @saturation)
  claim if is_within(wanted, @saturation) { @command == wanted }
  claim is_cut_off(@command.x, wanted.x, @saturation.x)
    and is_cut_off(@command.y, wanted.y, @saturation.y)
    and is_cut_off(@command.z, wanted.z, @saturation.z)

  @command = vec3(
    wanted.x.clamp(-@saturation.x, @saturation.x),
    wanted.y.clamp(-@saturation.y, @saturation.y),
    wanted.z.clamp(-@saturation.z, @saturation.z),
  )
}
