import ./coils { Coils }
import ./samples { scaled }

const gains = Gains { damping: 5e4, pointing: 0.02 }
const still = vec3(0.0, 0.0, 0.0)
const unrounded = vec3(0.0, 0.0, 0.0)

test "damping never adds energy in a steady field, however its commands saturate or are rounded" (
  spin: [i8; 3],
  direction: [i8; 3],
  strengths: [i8; 3],
  resolutions: [i8; 3],
) {
  rate = scaled(spin, 0.01)
  field = scaled(direction, 1e-6)
  resolution = each(unrounded, scaled(resolutions, 0.003).abs())
  var coils = Coils.off(scaled(strengths, 0.01).abs(), resolution)
  coils.drive(wanted_moment(:damping, gains, field, field.cross(rate)))
  expect coils.command.cross(field).dot(rate) <= 1e-18
}

test "pointing turns +z toward the field, and then lets the coils rest" {
  field = vec3(30e-6, 0.0, 0.0)
  torque = wanted_moment(:pointing, gains, field, still).cross(field)
  expect torque.cross(pointing_axis).dot(field) > 0.0
  expect wanted_moment(:pointing, gains, vec3(0.0, 0.0, 30e-6), still).length() < 1e-15
}

test "pointing goes on damping" {
  moment = wanted_moment(:pointing, gains, vec3(0.0, 0.0, 30e-6), vec3(1e-6, 0.0, 0.0))
  expect (moment - vec3(-0.05, 0.0, 0.0)).length() < 1e-15
}
