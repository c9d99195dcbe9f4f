import vectors { vec3 }
import extra/space { Mat3 }
import ./attitude { Attitude }
import ./body { Side, box, coils_off, diagonal, lopsided, released, steady }
import ./orbit { Orbit }
import ./release

test "a step of over half a turn is refused" {
  var body = released(lopsided, vec3(0.0, 3.2, 0.0))
  expect not body.advance(coils_off, steady, 0.0, 1.0)

  body = released(lopsided, vec3(0.0, 0.0, 0.0))
  expect not body.advance(vec3(1e6, 0.0, 0.0), steady, 0.0, 1.0)
}

test "the half turn counts the spin, what the coils could add, and the field's own turning" {
  // The field turns by up to 0.0039 rad/s here, and 1 A·m² could add up to 0.006 rad/s².
  (spin, moment, seconds) = each((3.137, 0.0, 1.0), (0.0, 520.0, 1.0), (0.0, 0.0, 790.0))
  start = released(diagonal(0.01, 0.01, 0.01), vec3(0.0, spin, 0.0))
  var allowed = copy start, refused = copy start
  expect allowed.advance(vec3(moment, 0.0, 0.0), steady, 0.0, seconds)
  expect not refused.advance(vec3(moment, 0.0, 0.0), steady, 0.0, seconds * 1.01)
}

// Tries the field in many directions, and returns the most angular acceleration that it gave.
fn most_acceleration(tensor: Mat3<F64>, moment: Vec3<F64>, strength: F64) -> F64 {
  inverse = tensor.inverse() else panic("a real body's tensor has an inverse")
  var most = 0.0
  for number in 1..=2000 {
    field = release.numbered(number, strength).spin_deg_s  // These cover a sphere evenly.
    most = max(most, inverse.apply(moment.cross(field)).length())
  }

  most
}

type Strength = Int where 1 <= it <= 100

test "the stop counts on all the spin that a command could give, and on no more than twice that" (
  sides: [Side; 3],
  skew: [i8; 3],
  lean: [i8; 2],
  strength: Strength,
) {
  // The second orbit crosses the poles, where the field is twice as strong.
  (field, strongest) = each(
    (steady, 30e-6),
    (Field { ..steady, orbit: Orbit { ..steady.orbit, inclination: pi / 2.0 } }, 60e-6),
  )

  // The command points anywhere, or else right along one of the box's sides.
  direction = each(vec3(F64(lean[0]), F64(lean[1]), 10.0), vec3(0.0, 0.0, 1.0))
  turn = Attitude.from_angles(F64(skew[0]), F64(skew[1]), F64(skew[2])).rotation
  moment = turn.rotate(direction) * F64(strength)
  tensor = box(sides, skew)
  acceleration = most_acceleration(tensor, moment, strongest)

  // In this time the command could add one radian a step. The spin is the rest of a half turn.
  seconds = 1.0 / acceleration.sqrt()
  spare = pi / seconds - field.max_turn_rate()
  var allowed = released(tensor, vec3(spare - 2.02 / seconds, 0.0, 0.0))
  var refused = released(tensor, vec3(spare - 0.999 / seconds, 0.0, 0.0))
  expect allowed.advance(moment, field, 0.0, seconds)
  expect not refused.advance(moment, field, 0.0, seconds)
}
