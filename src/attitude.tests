import math { pi }
import vectors { vec3 }

fn is_near(a: Vec3<F64>, b: Vec3<F64>) -> Bool { (a - b).length() < 1e-12 }

test "after a quarter turn of yaw, inertial y lies along body x" {
  attitude = Attitude.from_angles(0.0, 0.0, pi / 2.0)
  expect is_near(attitude.to_body(vec3(0.0, 1.0, 0.0)), vec3(1.0, 0.0, 0.0))
}

test "roll is about the body's x axis, wherever yaw has left it" {
  attitude = Attitude.from_angles(pi / 2.0, 0.0, pi / 2.0)
  expect is_near(attitude.to_body(vec3(0.0, 1.0, 0.0)), vec3(1.0, 0.0, 0.0))
  expect is_near(attitude.to_body(vec3(0.0, 0.0, 1.0)), vec3(0.0, 1.0, 0.0))
}

test "renormalizing restores the length and keeps the rotation" (
  roll: i16,
  pitch: i16,
  yaw: i16,
  drift: i8,
) {
  exact = Attitude.from_angles(F64(roll), F64(pitch), F64(yaw)).parts()
  restored = Attitude.renormalized(exact * (1.0 + F64(drift) / 500.0)).parts()
  expect (restored.length() - 1.0).abs() <= 1e-12
  expect (restored - exact).length() <= 1e-12
}
