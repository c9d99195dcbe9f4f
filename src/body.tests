import vectors { vec3 }
import extra/space { Mat3 }
import ./orbit { Dipole, Orbit }
import ./samples { scaled }

// Along this orbit the field is a steady 30 microteslas, toward inertial +z.
pub const steady = Field {
  orbit: Orbit { altitude: 0.0, inclination: 0.0, start: 0.0 },
  dipole: Dipole { strength: 30e-6, tilt: 0.0, pole_longitude: 0.0 },
}

pub const coils_off = vec3(0.0, 0.0, 0.0)

pub const lopsided = Mat3 {
  x: vec3(0.040, 0.002, -0.001),
  y: vec3(0.002, 0.030, 0.003),
  z: vec3(-0.001, 0.003, 0.020),
}

pub fn diagonal(x: F64, y: F64, z: F64) -> Mat3<F64> { Mat3.from_scale(vec3(x, y, z)) }

pub fn released(tensor: Mat3<F64>, rate: Vec3<F64>) -> Body {
  inertia = Inertia.of(tensor) else panic("the tensor is a real body's")
  Body { inertia, rate, attitude: Attitude.from_angles(0.0, 0.0, 0.0) }
}

fn Body.run(edit self, moment: Vec3<F64>, steps: Int, seconds: F64) {
  for i in 0..steps { expect @advance(moment, steady, F64(i) * seconds, seconds) }
}

fn Body.energy(self) -> F64 { @rate.dot(@inertia.tensor.apply(@rate)) / 2.0 }

fn Body.momentum(self) -> Vec3<F64> { @attitude.rotation.rotate(@inertia.tensor.apply(@rate)) }

test "with the coils off, energy and momentum are kept, even over long steps" (
  x: i8,
  y: i8,
  z: i8,
) {
  var body = released(lopsided, vec3(F64(x), F64(y), F64(z)) / 100.0)
  energy = body.energy()
  momentum = body.momentum()
  body.run(coils_off, 50, 1.0)
  expect (body.energy() - energy).abs() <= energy * 1e-6
  expect (body.momentum() - momentum).length() <= momentum.length() * 1e-6
}

pub type Side = Int where 1 <= it <= 100

// A box that's `sides` long, and lies askew in the body's axes.
pub fn box(sides: [Side; 3], skew: [i8; 3]) -> Mat3<F64> {
  squares = sides.map(side => F64(side * side) * 1e-6)
  (a, b, c) = (squares[0], squares[1], squares[2])
  turn = Mat3.from_quat(Attitude.from_angles(F64(skew[0]), F64(skew[1]), F64(skew[2])).rotation)
  turn.times(diagonal(b + c, a + c, a + b)).times(turn.transpose())
}

test "with the coils off, no shape of body loses more than rounding" (
  sides: [Side; 3],
  skew: [i8; 3],
  spin: [i8; 3],
) {
  var body = released(box(sides, skew), scaled(spin, 0.01))
  energy = body.energy()
  momentum = body.momentum().length()
  body.run(coils_off, 20, 1.0)
  expect (body.energy() - energy).abs() <= energy * 1e-11
  expect (body.momentum().length() - momentum).abs() <= momentum * 1e-11
}

test "short steps don't drift either" {
  var body = released(diagonal(0.01, 0.01, 0.02), vec3(0.6, 0.0, 0.8))
  body.run(coils_off, 2000, each(0.002, 0.01, 0.03))
  expect (body.rate.length() - 1.0).abs() < 1e-12
}

test "a coil that does less than the drift isn't taken for drift" {
  start = released(lopsided, vec3(0.6, -0.5, 0.7))
  moment = vec3(1e-5, 2e-5, -1e-5)
  var body = copy start, finely = copy start
  body.run(moment, 3, 1.0)
  finely.run(moment, 3000, 0.001)

  gained = finely.energy() - start.energy()
  expect (body.energy() - finely.energy()).abs() < gained.abs() * 1e-4
  pushed = finely.momentum().length() - start.momentum().length()
  expect (body.momentum().length() - finely.momentum().length()).abs() < pushed.abs() * 1e-4
}

test "removing drift doesn't disturb a ball, or a spin that's nearly about a principal axis" {
  tensor = box(each([10, 10, 10], [10, 10, 100], [10, 20, 30]), [0, 0, 0])
  rate = vec3(each(0.0, 1e-5, 1e-3), 0.0, 1.0)
  moment = vec3(each(0.0, 1e-3, 0.2), 0.0, 0.0)
  var body = released(tensor, rate), finely = released(tensor, rate)
  body.run(moment, 1, 1.0)
  finely.run(moment, 500, 0.002)
  expect (body.rate - finely.rate).length() < 1e-8
}

test "a symmetric top's rate circles its axis as the textbook says" {
  var body = released(diagonal(2.0, 2.0, 1.0), vec3(0.1, 0.0, 0.4))
  body.run(coils_off, 100, 0.1)
  angle = (1.0 - 2.0) / 2.0 * 0.4 * 10.0
  expect (body.rate - vec3(0.1 * angle.cos(), 0.1 * angle.sin(), 0.4)).length() < 1e-8
}

test "a magnet swings toward the field like a compass needle" {
  var body = released(diagonal(0.01, 0.01, 0.01), vec3(0.0, 0.0, 0.0))
  moment = vec3(0.2, 0.0, 0.0)
  body.run(moment, 60, 1.0)

  // The energy that it has gained is what the magnet has given up.
  along_field = moment.dot(body.attitude.to_body(steady.at(60.0)))
  expect along_field > 5e-6
  expect (body.energy() - along_field).abs() < 1e-12
}

test "a boom's long step ends where many short ones do" {
  start = released(diagonal(0.5, each(0.5, 0.5019), 0.002), vec3(0.035, 0.035, 0.01))
  moment = vec3(each(0.0, 0.04), 0.0, 4.0)
  var body = copy start, finely = copy start
  expect body.advance(moment, steady, 0.0, 10.0)
  finely.run(moment, 1000, 0.01)
  expect (body.rate - finely.rate).length() < 1e-8
  expect (body.attitude.parts() - finely.attitude.parts()).length() < 1e-7
}
