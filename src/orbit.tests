import math { pi }
import extra/space

const upright = Dipole { strength: 30e-6, tilt: 0.0, pole_longitude: 0.0 }

fn polar(altitude: F64) -> Orbit { Orbit { altitude, inclination: pi / 2.0, start: 0.0 } }

fn is_near(a: Vec3<F64>, b: Vec3<F64>) -> Bool { (a - b).length() < 1e-15 }

test "an orbit at 500 km takes about 94.5 minutes" {
  expect (polar(500e3).period() / 60.0 - 94.5).abs() < 0.1
}

test "the field points north over the equator, and down at twice that over the north pole" {
  field = Field { orbit: polar(0.0), dipole: upright }
  expect is_near(field.at(0.0), vec3(0.0, 0.0, 30e-6))
  expect is_near(field.at(field.orbit.period() / 4.0), vec3(0.0, 0.0, -60e-6))
}

test "the field falls with the cube of the distance" {
  field = Field { orbit: polar(earth_radius), dipole: upright }
  expect is_near(field.at(0.0), vec3(0.0, 0.0, 30e-6 / 8.0))
}

test "a tilted pole moves east with Earth" {
  dipole = Dipole { ..upright, tilt: pi / 2.0 }
  sidereal_day = 86_164.09
  expect (dipole.north(sidereal_day / 4.0) - vec3(0.0, 1.0, 0.0)).length() < 1e-6
}

test "the field stays within its stated strength and turn rate" (
  altitude_km: u16,
  inclination: u8,
  tilt: u8,
  time: u16,
) {
  field = Field {
    orbit: Orbit { altitude: F64(altitude_km) * 1e3, inclination: F64(inclination), start: 0.0 },
    dipole: Dipole { ..upright, tilt: F64(tilt) },
  }

  now = field.at(F64(time))
  expect now.length() <= field.max_strength() * (1.0 + 1e-12)
  expect space.angle_between(now, field.at(F64(time) + 1.0)) <= field.max_turn_rate()
}
