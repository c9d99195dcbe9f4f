// The magnetic field along a circular orbit, from a tilted dipole that turns with Earth.
//
// The inertial axes have x toward the orbit's ascending node and z toward Earth's north pole.
// Lengths are in meters, angles in radians, fields in teslas and times in seconds.
import math { tau }
import vectors { Vec3, vec3 }

const earth_radius = 6_371_200.0      // The reference radius of the IGRF field model.
const earth_gravity = 3.986004418e14  // GM, in m^3/s^2.
const earth_spin = 7.2921159e-5

pub data Orbit {
  altitude: F64,
  inclination: F64,
  start: F64,  // How far past the ascending node the satellite is at release.
}

pub data Dipole {
  strength: F64,        // At the surface, on the magnetic equator.
  tilt: F64,            // Between the geomagnetic north pole and the true one.
  pole_longitude: F64,  // How far east of the ascending node that pole is at release.
}

fn Orbit.radius(self) -> F64 { earth_radius + @altitude }

fn Orbit.rate(self) -> F64 { (earth_gravity / @radius().powi(3)).sqrt() }

pub fn Orbit.period(self) -> F64 { tau / @rate() }

// Returns the unit vector from Earth's center to the satellite.
fn Orbit.up(self, time: F64) -> Vec3<F64> {
  angle = @start + @rate() * time
  vec3(angle.cos(), angle.sin() * @inclination.cos(), angle.sin() * @inclination.sin())
}

fn Dipole.north(self, time: F64) -> Vec3<F64> {
  longitude = @pole_longitude + earth_spin * time
  vec3(@tilt.sin() * longitude.cos(), @tilt.sin() * longitude.sin(), @tilt.cos())
}

pub data Field { orbit: Orbit, dipole: Dipole }

// Returns the field at the satellite, in inertial axes.
pub fn Field.at(self, time: F64) -> Vec3<F64> {
  up = @orbit.up(time)
  north = @dipole.north(time)
  (north - up * (3.0 * north.dot(up))) * @over_equator()
}

fn Field.over_equator(self) -> F64 { @dipole.strength * (earth_radius / @orbit.radius()).powi(3) }

// The field is strongest over the magnetic poles. It's nowhere less than half of that, so this is
// at most twice the strongest field of an orbit that misses them.
pub fn Field.max_strength(self) -> F64 { 2.0 * @over_equator() }

// The field turns fastest as the satellite crosses the magnetic equator.
pub fn Field.max_turn_rate(self) -> F64 { 3.0 * (@orbit.rate() + earth_spin) }
