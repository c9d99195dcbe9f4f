// Reads a mission file, checks it, and converts it to SI units.
import json { Json }
import vectors { Vec3, vec3 }
import extra/space { Mat3 }
import ./attitude { Attitude }
import ./body { Body, BodyAxis }
import ./coils { Coils }
import ./control { Gains }
import ./inertia { Inertia }
import ./orbit { Dipole, Field, Orbit }
import ./release { Release }
import ./switching { Rule }
import ./timing { Seconds, whole_steps }

pub data Mission {
  body: Body,
  coils: Coils,
  field: Field,
  gains: Gains,
  rule: Rule,
  step: Step,
  steps: Int,
  total_spin_deg_s: F64,  // From the file's own figures, which a trip through radians would round.
  release_number: release.Number? = none,  // Which release this is, unless it's the file's own.
} where steps > 0

pub fn Mission.duration(self) -> Seconds { @step * @steps }

pub fn Mission.release(self, number: release.Number) -> Release {
  release.numbered(number, @total_spin_deg_s)
}

// Returns the mission that its file would give with these figures pasted in, under their number.
pub fn Mission.with_release(self, figures: Release) -> Mission {
  Mission {
    ..self,
    body: released_body(@body.inertia, figures.spin_deg_s, figures.roll_pitch_yaw_deg),
    field: Field {
      orbit: Orbit { ..@field.orbit, start: figures.start_deg.to_radians() },
      dipole: Dipole { ..@field.dipole, pole_longitude: figures.pole_longitude_deg.to_radians() },
    },
    total_spin_deg_s: figures.spin_deg_s.length(),
    release_number: figures.number,
  }
}

// Rounding can put a rate that equals the settle threshold just under it. So a rate has to be under
// by this share of the threshold, which is far more than rounding and far less than a gyro sees.
const settle_margin = 1e-9

// These limits are far beyond any satellite. They keep the arithmetic from overflowing.
type Signed = F64 where -1e12 <= it <= 1e12, "must be from -1e12 to 1e12"
type NonNegative = F64 where 0.0 <= it <= 1e12, "must be from 0 to 1e12"
type Positive = F64 where 1e-12 <= it <= 1e12, "must be from 1e-12 to 1e12"
type Resolution = F64 where it == 0.0 or 1e-12 <= it <= 1e12, "must be 0, or from 1e-12 to 1e12"
type Span = Seconds where 0 <= it <= 1_000_000_000_000, "must be from 0 to 1e12"
pub type Step = Seconds where 0 < it <= 1_000_000_000_000, "must be from 0.000001 to 1e12"
type HalfTurn = F64 where 0.0 <= it <= 180.0, "must be from 0 to 180"

data MissionFile is Json {
  satellite: SatelliteSection,
  orbit: OrbitSection,
  field: FieldSection,
  controller: ControllerSection,
  step_s: Step,
  duration_s: Step,
}

data SatelliteSection {
  inertia_kg_m2: Tensor,
  spin_deg_s: [Signed; 3],
  roll_pitch_yaw_deg: [Signed; 3] = [0.0, 0.0, 0.0],
  coil_saturation_a_m2: [NonNegative; 3],
  coil_resolution_a_m2: [Resolution; 3] = [0.0, 0.0, 0.0],
}

data Tensor {
  xx: Positive,
  yy: Positive,
  zz: Positive,
  xy: Signed = 0.0,
  xz: Signed = 0.0,
  yz: Signed = 0.0,
}

data OrbitSection { altitude_km: Positive, inclination_deg: HalfTurn, start_deg: Signed = 0.0 }

data FieldSection {
  equator_microtesla: Positive,
  tilt_deg: HalfTurn,
  pole_longitude_deg: Signed = 0.0,
}

data ControllerSection {
  damping_gain: NonNegative,
  pointing_gain: NonNegative,
  settle_below_deg_s: Positive,
  hold_s: Span,
  resume_above_deg_s: Positive,
}

// Why a mission is refused, when each of its entries is within its own limits.
pub type Problem = unreal_inertia | idle_coil(BodyAxis) | thresholds_reversed

Problem is Shown {
  fn text(self) -> LogLine {
    match self {
      :unreal_inertia => "no real body has this inertia: each principal moment must be above 0, and no more than the other two together"
      :idle_coil(axis) =>
        "the {axis.name} coil could never turn on: its coil_resolution_a_m2 is over its saturation"
      :thresholds_reversed => "resume_above_deg_s must be at least settle_below_deg_s"
    }
  }
}

pub fn parse(source: [u8]) -> Mission {
  claim if succeeds {
    json.decode_strict<MissionFile>(source) returns file and keeps_limits(result, file)
  }

  // No working coil is left off when it's asked for all that it has.
  claim if succeeds { coils.can_turn_on(result.coils) }

  file = json.decode_strict<MissionFile>(source)
  Mission {
    body: file.satellite.body(),
    coils: file.satellite.coils(),
    field: Field { orbit: file.orbit.to_si(), dipole: file.field.to_si() },
    gains: file.controller.gains(),
    rule: file.controller.rule(file.step_s),
    step: file.step_s,
    steps: whole_steps(file.duration_s, file.step_s),
    total_spin_deg_s: vector(file.satellite.spin_deg_s).length(),
  }
}

// Whether the limits that a run is proved to keep are the ones in the file.
spec fn keeps_limits(mission: Mission, file: MissionFile) -> Bool {
  saturation = file.satellite.coil_saturation_a_m2
  resolution = file.satellite.coil_resolution_a_m2
  hold = mission.rule.hold_steps * file.step_s.units
  settle_below = file.controller.settle_below_deg_s.to_radians()
  mission.coils.saturation == vec3(saturation[0], saturation[1], saturation[2])
    and mission.coils.resolution == vec3(resolution[0], resolution[1], resolution[2])
    and mission.step == file.step_s
    and hold - file.step_s.units < file.controller.hold_s.units <= hold
    and identical(mission.rule.settle_below, settle_below * 0.999_999_999)
    and identical(mission.rule.resume_above, file.controller.resume_above_deg_s.to_radians())
}

fn vector(figures: [Signed; 3]) -> Vec3<F64> { vec3(figures[0], figures[1], figures[2]) }

fn radians(degrees: Vec3<F64>) -> Vec3<F64> { degrees.map(angle => angle.to_radians()) }

fn SatelliteSection.body(self) -> Body {
  inertia = Inertia.of(@inertia_kg_m2.matrix()) else fail Problem.unreal_inertia
  released_body(inertia, vector(@spin_deg_s), vector(@roll_pitch_yaw_deg))
}

fn SatelliteSection.coils(self) -> Coils {
  for i, axis in BodyAxis.all {
    if 0.0 < @coil_saturation_a_m2[i] < @coil_resolution_a_m2[i] { fail Problem.idle_coil(axis) }
  }

  [x, y, z] = @coil_saturation_a_m2
  [gap_x, gap_y, gap_z] = @coil_resolution_a_m2
  Coils.off(vec3(x, y, z), vec3(gap_x, gap_y, gap_z))
}

fn released_body(inertia: Inertia, spin_deg_s: Vec3<F64>, roll_pitch_yaw_deg: Vec3<F64>) -> Body {
  angles = radians(roll_pitch_yaw_deg)
  attitude = Attitude.from_angles(angles.x, angles.y, angles.z)
  Body { inertia, rate: radians(spin_deg_s), attitude }
}

fn Tensor.matrix(self) -> Mat3<F64> {
  Mat3 { x: vec3(@xx, @xy, @xz), y: vec3(@xy, @yy, @yz), z: vec3(@xz, @yz, @zz) }
}

fn OrbitSection.to_si(self) -> Orbit {
  Orbit {
    altitude: @altitude_km * 1e3,
    inclination: @inclination_deg.to_radians(),
    start: @start_deg.to_radians(),
  }
}

fn FieldSection.to_si(self) -> Dipole {
  Dipole {
    strength: @equator_microtesla * 1e-6,
    tilt: @tilt_deg.to_radians(),
    pole_longitude: @pole_longitude_deg.to_radians(),
  }
}

// The file's damping gain is for each microtesla a second.
fn ControllerSection.gains(self) -> Gains {
  Gains { damping: @damping_gain * 1e6, pointing: @pointing_gain }
}

fn ControllerSection.rule(self, step: Step) -> Rule {
  // The hold is never cut short by being counted in steps.
  claim if succeeds { result.hold_steps * step.units >= @hold_s.units }

  if @resume_above_deg_s < @settle_below_deg_s { fail Problem.thresholds_reversed }
  Rule {
    settle_below: @settle_below_deg_s.to_radians() * (1.0 - settle_margin),
    hold_steps: whole_steps(@hold_s, step),
    resume_above: @resume_above_deg_s.to_radians(),
  }
}
