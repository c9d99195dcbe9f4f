// The missions, runs and results that tests share.
import json
import vectors { Vec3, vec3 }
import ./mission { Mission }
import ./release
import ./simulation { Outcome, Sample }
import ./sweep { Trial }
import ./timing { Seconds }

const cubesat_bytes: [u8] = embed "../examples/cubesat.json"

// A mission file's entries, and the objects that each is inside.
pub table Entry        | inside: Str {
  xx                   | "satellite inertia_kg_m2"
  yy                   | "satellite inertia_kg_m2"
  zz                   | "satellite inertia_kg_m2"
  xy                   | "satellite inertia_kg_m2"
  xz                   | "satellite inertia_kg_m2"
  yz                   | "satellite inertia_kg_m2"
  spin_deg_s           | "satellite"
  roll_pitch_yaw_deg   | "satellite"
  coil_saturation_a_m2 | "satellite"
  coil_resolution_a_m2 | "satellite"
  altitude_km          | "orbit"
  inclination_deg      | "orbit"
  start_deg            | "orbit"
  equator_microtesla   | "field"
  tilt_deg             | "field"
  pole_longitude_deg   | "field"
  damping_gain         | "controller"
  pointing_gain        | "controller"
  settle_below_deg_s   | "controller"
  hold_s               | "controller"
  resume_above_deg_s   | "controller"
  step_s               | ""
  duration_s           | ""
}

// An entry and its new value, which is JSON so that a test can give exact digits or a wrong type.
pub type Change = (Entry, Text)

pub const long_steps: Change = (:step_s, "1")
pub const dead_coils: Change = (:coil_saturation_a_m2, "[0, 0, 0]")

// Returns the example mission's file, with these entries replaced or added.
pub fn cubesat(changes: [Change] = []) -> Text { changed(cubesat_bytes, changes) }

fn changed(source: [u8], changes: [Change]) -> Text {
  var file = json.parse(source).tree()
  for (entry, value) in changes {
    expect file.put_at(entry.inside.words().list() + [entry.name], json.parse(value).tree())
  }

  file.json()
}

// Returns a mission's file with a row of releases.csv pasted in.
pub fn pasted(source: Str, row: Str) -> Text {
  [_, x, y, z, start, roll, pitch, yaw, pole, _, _, _] = row.split(',').list() else {
    panic("a row has twelve cells")
  }

  changed(source, [
    (:spin_deg_s, "[{x}, {y}, {z}]"),
    (:start_deg, start),
    (:roll_pitch_yaw_deg, "[{roll}, {pitch}, {yaw}]"),
    (:pole_longitude_deg, pole),
  ])
}

// A run of a mission, with every one of its samples.
pub data Flight { plan: Mission, outcome: Outcome, samples: List<Sample> }

pub fn fly(source: Str) -> Flight {
  plan = mission.parse(source)
  var samples = List<Sample>()
  outcome = simulation.run(plan, sample => samples.push(sample))
  Flight { plan, outcome, samples }
}

// Returns a release's result, without running it.
pub fn trial(number: release.Number, settled: Seconds?) -> Trial {
  Trial {
    release: release.numbered(number, 1.0),
    settled,
    switches: if settled is none { 0 } else { 1 },
    final_rate: 0.01,
    ends_in_hold: false,
    rise: none,
  }
}

// Makes a vector from generated whole numbers.
pub fn scaled(v: [i8; 3], scale: F64) -> Vec3<F64> { vec3(F64(v[0]), F64(v[1]), F64(v[2])) * scale }
