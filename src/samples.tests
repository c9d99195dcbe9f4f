// Mission files and results for tests.
import ./release
import ./sweep { Trial }
import ./timing { Seconds }

const cubesat_bytes: [u8] = embed "../examples/cubesat.json"

// Returns the example mission's text, after each replacement.
pub fn cubesat(changes: [(Str, Str)] = []) -> Text {
  var text = cubesat_bytes.utf8_lossy()
  for (from, to) in changes {
    expect text.count(from) == 1
    text = text.replace(from, to)
  }

  text
}

// Returns the example, or a variation of it, with a row of releases.csv pasted in.
pub fn pasted(source: Str, row: Str) -> Text {
  [_, x, y, z, start, roll, pitch, yaw, pole, _, _, _] = row.split(',').list() else {
    panic("a row has twelve cells")
  }

  (before, some(from_spin)) = source.cut_text(`"spin_deg_s"`) else panic("it has a spin")
  (_, some(after)) = from_spin.cut(']') else panic("the spin is a list")
  "{before}\"spin_deg_s\": [{x}, {y}, {z}], \"roll_pitch_yaw_deg\": [{roll}, {pitch}, {yaw}]{after}"
    .replace(`"altitude_km"`, "\"start_deg\": {start}, \"altitude_km\"")
    .replace(`"tilt_deg"`, "\"pole_longitude_deg\": {pole}, \"tilt_deg\"")
}

// Returns a release's result, without running it.
pub fn trial(number: release.Number, settled: Seconds?) -> Trial {
  Trial {
    number,
    figures: release.numbered(number, 1.0),
    settled,
    switches: if settled is none { 0 } else { 1 },
    final_rate: 0.01,
    ends_in_hold: false,
    rise: none,
  }
}
