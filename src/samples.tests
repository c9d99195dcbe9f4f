// Mission files and results for tests.
import ./release
import ./sweep { Trial }
import ./timing { Seconds }

const cubesat_bytes: [u8] = embed "../examples/cubesat.json"

// Returns the example mission's text, after each replacement.
pub fn cubesat(changes: [(Str, Str)] = []) -> Text {
  var text = cubesat_bytes.utf8_lossy()
  for (from, to) in changes {
    expect text.count(from) == 1
    text = text.replace(from, to)
  }

  text
}

// Returns a release's result, without running it.
pub fn trial(number: release.Number, settled: Seconds?) -> Trial {
  Trial {
    number,
    figures: release.numbered(number, 1.0),
    settled,
    switches: if settled is none { 0 } else { 1 },
    final_rate: 0.01,
    ends_in_hold: false,
  }
}
