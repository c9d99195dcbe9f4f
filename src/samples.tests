// Mission files for tests.

const cubesat_bytes: [u8] = embed "../examples/cubesat.json"

// Returns the example mission's text, after each replacement.
pub fn cubesat(changes: [(Str, Str)] = []) -> Text {
  var text = cubesat_bytes.utf8_lossy()
  for (from, to) in changes {
    expect text.count(from) == 1
    text = text.replace(from, to)
  }

  text
}
