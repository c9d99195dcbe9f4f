// Draws the mode after each rate, as d or P. The thresholds are 1 and 2.
fn modes(hold_steps: Int, rates: [F64]) -> Text {
  var switch = Switch(Rule { settle_below: 1.0, hold_steps, resume_above: 2.0 }), drawn = ""
  for rate in rates {
    _ = switch.observe(rate)
    drawn.add(if switch.mode is :pointing { "P" } else { "d" })
  }

  drawn
}

test "the switch comes a full hold after the first quiet reading" {
  expect modes(2, [3.0, 0.5, 0.5, 0.5, 0.5]) == "dddPP"
  expect modes(0, [3.0, 0.5]) == "dP"
}

test "a satellite that's released quiet still waits out the hold" {
  expect modes(2, [0.0, 0.0, 0.0]) == "ddP"
}

test "one reading at the threshold, or one that isn't a number, starts the hold again" {
  expect modes(2, [0.5, 0.5, each(1.0, 1.5, F64.infinity() * 0.0), 0.5, 0.5, 0.5]) == "dddddP"
}

test "wandering between the thresholds doesn't switch again" {
  expect modes(1, [0.5, 0.5, 1.5, 0.5, 2.0, 0.5]) == "dPPPPP"
}

test "a new tumble goes back to damping, and needs a whole new hold" {
  expect modes(2, [0.5, 0.5, 0.5, 2.5, 0.5, 0.5, 0.5]) == "ddPdddP"
}
