// In these tests, the thresholds are 1 and 2.
fn switch_with_hold(hold_steps: Int) -> Switch {
  Switch(Rule { settle_below: 1.0, hold_steps, resume_above: 2.0 })
}

// Draws the mode after each rate, as d or P.
fn modes(hold_steps: Int, rates: [F64]) -> Text {
  var switch = switch_with_hold(hold_steps), drawn = ""
  for rate in rates {
    _ = switch.observe(rate)
    drawn.add(if switch.mode is :pointing { "P" } else { "d" })
  }

  drawn
}

test "the switch comes a full hold after the first quiet reading" {
  expect modes(2, [3.0, 0.5, 0.5, 0.5, 0.5]) == "dddPP"
  expect modes(0, [3.0, 0.5]) == "dP"
}

test "a satellite that's released quiet still waits out the hold" {
  expect modes(2, [0.0, 0.0, 0.0]) == "ddP"
}

test "one reading at the threshold, or one that isn't a number, starts the hold again" {
  expect modes(2, [0.5, 0.5, each(1.0, 1.5, F64.infinity() * 0.0), 0.5, 0.5, 0.5]) == "dddddP"
}

test "wandering between the thresholds doesn't switch again" {
  expect modes(1, [0.5, 0.5, 1.5, 0.5, 2.0, 0.5]) == "dPPPPP"
}

test "a new tumble goes back to damping, and needs a whole new hold" {
  expect modes(2, [0.5, 0.5, 0.5, 2.5, 0.5, 0.5, 0.5]) == "ddPdddP"
}

fn after(hold_steps: Int, rates: [F64]) -> Switch {
  var switch = switch_with_hold(hold_steps)
  for rate in rates { _ = switch.observe(rate) }
  switch
}

test "a hold that's under way began with the latest unbroken stretch under the threshold" {
  expect after(2, [0.5, 0.5]).hold_start() == 0
  expect after(2, [3.0, 1.5, 0.5]).hold_start() == 2
  expect after(2, [0.5, 0.5, 1.0, 0.5, 0.5]).hold_start() == 3
  expect after(2, [0.5, 0.5, 0.5, 2.5, 0.5]).hold_start() == 4
}

test "no hold is under way at or over the threshold, or in pointing mode" {
  expect after(2, [0.5, each(1.0, 1.5, F64.infinity() * 0.0)]).hold_start() is none
  expect after(2, [0.5, 0.5, 0.5]).hold_start() is none
  expect after(2, [0.5, 0.5, 0.5, 1.5, 0.5]).hold_start() is none
  expect after(0, [3.0, 0.5]).hold_start() is none
}

test "a rise has the first rate that isn't under the threshold, and the peak, even once it's over" {
  expect after(1, [0.5, 0.5, 0.9, 1.0]).rise == Rise { step: 3, peak: 1.0 }
  expect after(1, [0.5, 0.5, 1.2, 0.5, 2.0, 1.5, 0.5]).rise == Rise { step: 2, peak: 2.0 }
}

test "rates from before the last switch are no part of a rise" {
  expect after(1, [3.0, 1.5, 0.5, 0.5, 0.9]).rise is none
  expect after(1, [0.5, 0.5, 1.9, 2.5, 1.5]).rise is none
  expect after(1, [0.5, 0.5, 1.9, 2.5, 0.5, 0.5, 0.9]).rise is none
  expect after(1, [0.5, 0.5, 1.9, 2.5, 0.5, 0.5, 1.1]).rise == Rise { step: 6, peak: 1.1 }
}
