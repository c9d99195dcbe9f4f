// Times are exact decimals, so that 0.3 s is three steps of 0.1 s, and not a little over or under.

pub type Seconds = Decimal(6)

pub fn to_float(time: Seconds) -> F64 { F64(time.units) / 1e6 }

pub fn figure(time: Seconds) -> Text { time.text().without_trailing_zeros() }

pub fn show(time: Seconds) -> Text { "{figure(time)} s" }

// Returns the fewest whole steps that cover `span`.
pub fn whole_steps(span: Seconds, step: Seconds) -> Int {
  require span >= 0, step > 0
  claim result >= 0
  claim (result - 1) * step.units < span.units <= result * step.units

  span.units.ceil_div(step.units)
}

expect whole_steps(0.3, 0.1) == 3
expect whole_steps(0.300001, 0.1) == 4
expect whole_steps(0, 0.1) == 0
