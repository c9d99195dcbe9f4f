// A plot's axis. Its ticks are integers times a power of ten, so no label is ever rounded.

const max_intervals = 9.0

// A range that's narrower than this, such as a dead coil's, is drawn as flat on an axis up to 1.
const min_span = 1e-12

// The tick `n` stands for n × 10^exponent.
pub type Axis {
  pub readonly low: F64,
  pub readonly high: F64,
  exponent: Int,
  pub readonly ticks: List<Int>,
}
  claim every i in 1..@ticks.size { @ticks[i] > @ticks[i - 1] }
  claim every i in 1..@ticks.size { @ticks[i] - @ticks[i - 1] == @ticks[1] - @ticks[0] }

pub spec fn Axis.covers(self, value: F64) -> Bool { @low <= value <= @high }

pub fn Axis.new(low: F64, high: F64) -> Axis {
  require -1e100 <= low <= 0.0, 0.0 <= high <= 1e100
  claim result.covers(low) and result.covers(high)

  top = if high - low < min_span { 1.0 } else { high }
  (multiple, exponent) = round_spacing((top - low) / max_intervals)
  spacing = F64(multiple) * power_of_ten(exponent)
  first = (low / spacing).ceil().to_int(-20, 0) else panic("zero is only a few ticks away")
  last = (top / spacing).floor().to_int(-20, 20) else panic("zero is only a few ticks away")
  ticks = List.filled_by(last - first + 1, i => (first + i) * multiple)
  Axis { low, high: top, exponent, ticks }
}

// Returns the smallest of 1, 2 or 5 times a power of ten that's at least `least`, as that multiple
// and the exponent.
fn round_spacing(least: F64) -> (Int, Int) {
  claim result.0 is 1 | 2 | 5

  exponent = least.log10().floor().to_int() else panic("a span is positive and finite")
  leading = least / power_of_ten(exponent)
  if leading <= 1.0 { return (1, exponent) }
  if leading <= 2.0 { return (2, exponent) }
  if leading <= 5.0 { return (5, exponent) }
  (1, exponent + 1)
}

fn power_of_ten(exponent: Int) -> F64 { 10.0.pow(F64(exponent)) }

// Returns how far along the axis a value lies, from 0 to 1.
pub fn Axis.fraction(self, value: F64) -> F64 { (value - @low) / (@high - @low) }

pub fn Axis.value(self, tick: Int) -> F64 { F64(tick) * power_of_ten(@exponent) }

pub fn Axis.label(self, tick: Int) -> Text {
  if tick == 0 { return "0" }
  if -5 <= @exponent <= 5 {
    @value(tick).to_fixed(max(-@exponent, 0))
  } else {
    "{tick}e{@exponent}"
  }
}
