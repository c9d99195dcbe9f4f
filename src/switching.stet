// Decides the controller's mode from the total rate, which it's shown once in each step.
import ./control { Mode }

pub data Rule {
  settle_below: F64,
  hold_steps: Int,    // How long the rate has to stay below `settle_below` before pointing starts.
  resume_above: F64,  // Pointing gives way to damping at once above this rate.
} where hold_steps >= 0 and settle_below <= resume_above

// While pointing, the rate was first out from under the threshold at `step`. `peak` is its highest.
pub data Rise { step: Int, peak: F64 }

pub type Switch {
  pub readonly rule: Rule,
  pub readonly mode: Mode = :damping,
  pub readonly times_entered: Size = 0,  // How often it has switched to pointing.
  pub readonly rise: Rise? = none,  // Only the present spell of pointing counts.
  readings: Size = 0,  // How many rates it has been shown.
  quiet_readings: Size = 0,  // How many of the latest rates in a row were below the threshold.
  pub readonly rates: ProofOnly<List<F64>> = proof_only([]),
}
  // There's at most one switch to pointing for each crossing of the threshold.
  claim @times_entered <= crossings(@rates, @rule.settle_below)

  // While a hold is under way, its crossing hasn't been used.
  claim if @mode is :damping and @quiet_readings > 0 {
    @times_entered < crossings(@rates, @rule.settle_below)
  }

  claim ends_below(@rates, @quiet_readings, @rule.settle_below)
  claim @quiet_readings == @rates.size
    or not @rates[@rates.size - @quiet_readings - 1] < @rule.settle_below

// Whether the last `count` rates are all below the threshold.
pub spec fn ends_below(rates: [F64], count: Int, threshold: F64) -> Bool {
  0 <= count <= rates.size and every i in rates.size - count..rates.size { rates[i] < threshold }
}

// How often the rate has come below the threshold. Starting below it counts as once.
pub spec fn crossings(rates: [F64], threshold: F64) -> Int {
  last = rates.last() else return 0
  earlier = rates[..rates.size - 1]
  was_below = earlier.last() is some(previous) and previous < threshold
  crossings(earlier, threshold) + if last < threshold and not was_below { 1 } else { 0 }
}

// Whether the rate stays below the threshold for a whole hold, from the step `start` on.
pub spec fn is_held(rates: [F64], start: Int, rule: Rule) -> Bool {
  0 <= start < rates.size - rule.hold_steps
    and every i in start..=start + rule.hold_steps { rates[i] < rule.settle_below }
}

// The steps at which the mode changes, given each step's rate. The first change is to pointing, and
// they alternate from there.
pub spec fn switch_steps(rates: [F64], rule: Rule) -> [Int] {
  claim every step in result { 0 <= step < rates.size }
  claim every i in 1..result.size { result[i - 1] < result[i] }
  claim every i, step in result {
    if i % 2 == 0 {
      is_held(rates, step - rule.hold_steps, rule)
    } else {
      rates[step] > rule.resume_above
    }
  }

  // The first switch ends the first full hold.
  claim every start in 0..rates.size {
    if is_held(rates, start, rule) { result.size > 0 and result[0] <= start + rule.hold_steps }
  }

  last = rates.last() else return []
  earlier = switch_steps(rates[..rates.size - 1], rule)
  is_due = if earlier.size % 2 == 0 {
    ends_below(rates, rule.hold_steps + 1, rule.settle_below)
  } else {
    last > rule.resume_above
  }

  if is_due { earlier + [rates.size - 1] } else { earlier }
}

pub fn Switch.new(rule: Rule) -> Switch {
  claim identical(result.rule, rule) and result.mode is :damping and result.rates.size == 0

  Switch { rule }
}

// Takes the next step's rate, and returns whether the mode changed.
pub fn Switch.observe(edit self, rate: F64) -> Bool {
  claim identical(@rule, old @rule) and identical(@rates, old @rates + [rate])
  claim result == (@mode != old @mode)
  claim @times_entered == old @times_entered + if result and @mode is :pointing { 1 } else { 0 }

  // It switches as soon as the hold is over, and no sooner. A hold of n steps spans n + 1 readings.
  claim if old @mode is :damping {
    result == ends_below(@rates, @rule.hold_steps + 1, @rule.settle_below)
  }

  claim if old @mode is :pointing { result == (rate > @rule.resume_above) }

  @rates = proof_only(@rates + [rate])
  @readings += 1
  @quiet_readings = if rate < @rule.settle_below { @quiet_readings + 1 } else { 0 }
  match @mode {
    :damping if @quiet_readings > @rule.hold_steps => {
      @mode = :pointing
      @times_entered += 1
    }
    :pointing if rate > @rule.resume_above => {
      @mode = :damping
      @rise = none
    }
    :pointing if @quiet_readings == 0 => {
      if edit @rise is some(rise) {
        if rate > rise.peak { rise.peak = rate }
      } else {
        @rise = Rise { step: @readings - 1, peak: rate }
      }

      return false
    }
    else => return false
  }

  true
}

// The step at which the hold that's under way began, if there is one.
pub fn Switch.hold_start(self) -> Int? {
  if @mode is :pointing or @quiet_readings == 0 { return none }
  @readings - @quiet_readings
}
