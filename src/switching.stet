// Decides the controller's mode from the total rate, which it's shown once in each step.
import ./control { Mode }

pub data Rule {
  settle_below: F64,
  hold_steps: Int,    // How long the rate has to stay below `settle_below` before pointing starts.
  resume_above: F64,  // Pointing gives way to damping at once above this rate.
} where hold_steps >= 0 and settle_below <= resume_above

// While pointing, the rate was first out from under the threshold at `step`. `peak` is its highest.
pub data Rise { step: Int, peak: F64 }

pub type Switch {
  pub readonly rule: Rule,
  pub readonly mode: Mode = :damping,
  pub readonly times_entered: Size = 0,  // How often it has switched to pointing.
  pub readonly rise: Rise? = none,  // Only the present spell of pointing counts.
  readings: Size = 0,  // How many rates it has been shown.
  quiet_readings: Size = 0,  // How many of the latest rates in a row were below the threshold.
  pub readonly rates: ProofOnly<List<F64>> = proof_only([]),
}
  // There's at most one switch to pointing for each crossing of the threshold.
  claim @times_entered <= crossings(@rates, @rule.settle_below)

  // While a hold is under way, its crossing hasn't been used.
  claim if @mode is :damping and @quiet_readings > 0 {
    @times_entered < crossings(@rates, @rule.settle_below)
  }

  claim @readings == @rates.size
  claim (@mode is :pointing) == ends_pointing(@rates, @rule)
  claim is_rise(@rise, @rates, @rule)
  claim ends_below(@rates, @quiet_readings, @rule.settle_below)
  claim @quiet_readings == @rates.size
    or not @rates[@rates.size - @quiet_readings - 1] < @rule.settle_below

// Whether the last `count` rates are all below the threshold.
pub spec fn ends_below(rates: [F64], count: Int, threshold: F64) -> Bool {
  0 <= count <= rates.size and every i in rates.size - count..rates.size { rates[i] < threshold }
}

// How often the rate has come below the threshold. Starting below it counts as once.
pub spec fn crossings(rates: [F64], threshold: F64) -> Int {
  last = rates.last() else return 0
  earlier = rates[..rates.size - 1]
  was_below = earlier.last() is some(previous) and previous < threshold
  crossings(earlier, threshold) + if last < threshold and not was_below { 1 } else { 0 }
}

// Whether the rate stays below the threshold for a whole hold, from the step `start` on.
pub spec fn is_held(rates: [F64], start: Int, rule: Rule) -> Bool {
  0 <= start < rates.size - rule.hold_steps
    and every i in start..=start + rule.hold_steps { rates[i] < rule.settle_below }
}

// The steps at which the mode changes, given each step's rate. The first change is to pointing, and
// they alternate from there.
pub spec fn switch_steps(rates: [F64], rule: Rule) -> [Int] {
  claim every step in result { 0 <= step < rates.size }
  claim every i in 1..result.size { result[i - 1] < result[i] }
  claim every i, step in result {
    if i % 2 == 0 {
      is_held(rates, step - rule.hold_steps, rule)
    } else {
      rates[step] > rule.resume_above
    }
  }

  // The first switch ends the first full hold.
  claim every start in 0..rates.size {
    if is_held(rates, start, rule) { result.size > 0 and result[0] <= start + rule.hold_steps }
  }

  last = rates.last() else return []
  earlier = switch_steps(rates[..rates.size - 1], rule)
  is_due = if earlier.size % 2 == 0 {
    ends_below(rates, rule.hold_steps + 1, rule.settle_below)
  } else {
    last > rule.resume_above
  }

  if is_due { earlier + [rates.size - 1] } else { earlier }
}

spec fn ends_pointing(rates: [F64], rule: Rule) -> Bool { switch_steps(rates, rule).size % 2 == 1 }

// Rates that end in damping mode and below the threshold have a hold under way, and no others do.
// It starts where their last unbroken stretch below the threshold does.
pub spec fn is_hold_start(start: Int?, rates: [F64], rule: Rule) -> Bool {
  if ends_pointing(rates, rule) or not ends_below(rates, 1, rule.settle_below) {
    return start is none
  }

  step = start else return false
  0 <= step < rates.size
    and ends_below(rates, rates.size - step, rule.settle_below)
    and (step == 0 or not rates[step - 1] < rule.settle_below)
}

// Rates that end in pointing mode have a rise unless all since the last switch are below the
// threshold. It has the first that isn't, and the highest.
pub spec fn is_rise(rise: Rise?, rates: [F64], rule: Rule) -> Bool {
  if not ends_pointing(rates, rule) { return rise is none }
  steps = switch_steps(rates, rule)
  since = steps[steps.size - 1]
  found = rise else return ends_below(rates, rates.size - since, rule.settle_below)
  since <= found.step < rates.size
    and not rates[found.step] < rule.settle_below
    and not found.peak < rule.settle_below
    and every i in since..found.step { rates[i] < rule.settle_below }
    and every i in since..rates.size { not rates[i] > found.peak }
    and any i in since..rates.size { identical(rates[i], found.peak) }
}

// A hold's end is still to come. If the rates go on below the threshold until then, the next
// switch is to pointing, at exactly that step.
pub proof fn hold_ends_in_switch(rates: [F64], start: Int, longer: [F64], rule: Rule) {
  require is_hold_start(start, rates, rule)
  require longer.size == start + rule.hold_steps + 1
  require every i in 0..min(rates.size, longer.size) { identical(longer[i], rates[i]) }
  require every i in rates.size..longer.size { longer[i] < rule.settle_below }
  claim longer.size > rates.size
  claim switch_steps(longer, rule) == switch_steps(rates, rule) + [start + rule.hold_steps]
  claim ends_pointing(longer, rule)
}

pub fn Switch.new(rule: Rule) -> Switch {
  claim identical(result.rule, rule) and result.mode is :damping and result.rates.size == 0

  Switch { rule }
}

// Takes the next step's rate, and returns whether the mode changed.
pub fn Switch.observe(edit self, rate: F64) -> Bool {
  claim identical(@rule, old @rule) and identical(@rates, old @rates + [rate])
  claim result == (@mode != old @mode)
  claim @times_entered == old @times_entered + if result and @mode is :pointing { 1 } else { 0 }

  // It switches as soon as the hold is over, and no sooner. A hold of n steps spans n + 1 readings.
  claim if old @mode is :damping {
    result == ends_below(@rates, @rule.hold_steps + 1, @rule.settle_below)
  }

  claim if old @mode is :pointing { result == (rate > @rule.resume_above) }

  @rates = proof_only(@rates + [rate])
  @readings += 1
  @quiet_readings = if rate < @rule.settle_below { @quiet_readings + 1 } else { 0 }
  match @mode {
    :damping if @quiet_readings > @rule.hold_steps => {
      @mode = :pointing
      @times_entered += 1
    }
    :pointing if rate > @rule.resume_above => {
      @mode = :damping
      @rise = none
    }
    :pointing if @quiet_readings == 0 => {
      if edit @rise is some(rise) {
        if rate > rise.peak { rise.peak = rate }
      } else {
        @rise = Rise { step: @readings - 1, peak: rate }
      }

      return false
    }
    else => return false
  }

  true
}

// The step at which the hold that's under way began, if there is one.
pub fn Switch.hold_start(self) -> Int? {
  claim is_hold_start(result, @rates, @rule)

  if @mode is :pointing or @quiet_readings == 0 { return none }
  @readings - @quiet_readings
}
