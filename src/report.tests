import vectors { vec3 }
import ./model { Entries }
import ./samples { Flight, fly }

fn report_lines(flight: Flight) -> List<Text> {
  write(flight.plan, flight.outcome).lines().map(line => Text(line))
}

// Returns each step's total rate, in degrees a second.
fn total_rates(flight: Flight) -> List<F64> {
  flight.samples.map(sample => sample.rate.length().to_degrees())
}

test "wherever a run is cut off, it adds the line that the plain model does, or none" {
  rows = model.askew.rows()
  for steps in 1..rows.size {
    entries = Entries { ..model.askew, duration: F64(steps) * model.askew.step }
    lines = report_lines(fly(entries.file()))
    final_state = lines.find_where(line => line.starts_with("At ")) else panic("no final state")
    expect lines[final_state + 1..].join("\n")
      == (model.askew.added_line(rows[..steps + 1]) else "")
  }
}

pub fn number_after(words: Str, line: Str) -> F64? {
  rest = try line.cut_text(words).1
  rest.cut(' ').0.to_float()
}

// With dead coils its rate wobbles across the threshold, so a long hold is broken.
const wobbling = Entries {
  ..model.askew,
  spin: model.askew.spin * 10.0,
  saturation: vec3(0.0, 0.0, 0.0),
  settle_below: 42.5,
  resume_above: 43.0,
}

pub type Tenths = Int where 1 <= it <= 1200

test "run to the hold's reported end, a mission switches just then if its rate stays under" (
  duration: Tenths,
  hold: Tenths,
) {
  entries = Entries {
    ..each(model.askew, wobbling),
    step: each(0.3, 0.5),
    hold: F64(hold) / 10.0,
    duration: F64(duration) / 10.0,
  }

  flight = fly(entries.file())
  (lines, rates) = (report_lines(flight), total_rates(flight))
  end = number_after("the hold would end at ", lines[lines.size - 1]) else return
  longer = fly(Entries { ..entries, duration: end }.file())
  (longer_lines, longer_rates) = (report_lines(longer), total_rates(longer))
  expect longer_rates.size > rates.size and longer_rates[..rates.size] == rates

  switches = lines.filter(line => line.starts_with("Switched"))
  new_switches =
    longer_lines.filter(line => line.starts_with("Switched") and not switches.has(line))
  if longer_rates[rates.size..].all(rate => rate < entries.settle_below) {
    expect new_switches == ["Switched to pointing at {end} s."]
  } else {
    expect new_switches.is_empty()
  }
}
