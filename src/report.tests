import vectors { vec3 }
import ./model { Entries }

// Returns the report's lines, and each step's total rate in degrees a second.
fn fly(entries: Entries) -> (List<Text>, List<F64>) {
  plan = mission.parse(entries.file())
  var rates = List<F64>()
  outcome = simulation.run(plan, sample => rates.push(sample.rate.length().to_degrees()))
  (write(plan, outcome).lines().map(line => Text(line)), rates)
}

test "wherever a run is cut off, it adds the line that the plain model does, or none" {
  rows = model.askew.rows()
  for steps in 1..rows.size {
    (lines, _) = fly(Entries { ..model.askew, duration: F64(steps) * model.askew.step })
    final_state = lines.find_where(line => line.starts_with("At ")) else panic("no final state")
    expect lines[final_state + 1..].join("\n")
      == (model.askew.added_line(rows[..steps + 1]) else "")
  }
}

fn number_after(words: Str, line: Str) -> F64? {
  rest = try line.cut_text(words).1
  rest.cut(' ').0.to_float()
}

// With dead coils its rate wobbles across the threshold, so a long hold is broken.
const wobbling = Entries {
  ..model.askew,
  spin: model.askew.spin * 10.0,
  saturation: vec3(0.0, 0.0, 0.0),
  settle_below: 42.5,
  resume_above: 43.0,
}

type Tenths = Int where 1 <= it <= 1200

test "run to the hold's reported end, a mission switches just then if its rate stays under" (
  duration: Tenths,
  hold: Tenths,
) {
  entries = Entries {
    ..each(model.askew, wobbling),
    step: each(0.3, 0.5),
    hold: F64(hold) / 10.0,
    duration: F64(duration) / 10.0,
  }

  (lines, rates) = fly(entries)
  end = number_after("the hold would end at ", lines[lines.size - 1]) else return
  (longer_lines, longer_rates) = fly(Entries { ..entries, duration: end })
  expect longer_rates.size > rates.size and longer_rates[..rates.size] == rates

  switches = lines.filter(line => line.starts_with("Switched"))
  new_switches =
    longer_lines.filter(line => line.starts_with("Switched") and not switches.has(line))
  if longer_rates[rates.size..].all(rate => rate < entries.settle_below) {
    expect new_switches == ["Switched to pointing at {end} s."]
  } else {
    expect new_switches.is_empty()
  }
}
