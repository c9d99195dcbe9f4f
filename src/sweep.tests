import ./model { Entries }
import ./samples { cubesat, dead_coils, trial }

fn settling_at(times: [Seconds?]) -> List<Trial> {
  List.filled_by(times.size, i => trial(i + 1, times[i]))
}

fn ending_at(rates: [F64]) -> List<Trial> {
  List.filled_by(rates.size, i => Trial { ..trial(i + 1, none), final_rate: rates[i] })
}

test "a percentage is of all the releases, rounded up to a whole one" {
  expect settled_by(settling_at([30, 10, 20]), 50) == 20
  expect settled_by(settling_at([40, 30, 10, 20]), 50) == 20
  expect settled_by(settling_at([none, 30, 10, none]), 50) == 30
  expect settled_by(settling_at([none, 10, none]), 50) is none
}

type Second = Int where 0 <= it <= 9
type Times = List<Second?> where 1 <= it.size <= 200

test "a percentage's time is the first by which enough had settled" (
  times: Times,
  percentage: Percentage,
) {
  expected = List.filled_by(10, now => now).first_where(now => {
    times.count(time => time is some(at) and at <= now) * 100 >= percentage * times.size
  })

  trials = settling_at(times.map(time => time.map(at => Seconds(at))))
  expect settled_by(trials, percentage) == expected.map(at => Seconds(at))
}

test "the worst is the last to settle, and the lowest of a tie" {
  expect worst(settling_at([10, 30, 20, 30])).release.number == 2
}

test "an unsettled release is worse than any that settled, however fast that one ended" {
  expect worst([
    Trial { ..trial(1, 50), final_rate: 9.0 },
    trial(2, none),
    trial(3, 90),
  ]).release.number == 2
}

test "of those that didn't settle, the worst ended fastest, and is the lowest of a tie" {
  expect worst(ending_at([1.0, 3.0, 2.0, 3.0])).release.number == 2
  expect worst(ending_at([0.0, 0.0])).release.number == 1
  expect worst(ending_at([1.0, 1.000_000_01])).release.number == 2
}

test "rounding doesn't pick the worst of releases that all keep their rate" {
  coasting = cubesat([(:xx, "0.035"), (:yy, "0.035"), dead_coils, (:duration_s, "20")])

  expect worst(run(mission.parse(coasting), 40)).release.number == 1
}

test "a release is the same run however many there are" {
  plan = mission.parse(Entries { ..model.askew, duration: 5.0 }.file())
  all = run(plan, 600)
  expect all.map(each => Int(each.release.number)) == List.filled_by(600, i => i + 1)
  for count in [1, 7, batch_size, batch_size + 1] { expect run(plan, count) == all[..count] }
}

// Compares each of a mission's first releases with the plain model's, and returns them.
fn expect_as_modeled(duration: F64) -> List<Trial> {
  entries = Entries { ..model.askew, duration }
  trials = run(mission.parse(entries.file()), 24)
  for found in trials {
    rows = entries.release(found.release.number).rows()
    switches = model.switch_steps(rows)
    final_rate = rows[rows.size - 1].rate.length()

    // The hold of 4.2 s takes nine steps.
    expect found.settled.map(time => timing.to_float(time))
      == switches.first().map(step => F64(step - 9) * entries.step)
    expect found.switches == switches.size
    expect (found.final_rate.to_degrees() - final_rate).abs() < 1e-4
    expect found.is_cut_off() == (switches.is_empty() and final_rate < entries.settle_below)
  }

  trials
}

test "each release goes as the plain model says" {
  trials = expect_as_modeled(40.0) + expect_as_modeled(60.0)
  expect trials.any(each => each.is_cut_off()) and trials.any(each => each.went_back())
  expect trials.any(each => each.settled is none and not each.is_cut_off())
}
