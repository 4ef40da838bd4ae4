import random
import ./estimate { Estimate }
import ./lab { Glare, Lab, Tenths, everything, in_prep, state_of }
import ./optics { Axis, Setting }
import ./printed { measure, warnings_in }
import ./records { Prep }
import ./resample { spread }
import ./steps { Step, report_on, steps_in }
import ./tally { Tally }
import ./timeline { Judged }

const bench = Lab {
  stokes: [0.3, -0.4, 0.5],
  brightness: 5000.0,
  efficiency: (1.0, 0.5),
  background: (100.0, 100.0),
}

// The session's preparations are those from 1 to `last`.
fn estimate_of(counts: [Judged], prep: Prep, last: Prep) -> Estimate {
  samples = List.filled_by(last, i => Sample.of(Tally.of(counts, i + 1)))
  Estimate.of(Tally.of(counts, prep), Calibration.of(samples))
}

fn exact_counts(lab: Lab, prep: Prep, settings: [Setting?]) -> List<Judged> {
  settings.map(setting => in_prep(prep, lab.exact(setting)))
}

test "a preparation with no pair changes nothing for the others, to the last digit" {
  settings = everything[..each(1, 2, 6)]
  var counts = exact_counts(bench, 1, settings) + [bench.exact(none)]
  counts.append(exact_counts(bench, 2, everything[each(2, 5)..6]))
  stranger = exact_counts(Lab { stokes: [-1.0, 0.0, 0.0] }, 3, [:vertical, :antidiagonal, :right])
  for prep in 1..=2 {
    expect estimate_of(counts + stranger, prep, last: 3) == estimate_of(counts, prep, last: 2)
  }
}

test "the only preparation with pairs has the estimate that it would have alone" {
  counts = exact_counts(bench, 1, everything) + exact_counts(bench, 2, [:horizontal, :left])
  expect estimate_of(counts, 1, last: 2) == estimate_of(counts, 1, last: 1)
}

test "every preparation's pairs sharpen the one ratio that all of them use" {
  var counts: List<Judged> = [bench.exact(none, seconds: 100)]
  for prep in 1..=4 {
    lab = Lab { ..bench, stokes: [if prep % 2 == 0 { 0.3 } else { -0.3 }, 0.0, 0.0] }
    counts.append(exact_counts(lab, prep, [:horizontal, :vertical]))
  }

  found = estimate_of(counts, 5, last: 5)
  expect (found.ratio - 0.5).abs() < 0.001
  expect (estimate_of(counts, 1, last: 1).imbalance_error / found.imbalance_error - 2.0).abs()
    < 0.15
  for prep in 1..=4 {
    other = estimate_of(counts, prep, last: 5)
    expect other.ratio == found.ratio and other.ratio_error == found.ratio_error
  }
}

test "many pairs along a pure state leave the detectors in doubt, even with no stray click" {
  // V is counted for twice as long, so a bright cell of A has as many clicks as one of B.
  pure = Lab { ..bench, stokes: [1.0, 0.0, 0.0], background: (0.0, 0.0) }
  var counts: List<Judged> = [pure.exact(none, seconds: 10)]
  for prep in 1..=99 {
    counts.extend([in_prep(prep, pure.exact(:horizontal)), in_prep(prep, pure.exact(:vertical, 2))])
  }

  found = estimate_of(counts, 1, last: 99)
  expect found.ratio_error is none and found.imbalance_error > 0.45
}

// After a background check, `lab` is prepared this many times, and counted at H and V. Then `bench`
// is prepared, and counted at H, D and R. Returns by how many errors each of its axes misses the
// truth, and then the ratio, if that's shown.
fn misses_after(lab: Lab, times: Int, dark_seconds: Int, edit rng: random.Rng) -> List<F64> {
  var counts: List<Judged> = [lab.noisy(none, 0, edit rng, dark_seconds)]
  for prep in 1..=times {
    for setting in [Setting.horizontal, :vertical] {
      counts.push(in_prep(prep, lab.noisy(setting, 0, edit rng)))
    }
  }

  last = Lab { ..bench, background: lab.background }
  for setting in [Setting.horizontal, :diagonal, :right] {
    counts.push(in_prep(times + 1, last.noisy(setting, 0, edit rng)))
  }

  found = estimate_of(counts, times + 1, last: times + 1)
  var misses =
    List.filled_by(3, i => (found.state.stokes[i] - last.stokes[i]) / found.axis_error(Axis.all[i]))
  if found.ratio_error is some(error) { misses.push((found.ratio - 0.5) / error) }
  misses
}

test "after thirty preparations of a pure state, the errors of the next still cover the truth" {
  set_time_limit(120s)
  var rng = random.new(7), covered = 0
  for _ in 0..100 {
    misses = misses_after(Lab { ..bench, stokes: [1.0, 0.0, 0.0] }, 30, 10, edit rng)
    if misses.all(miss => miss.abs() <= 3.0) { covered += 1 }
  }

  expect covered >= 95
}

test "a shared ratio's errors are honest, from one good pair or from many weak ones" {
  set_time_limit(120s)
  (lab, times, dark_seconds) = each(
    (bench, 1, 10),
    (Lab { ..bench, stokes: [0.98, 0.0, 0.0] }, 30, 100),
    (Lab { ..bench, brightness: 20.0, background: (0.0, 0.0) }, 30, 10),
    (Lab { ..bench, background: (5000.0, 5000.0) }, 1, 1),
    (Lab { ..bench, background: (5000.0, 5000.0) }, 30, 1),
  )
  var rng = random.new(11), sessions = List<List<F64>>()
  for _ in 0..40 {
    sessions.push(misses_after(lab, times, dark_seconds, edit rng))
  }

  for i in 0..4 {
    expect 0.6 < spread(sessions.map(misses => misses[i]), 0.0) < 1.35
  }
}

test "a change between preparations is neither drift nor unequal detectors, from any state to any" (
  before: [Tenths; 3],
  after: [Tenths; 3],
  glare: Glare,
) {
  set_time_limit(120s)
  background = (100_000.0 * F64(glare), 50_000.0 * F64(glare))
  benches = [before, after].map(tenths => Lab { stokes: state_of(tenths), background })

  // The bench goes back and forth, so each count is next to one of the other state.
  var steps = List<Step>()
  for setting in everything[..] + everything[..] {
    for i, lab in benches { steps.append(steps_in(i + 1, lab, [setting])) }
  }

  for i, lab in benches {
    report = report_on(steps, prep: i + 1)
    expect warnings_in(report) == [] and report[3].starts_with("detectors 0.5000 ")
    for axis in Axis.all {
      expect report.has("drift {axis.name} none")
      expect (measure(report[4..7], axis.name).value() - lab.stokes[Int(axis)]).abs() < 0.0002
    }
  }
}
