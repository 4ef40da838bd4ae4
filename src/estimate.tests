import random
import ./lab { Doublings, Lab, Light, Tenths, efficiency_of, everything, is_near, judged, state_of }
import ./printed { Printed, measure }
import ./records { Prep }
import ./report { lines, progress }
import ./steps { Step, after_dark, rows_of, steps_in }
import ./target

// The estimate in a session that has no other preparation.
pub fn estimate_alone(tally: Tally) -> Estimate {
  Estimate.of(tally, Calibration.of([Sample.of(tally)]))
}

test "only the directions that were measured are known" {
  bench = Lab { stokes: [0.3, -0.5, 0.7], efficiency: (0.5, 0.5) }
  expect estimate_alone(bench.tally([none])).point.coordinates == [none, none, none]
  expect estimate_alone(bench.tally([:antidiagonal])).point.coordinates == [none, -5000, none]
  expect estimate_alone(bench.tally(everything)).point.coordinates == [3000, -5000, 7000]
}

test "a direction stays unknown if the source was off" {
  bench = Lab {
    stokes: [1.0, 0.0, 0.0],
    brightness: 0.0,
    background: each((0.0, 0.0), (90.0, 50.0)),
  }

  expect estimate_alone(bench.tally(everything)).point.coordinates == [none, none, none]
}

test "an axis is known from ten clicks, and not from nine" {
  expect estimate_alone(Tally.of([judged(:right, 0, 1, 5, 4)], prep: 1)).point.along(:s3) is none
  expect estimate_alone(Tally.of([judged(:right, 0, 1, 5, 5)], prep: 1)).point.along(:s3) == 0
}

test "a background that was checked only briefly isn't taken for light" {
  // The check saw 100 clicks a second, give or take 10, so 110 a second may be all background.
  tally = Tally.of([judged(none, 0, 1, 50, 50), judged(:right, 1, 100, 6000, 5000)], prep: 1)
  expect estimate_alone(tally).point.along(:s3) is none
}

test "the noise along an unknown axis doesn't shrink a known one" {
  tally = Tally.of([judged(:horizontal, 0, 1, 100, 0), judged(:diagonal, 1, 1, 8, 0)], prep: 1)
  estimate = estimate_alone(tally)
  expect estimate.point.coordinates == [10_000, none, none]
    and estimate.state.stokes == [1.0, 0.0, 0.0]
}

test "a poorly measured axis gives way to a well measured one at the sphere" {
  bench = Lab { stokes: [0.8, 0.0, 0.0] }
  counts = [bench.exact(:horizontal), bench.exact(:vertical), judged(:diagonal, 0, 1, 20, 0)]
  expect is_near(estimate_alone(Tally.of(counts, prep: 1)).state.stokes, [0.8, 0.6, 0.0], 0.001)
}

test "the error includes the doubt in a background that was checked only briefly" {
  bench = Lab {
    stokes: [0.6, 0.0, 0.0],
    brightness: 20_000.0,
    efficiency: (0.5, 0.5),
    background: (5000.0, 5000.0),
  }

  counts = [bench.exact(:horizontal, 1000), bench.exact(:vertical, 1000), bench.exact(none)]

  // The background is known to 100 clicks a second, which is 1% of the light, and so of 0.6.
  error = estimate_alone(Tally.of(counts, prep: 1)).axis_error(:s1)
  expect (error / 0.006 - 1.0).abs() < 0.1
}

test "the standard error is the binomial one, when that's all the noise" {
  bench = Lab { stokes: [0.6, 0.0, 0.0], brightness: 10_000.0, efficiency: (0.5, 0.5) }
  error = estimate_alone(bench.tally([:horizontal, :vertical])).axis_error(:s1)
  expect (error / 0.008 - 1.0).abs() < 0.05  // √((1 − 0.6²) / 10,000)
}

test "any number of clicks at one setting leaves the detectors' doubt in the error" {
  estimate = estimate_alone(Lab { stokes: [0.0, 0.0, 0.0] }.tally([:horizontal]))
  expect estimate.ratio_error is none
  expect 0.18 < estimate.axis_error(:s1) < 0.25
}

test "twenty clicks in one detector aren't certainty" {
  estimate = estimate_alone(Tally.of([judged(:horizontal, 0, 1, 20, 0)], prep: 1))
  expect estimate.point.along(:s1) == 10_000
  expect 0.05 < estimate.axis_error(:s1) < 0.2
}

// An honest error covers the truth in 68% of experiments, and twice that error in 95%.
test "over many experiments, the errors cover the true state about as often as they should" {
  set_time_limit(120s)
  stokes = each([0.3, -0.5, 0.4], [0.6, 0.0, -0.8])
  bench = Lab { stokes, brightness: 2000.0, background: (60.0, 25.0) }
  var rng = random.new(7), misses = List<F64>()
  for _ in 0..60 {
    estimate = estimate_alone(
      Tally.of(everything[..].map(setting => bench.noisy(setting, 0, edit rng)), prep: 1)
    )
    for i in 0..3 {
      misses.push((estimate.state.stokes[i] - stokes[i]).abs() / estimate.axis_error(Axis.all[i]))
    }
  }

  expect 108 <= misses.count(miss => miss < 1.0) <= 140  // of 180
  expect misses.count(miss => miss < 2.0) >= 164
}

test "counts that chance put outside the sphere aren't certainty" {
  // The light is 2,000 clicks a second over a background of 1,000, so s1 is good to about 0.02.
  counts = [
    judged(none, 0, 1, 500, 500),
    judged(:horizontal, 1, 1, 2500, 450),
    judged(:vertical, 2, 1, 450, 2500),
  ]
  estimate = estimate_alone(Tally.of(counts, prep: 1))
  expect estimate.point.along(:s1) == 10_000
  expect 0.01 < estimate.axis_error(:s1) < 0.03
}

type Depth = Int where 0 <= it <= 25  // below the surface, in tenths of a standard error
type Luck = Int where 0 <= it <= 25   // how far outward chance moved the counts, likewise

fn estimate_toward(direction: [F64; 3], size: F64) -> Estimate {
  stokes = per_axis(i => size * direction[i])
  estimate_alone(Lab { stokes, brightness: 4000.0, background: (900.0, 700.0) }.tally(everything))
}

// Chance moves counts this far in one experiment of a hundred or so. It may then put the estimate a
// few errors from the truth, but never five.
test "near the surface, ordinary luck can't make a wrong state look certain" (
  toward: [i8; 3],
  depth: Depth,
  luck: Luck,
) {
  set_time_limit(120s)
  raw = per_axis(i => F64(toward[i]) + 0.5)
  direction = per_axis(i => raw[i] / sphere.length(raw))
  tenth =
    estimate_toward(direction, 0.8).joint_error(stokes => sphere.dot(stokes, direction)) / 10.0
  size = 1.0 - F64(depth) * tenth

  found = estimate_toward(direction, size + F64(luck) * tenth)
  truth = per_axis(i => size * direction[i])
  miss = sphere.dot(found.state.stokes, direction) - sphere.dot(truth, direction)
  expect miss.abs() < 5.0 * found.joint_error(stokes => sphere.dot(stokes, direction))
  for i, axis in Axis.all {
    expect (found.state.stokes[i] - truth[i]).abs() < 5.0 * found.axis_error(axis)
  }
}

// ## The fidelity's error

// The fidelity and its error, which have to be the same in the report and the list.
fn fidelity_in(steps: [Step], goal: Str, prep: Prep = 1) -> Printed {
  rows = rows_of(steps)
  parsed = target.parse(goal.words().list())
  line = lines(rows, prep, parsed)[7]
  expect progress(rows, parsed)[prep - 1].ends_with(line)
  measure([line], "fidelity")
}

// The light is pure and one degree from H, and B has half of A's efficiency.
const near_horizontal = "H 100092 104, D 49483 25409, R 50717 24791"

test "the fidelity's error covers the truth for pure light near an axis, with the detectors unknown" {
  for (goal, truth) in [("0.8 0.42 -0.42", 0.8962), ("0 0.71 -0.71", 0.4913)] {
    found = fidelity_in(after_dark(near_horizontal), goal)
    expect (found.value() - truth).abs() <= 3.0 * found.error() and found.error() < 0.05
  }

  expect fidelity_in(after_dark(near_horizontal), "H").error() < 0.001
  found = fidelity_in(after_dark("{near_horizontal}, A 50717 24791"), "0.8 0.42 -0.42")
  expect found.value() == 0.8962 and found.error() < 0.002
}

// Shot noise for a hundred clicks or more. Lab.noisy would take too long over so many photons.
fn about(mean: Int, edit rng: random.Rng) -> Int {
  mean + ((F64(mean).sqrt() * rng.normal()).round().to_int() else panic("it's finite"))
}

test "with random clicks, it's over three errors out in at most one such session of fifty" {
  set_time_limit(120s)
  (goal, truth) = each(("0.8 0.42 -0.42", 0.8962), ("0 0.71 -0.71", 0.4913))
  var rng = random.new(6), missed = 0
  for _ in 0..500 {
    steps = after_dark(near_horizontal)
      .map(step => Step { ..step, a: about(step.a, edit rng), b: about(step.b, edit rng) })
    found = fidelity_in(steps, goal)
    if (found.value() - truth).abs() > 3.0 * found.error() { missed += 1 }
  }

  expect missed <= 10
}

// The doubt about the detectors is then far wider than the room that the sphere leaves.
test "for nearly pure light near any axis, the fidelity's error covers the truth for any target" (
  setting: Setting,
  tilt: [Tenths; 3],
  dullness: Light,
  toward: [Tenths; 3],
  imbalance: Tenths,
  doublings: Doublings,
  has_dim_pair: Bool,
) {
  set_time_limit(120s)
  raw = sphere.per_axis(i => if i == Int(setting.axis) {
    setting.sign
  } else {
    F64(tilt[i]) / 200.0
  })

  size = [1.0, 0.9999, 0.999, 0.99][dullness]
  bench = Lab {
    stokes: sphere.per_axis(i => size * raw[i] / sphere.length(raw)),
    brightness: 10_000.0 * 3.0.powi(doublings),
    efficiency: efficiency_of(imbalance),
    background: (100.0, 100.0),
  }

  var steps = steps_in(1, bench, [none, :horizontal, :diagonal, :right])
  if has_dim_pair {
    dim = Lab { ..bench, stokes: [0.0, 0.0, 0.0], brightness: 1000.0 }
    steps.append(steps_in(2, dim, [:horizontal, :vertical]))
  }

  goal = state_of(toward)[..].map(part => part.to_fixed(4))
  truth =
    target.parse(goal.map(part => part[..]))?.fidelity(bench.stokes) else panic("it's possible")
  found = fidelity_in(steps, goal.join(" "))
  expect (found.value() - truth).abs() <= 3.0 * found.error()

  // Along that axis, the detectors can only scale the little light that went the other way.
  along = fidelity_in(steps, setting.letter)
  expect along.error() < 1.0 - along.value() + 0.005
}
