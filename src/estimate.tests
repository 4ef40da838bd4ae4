import random
import ./lab { Lab, everything, judged }

test "only the directions that were measured are known" {
  bench = Lab { stokes: [0.3, -0.5, 0.7], efficiency: (0.5, 0.5) }
  expect Estimate.of(bench.tally([none])).point.coordinates == [none, none, none]
  expect Estimate.of(bench.tally([:antidiagonal])).point.coordinates == [none, -5000, none]
  expect Estimate.of(bench.tally(everything)).point.coordinates == [3000, -5000, 7000]
}

test "a direction stays unknown if the source was off" {
  bench = Lab {
    stokes: [1.0, 0.0, 0.0],
    brightness: 0.0,
    background: each((0.0, 0.0), (90.0, 50.0)),
  }

  expect Estimate.of(bench.tally(everything)).point.coordinates == [none, none, none]
}

test "the standard error is the binomial one, when that's all the noise" {
  bench = Lab { stokes: [0.6, 0.0, 0.0], brightness: 10_000.0, efficiency: (0.5, 0.5) }
  error = Estimate.of(bench.tally([:horizontal, :vertical])).error_of(stokes => stokes[0])
  expect (error / 0.008 - 1.0).abs() < 0.05  // √((1 − 0.6²) / 10,000)
}

test "any number of clicks at one setting leaves the detectors' doubt in the error" {
  estimate = Estimate.of(Lab { stokes: [0.0, 0.0, 0.0] }.tally([:horizontal]))
  expect estimate.ratio_error is none
  expect 0.18 < estimate.error_of(stokes => stokes[0]) < 0.25
}

test "twenty clicks in one detector aren't certainty" {
  estimate = Estimate.of(Tally.of([judged(:horizontal, 0, 1, 20, 0)]))
  expect estimate.point.along(:s1) == 10_000
  expect 0.05 < estimate.error_of(stokes => stokes[0]) < 0.2
}

// An honest error covers the truth in 68% of experiments, and twice that error in 95%.
test "over many experiments, the errors cover the true state about as often as they should" {
  set_time_limit(120s)
  stokes = each([0.3, -0.5, 0.4], [0.6, 0.0, -0.8])
  bench = Lab { stokes, brightness: 2000.0, background: (60.0, 25.0) }
  var rng = random.new(7), misses = List<F64>()
  for _ in 0..60 {
    estimate =
      Estimate.of(Tally.of(everything[..].map(setting => bench.noisy(setting, 0, edit rng))))
    for i in 0..3 {
      misses.push((estimate.stokes[i] - stokes[i]).abs() / estimate.error_of(state => state[i]))
    }
  }

  expect 108 <= misses.count(miss => miss < 1.0) <= 140  // of 180
  expect misses.count(miss => miss < 2.0) >= 164
}
