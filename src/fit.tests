import ./lab { Lab, everything, is_near }
import ./tally { Tally }

test "unequal detectors and backgrounds are corrected for" {
  stokes = each([0.3, -0.5, 0.7], [1.0, 0.0, 0.0], [0.0, 0.0, -1.0], [0.0, 0.0, 0.0])
  efficiency = each((0.5, 0.5), (0.6, 0.3), (0.1, 0.9))
  bench = Lab { stokes, efficiency, background: each((0.0, 0.0), (90_000.0, 20_000.0)) }
  found = fit(Sample.of(bench.tally(everything)))
  expect is_near(found.stokes, stokes, 0.0001)

  // The assumption of equal detectors still pulls a little, but far less than the noise would.
  miss = found.imbalance.value - (efficiency.1 / efficiency.0).ln()
  expect miss.abs() < 0.1 * found.imbalance.error() and found.imbalance.error() < 0.01
}

test "one pair of opposite settings balances the detectors for every axis" {
  bench = Lab { stokes: [0.3, -0.5, 0.7] }
  found = fit(Sample.of(bench.tally([:horizontal, :vertical, :antidiagonal, :right])))
  expect is_near(found.stokes, bench.stokes, 0.0001)
}

test "unequal counting times and a fading source don't matter" {
  bench = Lab { stokes: [0.3, -0.5, 0.7], background: (50_000.0, 9_000.0) }
  faded = Lab { ..bench, brightness: 200_000.0 }
  tally = Tally.of(
    [
      bench.exact(:horizontal, seconds: 30),
      faded.exact(:vertical, seconds: 7),
      faded.exact(:diagonal, seconds: 2),
      bench.exact(:left, seconds: 11),
      bench.exact(none, seconds: 5),
    ],
    prep: 1,
  )
  expect is_near(fit(Sample.of(tally)).stokes, bench.stokes, 0.0001)
}

test "with no opposite settings, the detectors are taken to be equal, but in doubt" {
  found = fit(Sample.of(Lab { stokes: [0.0, 0.0, 0.0] }.tally([:horizontal, :diagonal])))
  expect found.imbalance == Noisy { value: 0.0, variance: 0.25 }
  expect is_near(found.stokes, [0.3333, 0.3333, 0.0], 0.0001)
}
