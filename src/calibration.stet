// What a session's preparations share: the detectors' imbalance, and how far chance could have
// moved it and the background together. No other preparation's counts reach a state in any other
// way.
import ./fit { Fit }
import ./pool { Pool, Slope }
import ./resample { Redraw, extra_clicks }
import ./sample { Exposure, Noisy, Sample }

pub type Calibration {
  imbalance: Noisy,
  redrawn: List<Correction>,  // one for each resampling
}

data Correction { dark: Exposure, imbalance: Noisy }

// Takes a sample for each preparation. This is none if there's nothing to share, because there's
// just one preparation, or no pair.
pub fn Calibration.of(samples: [Sample]) -> Calibration? {
  if samples.size == 1 { return none }
  paired = with_pairs(samples)

  // The first of them lends its redraws of the background and the assumption to all.
  first = try paired.first()
  draws = resample.redraws(first)
  if paired.size > 1 { return pooled(paired, draws) }

  // So its own estimate stays just as it was before the session had other preparations.
  Calibration {
    imbalance: fit.imbalance(first),
    redrawn: draws.map(draw => Correction {
      dark: draw.sample.dark,
      imbalance: fit.imbalance(draw.sample, draw.assumed),
    }),
  }
}

// What these preparations show of the imbalance, with no resampling.
pub fn imbalance_from(samples: [Sample]) -> Noisy {
  paired = with_pairs(samples)
  if paired is [only] { return fit.imbalance(only) }
  pool = Pool.of(paired) else return fit.assumption
  fit.combine(fit.assumption, [pool.imbalance()])
}

fn with_pairs(samples: [Sample]) -> List<Sample> { samples.filter(sample => sample.has_any_pair()) }

// The pairs keep their weights in each resampling. If they were weighed again, what chance gave to
// a pair along a pure state would be redrawn as if it were light, and would narrow the error.
fn pooled(paired: [Sample], draws: [Redraw]) -> Calibration {
  pool = Pool.of(paired) else return Calibration {
    imbalance: fit.assumption,
    redrawn: draws.map(draw => Correction { dark: draw.sample.dark, imbalance: draw.assumed }),
  }

  evidence = pool.imbalance()
  var values =
    draws.map(draw => evidence.value + shift(pool, pool.dark, paired[0].dark, draw.sample.dark))
  for at, sample in paired {
    for turn, draw in resample.redraws(sample) {
      for i, slope in pool.light[at] {
        values[turn] += shift(pool, slope, sample.light[i], draw.sample.light[i])
      }
    }
  }

  Calibration {
    imbalance: fit.combine(fit.assumption, [evidence]),
    redrawn: List.filled_by(draws.size, turn => Correction {
      dark: draws[turn].sample.dark,
      imbalance: fit.combine(draws[turn].assumed, [Noisy { ..evidence, value: values[turn] }]),
    }),
  }
}

// A redraw's extra clicks are taken off again, or over many pairs they'd add up to a bias.
fn shift(pool: Pool, slope: Slope, seen: Exposure, redrawn: Exposure) -> F64 {
  pool.shift(slope, redrawn.a - seen.a - extra_clicks, redrawn.b - seen.b - extra_clicks)
}

pub fn Calibration.fit(self, sample: Sample) -> Fit { Fit.of(sample, @imbalance) }

// The light is redrawn just as it was for the imbalance, so their errors go together as they
// should.
pub fn Calibration.refits(self, sample: Sample) -> List<Fit> {
  draws = resample.redraws(sample)
  List.filled_by(draws.size, turn => {
    Fit.of(Sample { ..draws[turn].sample, dark: @redrawn[turn].dark }, @redrawn[turn].imbalance)
  })
}
