// What a session's preparations share: the detectors' imbalance, and how far chance could have
// moved it and the background together. No other preparation's counts reach a state in any other
// way.
import ./fit { Fit }
import ./pool { Pool, Slope }
import ./resample { Redraw, extra_clicks }
import ./sample { Exposure, Noisy, Sample }

// ## Which method gives the ratio

// Only a pair can show the imbalance, so this goes by how many preparations have one.
pub type Method =
  // None has, so the detectors are assumed to be about equal.
  | assumed
  // One has, and fit.stet averages what its pairs show. That needs less light than a pool does, and
  // its bias is lost in the noise of three pairs at most.
  | fitted(Sample)
  // Several have. Over so many pairs that bias would show, so pool.stet adds them up first.
  | pooled(List<Sample>, Pool)
  // Several have, but together they show too little, so the assumption stands. This holds the first
  // of them.
  | inconclusive(Sample)

// Takes a sample for each preparation.
pub fn Method.of(samples: [Sample]) -> Method {
  paired = samples.filter(sample => sample.has_any_pair())
  first = paired.first() else return :assumed
  if paired.size == 1 { return :fitted(first) }
  pool = Pool.of(paired) else return :inconclusive(first)
  :pooled(paired, pool)
}

pub fn Method.imbalance(self) -> Noisy {
  match self {
    :assumed | :inconclusive(_) => fit.assumption
    :fitted(sample) => fit.imbalance(sample)
    :pooled(_, pool) => fit.combine(fit.assumption, [pool.imbalance()])
  }
}

// ## The calibration

// The background and the imbalance in one resampling.
data Correction { dark: Exposure, imbalance: Noisy }

pub type Calibration {
  imbalance: Noisy,

  // There's one for each resampling. With just one preparation, or no pair, there's nothing to
  // share, and each preparation's own redraws give its corrections.
  shared: List<Correction>?,
}

// Takes a sample for each preparation.
pub fn Calibration.of(samples: [Sample]) -> Calibration {
  method = Method.of(samples)
  Calibration {
    imbalance: method.imbalance(),
    shared: if samples.size > 1 { method.corrections() } else { none },
  }
}

// B's efficiency over A's. Every state, drift and warning in the session goes by this.
pub fn Calibration.ratio(self) -> F64 { @imbalance.value.exp() }

// Whether the counts have more weight than the assumption.
pub fn Calibration.knows_ratio(self) -> Bool { @imbalance.variance < fit.assumption.variance / 2.0 }

pub fn Calibration.fit(self, sample: Sample) -> Fit { Fit.of(sample, @imbalance) }

// The light is redrawn just as it was for the imbalance, so their errors go together as they
// should.
pub fn Calibration.refits(self, sample: Sample) -> List<Fit> {
  draws = resample.redraws(sample)
  List.filled_by(draws.size, turn => {
    correction = if @shared is some(shared) { shared[turn] } else { fitted_correction(draws[turn]) }
    Fit.of(Sample { ..draws[turn].sample, dark: correction.dark }, correction.imbalance)
  })
}

// ## Resampling the ratio

// The first preparation with a pair lends its redraws of the background and the assumption to all.
// So if it's the only one, its estimate is just what it would be in a session of its own.
fn Method.corrections(self) -> List<Correction>? {
  match self {
    :assumed => none
    :fitted(sample) => resample.redraws(sample).map(draw => fitted_correction(draw))
    :pooled(paired, pool) => pooled_corrections(paired, pool)
    :inconclusive(first) => resample.redraws(first)
      .map(draw => Correction { dark: draw.sample.dark, imbalance: draw.assumed })
  }
}

fn fitted_correction(draw: Redraw) -> Correction {
  Correction { dark: draw.sample.dark, imbalance: fit.imbalance(draw.sample, draw.assumed) }
}

// The pairs keep their weights in each resampling. If they were weighed again, what chance gave to
// a pair along a pure state would be redrawn as if it were light, and would narrow the error.
fn pooled_corrections(paired: [Sample], pool: Pool) -> List<Correction> {
  draws = resample.redraws(paired[0])
  evidence = pool.imbalance()
  var values =
    draws.map(draw => evidence.value + shift(pool, pool.dark, paired[0].dark, draw.sample.dark))
  for at, sample in paired {
    for turn, draw in resample.redraws(sample) {
      for i, slope in pool.light[at] {
        values[turn] += shift(pool, slope, sample.light[i], draw.sample.light[i])
      }
    }
  }

  List.filled_by(draws.size, turn => Correction {
    dark: draws[turn].sample.dark,
    imbalance: fit.combine(draws[turn].assumed, [Noisy { ..evidence, value: values[turn] }]),
  })
}

// A redraw's extra clicks are taken off again, or over many pairs they'd add up to a bias.
fn shift(pool: Pool, slope: Slope, seen: Exposure, redrawn: Exposure) -> F64 {
  pool.shift(slope, redrawn.a - seen.a - extra_clicks, redrawn.b - seen.b - extra_clicks)
}
