// Repeats the experiment on paper, to see how far chance could have moved its result.
import random
import ./fit
import ./sample { Exposure, Noisy, Sample }

// This many give a standard error to within about 2% of itself.
const repeats = 1000

// The seed is fixed, so the same records always give the same report.
const seed = 1852

// This is Jeffreys' prior. Without it, a detector that happened to see nothing would be certain to
// see nothing again.
pub const extra_clicks = 0.5

pub data Redraw { sample: Sample, assumed: Noisy }

// Redraws every total, including the background's. The assumed imbalance is redrawn too, so results
// stay uncertain until the counts have shown how the detectors compare. Each preparation has its
// own random numbers, so its luck is independent of the others'.
pub fn redraws(sample: Sample) -> List<Redraw> {
  var rng = random.stream(seed, sample.prep - 1), draws = List<Redraw>()
  for _ in 0..repeats {
    var redrawn = sample
    for edit exposure in redrawn.light { redraw(edit exposure, edit rng) }
    redraw(edit redrawn.dark, edit rng)
    draws.push(Redraw { sample: redrawn, assumed: fit.assumption.moved_by(rng.normal()) })
  }

  draws
}

fn redraw(edit exposure: Exposure, edit rng: random.Rng) {
  if exposure.seconds == 0.0 { return }
  exposure.a = poisson(exposure.a + extra_clicks, edit rng)
  exposure.b = poisson(exposure.b + extra_clicks, edit rng)
}

fn poisson(mean: F64, edit rng: random.Rng) -> F64 {
  // From here up, the normal distribution is close enough, and zero is ten deviations away.
  if mean >= 100.0 { return max((mean + mean.sqrt() * rng.normal()).round(), 0.0) }

  // This is Knuth's method.
  limit = (-mean).exp()
  var clicks = 0.0, product = rng.float()
  while product > limit {
    clicks += 1.0
    product *= rng.float()
  }

  clicks
}

// The root mean square of how far the resampled values are from the estimate. Unlike their standard
// deviation, that includes the bias at the sphere's surface.
pub fn spread(resampled: [F64], estimate: F64) -> F64 {
  (resampled.sum(value => (value - estimate).powi(2)) / F64(resampled.size)).sqrt()
}
