// Works out the detectors' imbalance and the Stokes parameters from one sample. The answer may lie
// outside the sphere. Nothing here takes the source's brightness to be steady.
import ./optics { Axis }
import ./pair { Pair }
import ./sample { Noisy, Sample }
import ./sphere { per_axis }

// The imbalance is the logarithm of B's efficiency over A's. Before any evidence, it's 0 give or
// take this much, which is a factor of 1.65.
const imbalance_doubt = 0.5

pub const assumption: Noisy = Noisy { value: 0.0, variance: imbalance_doubt * imbalance_doubt }

pub data Fit { imbalance: Noisy, stokes: [F64; 3] }

pub fn fit(sample: Sample, assumed: Noisy = assumption) -> Fit {
  Fit.of(sample, imbalance(sample, assumed))
}

// An axis that saw no light gets a number too, which means nothing.
pub fn Fit.of(sample: Sample, imbalance: Noisy) -> Fit {
  ratio = imbalance.value.exp()
  Fit { imbalance, stokes: per_axis(i => stokes_parameter(sample, Axis.all[i], ratio)) }
}

pub fn imbalance(sample: Sample, assumed: Noisy = assumption) -> Noisy {
  combine(assumed, Axis.all.filter_map(axis => pair_imbalance(Pair.of(sample, axis))))
}

// Each is weighed by its precision.
pub fn combine(assumed: Noisy, evidence: [Noisy]) -> Noisy {
  var weight = 1.0 / assumed.variance
  var sum = weight * assumed.value
  for each in evidence {
    weight += 1.0 / each.variance
    sum += each.value / each.variance
  }

  Noisy { value: sum / weight, variance: 1.0 / weight }
}

// Opposite settings swap the detectors' roles. So the state and the brightness cancel out of
// B·B′ / (A·A′), and what's left is the square of the ratio of efficiencies. That takes light in
// all four, so it doesn't work along the axis of a pure state.
pub fn pair_imbalance(pair: Pair) -> Noisy? {
  (one, other) = (pair.positive, pair.negative)
  nets = [one.a, one.b, other.a, other.b]
  if nets.any(net => net.value <= 0.0) { return none }
  Noisy {
    value: (one.b.value * other.b.value / (one.a.value * other.a.value)).ln() / 2.0,
    variance: nets.sum(net => net.variance / net.value.powi(2)) / 4.0,
  }
}

fn stokes_parameter(sample: Sample, axis: Axis, ratio: F64) -> F64 {
  pair = Pair.of(sample, axis)
  along = pair.positive.a.value + pair.negative.b.value / ratio
  against = pair.negative.a.value + pair.positive.b.value / ratio

  // In dim light the total can be near zero, or below it. Its noise is then a safer divisor.
  noise = sample.net(sample.along(axis)).light.error() / max(ratio, 1.0)
  (along - against) / max(along + against, noise)
}
