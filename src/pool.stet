// Learns the detectors' imbalance from the pairs of many preparations.
//
// As in fit.stet, B·B′ / (A·A′) is the square of the ratio. But the logarithm of one pair's is a
// little biased in dim or nearly pure light, and in a mean of hundreds the noise would shrink while
// the bias stayed. So the products are added up first, and divided just once.
import ./pair { pairs_in }
import ./sample { Exposure, Net, Noisy, Sample }

// A pair has half of its weight if its products are this many standard errors above zero.
const faintness = 2.0

// How much one more click in A adds to the sum of A·A′, and one in B to that of B·B′.
pub data Slope { a: F64 = 0.0, b: F64 = 0.0 }

pub data Pool {
  a: Noisy,  // the weighted sum of A·A′
  b: Noisy,
  light: List<[Slope; 6]>,  // for each sample, in the order of Setting.all
  dark: Slope,
}

// The samples share one background. This is none unless both sums stand out, which they don't if
// all of the pairs lie along pure states.
pub fn Pool.of(samples: [Sample]) -> Pool? {
  zero = Noisy { value: 0.0, variance: 0.0 }
  var pool = Pool { a: zero, b: zero, light: [], dark: Slope {} }
  for sample in samples { pool.add(sample) }

  // Every pair has the same error in its background, so that doesn't average out.
  pool.add_noise((try samples.first()).dark, pool.dark)
  if pool.a.stands_out() and pool.b.stands_out() { pool } else { none }
}

pub fn Pool.imbalance(self) -> Noisy {
  Noisy {
    value: (@b.value / @a.value).ln() / 2.0,
    variance: (@a.variance / @a.value.powi(2) + @b.variance / @b.value.powi(2)) / 4.0,
  }
}

// How far the imbalance would move if the exposure with this slope had these extra clicks.
pub fn Pool.shift(self, slope: Slope, extra_a: F64, extra_b: F64) -> F64 {
  (slope.b * extra_b / @b.value - slope.a * extra_a / @a.value) / 2.0
}

fn Pool.add(edit self, sample: Sample) {
  var slopes = [Slope {}; 6]
  for pair in pairs_in(sample) {
    (one, other) = (pair.positive.raw, pair.negative.raw)
    shares = (pair.positive.dark_share, pair.negative.dark_share)
    @a.value += weighted_product((one.a, other.a), shares, pair.dark.a, (a, swapped_a) => {
      weight(sample.net(Exposure { ..one, a }), sample.net(Exposure { ..other, a: swapped_a }))
    })

    @b.value += weighted_product((one.b, other.b), shares, pair.dark.b, (b, swapped_b) => {
      weight(sample.net(Exposure { ..one, b }), sample.net(Exposure { ..other, b: swapped_b }))
    })

    (positive, negative) = pair.axis.settings()
    slopes[Int(positive)] = slope_at(pair.positive, opposite: pair.negative)
    slopes[Int(negative)] = slope_at(pair.negative, opposite: pair.positive)
  }

  for i, exposure in sample.light {
    share = sample.net(exposure).dark_share
    @add_noise(exposure, slopes[i])
    @dark.a -= share * slopes[i].a
    @dark.b -= share * slopes[i].b
  }

  @light.push(slopes)
}

fn Pool.add_noise(edit self, exposure: Exposure, slope: Slope) {
  @a.variance += slope.a.powi(2) * (exposure.a + 1.0)
  @b.variance += slope.b.powi(2) * (exposure.b + 1.0)
}

fn slope_at(net: Net, opposite: Net) -> Slope {
  scale = weight(net, opposite)
  Slope { a: scale * opposite.a.value, b: scale * opposite.b.value }
}

// One detector's net clicks at the two settings, multiplied together and by the pair's weight.
//
// A pair that chance made brighter gets more weight, which would bias the sum. So each click is
// given the weight that the pair would have had without it. For Poisson clicks that removes the
// bias exactly, whatever the weights are (Hudson's identity).
fn weighted_product(
  clicks: (F64, F64),
  dark_shares: (F64, F64),
  dark_clicks: F64,
  weight_if: fn(F64, F64) -> F64,
) -> F64 {
  (x, y) = clicks
  (x_dark, y_dark) = (dark_shares.0 * dark_clicks, dark_shares.1 * dark_clicks)
  (x_less, y_less) = (max(x - 1.0, 0.0), max(y - 1.0, 0.0))
  x * (y * weight_if(x_less, y_less) - y_dark * weight_if(x_less, y))
    - x_dark * (y * weight_if(x, y_less) - y_dark * weight_if(x, y))
}

// Signal over variance makes the most of each pair. Those that may be all noise get less than that,
// or many of them could drown a good one with their shared background.
fn weight(one: Net, other: Net) -> F64 {
  signal = max(one.a.value * other.a.value + one.b.value * other.b.value, 0.0)
  variance = product_variance(one.a, other.a) + product_variance(one.b, other.b)
  signal / variance * signal.powi(2) / (signal.powi(2) + faintness.powi(2) * variance)
}

fn product_variance(x: Noisy, y: Noisy) -> F64 {
  x.value.powi(2) * y.variance + y.value.powi(2) * x.variance + x.variance * y.variance
}
