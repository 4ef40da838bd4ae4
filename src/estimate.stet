// The state that a preparation's counts point to, and its uncertainty.
import ./calibration { Calibration }
import ./optics { Axis, Setting }
import ./resample { spread }
import ./sample { Sample }
import ./scatter { Scatter }
import ./sphere { Point, least_error, nearest_state, per_axis }
import ./tally { Tally, Total }

// In the floats, an unknown axis has 0.
pub data Estimate {
  point: Point,          // the state, rounded as it's printed
  state: Resampled,      // the state and its resamplings, which are within the sphere
  fit: Scatter,          // the same before they were brought within it
  overshoot: F64,        // how many standard errors the fit was outside the sphere
  ratio: F64,            // the calibration's, which is B's efficiency over A's
  imbalance_error: F64,  // the error of the ratio's logarithm
  ratio_error: F64?,     // This is none until the counts say more than the assumption does.
}

// A state, and others that the same experiment might have given.
pub data Resampled { stokes: [F64; 3], others: List<[F64; 3]> }

pub fn Estimate.of(tally: Tally, calibration: Calibration) -> Estimate {
  // **Unknown.** A direction is unknown if neither of its settings has a count that was used.
  claim every axis: Axis {
    if (every setting: Setting {
      if setting.axis == axis { tally.light[Int(setting)].counts == 0 }
    }) {
      result.point.along(axis) is none
    }
  }

  // It isn't so cautious as to be useless. With no background, a hundred clicks are enough.
  claim every axis: Axis {
    if has_plenty(tally, axis) { result.point.along(axis) is not none }
  }

  sample = Sample.of(tally)
  is_known = per_axis(i => has_light(tally, Axis.all[i]))
  (best, refits) = (calibration.fit(sample), calibration.refits(sample))
  errors =
    per_axis(i => max(spread(refits.map(refit => refit.stokes[i]), best.stokes[i]), least_error))
  fitted = known_part(best.stokes, is_known)
  stokes = nearest_state(fitted, errors)

  // The refits scatter about the fit, and are moved to scatter about the state. If they were left
  // outside the sphere, they'd all come back to the same point on it, which would look certain.
  offsets = refits.map(refit => known_part(per_axis(i => refit.stokes[i] - fitted[i]), is_known))
  others = offsets.map(offset => nearest_state(per_axis(i => offset[i] + stokes[i]), errors))

  ratio = calibration.ratio()
  imbalance_error = spread(refits.map(refit => refit.imbalance.value), best.imbalance.value)
  Estimate {
    point: Point.of(stokes, is_known),
    state: Resampled { stokes, others },
    fit: Scatter { stokes: fitted, offsets },
    overshoot: sphere.length(per_axis(i => (fitted[i] - stokes[i]) / errors[i])),
    ratio,
    imbalance_error,
    ratio_error: if calibration.knows_ratio() { ratio * imbalance_error } else { none },
  }
}

// **Moving.** Counts that were left out make no difference to the state or its errors. Nor
// do other preparations' counts, except through the calibration. That's made from samples, which
// are the same too.
pub proof fn left_out_counts_are_ignored(one: Tally, other: Tally, calibration: Calibration) {
  require one.prep == other.prep, one.light == other.light, one.dark == other.dark

  claim identical(Estimate.of(one, calibration), Estimate.of(other, calibration))
  claim identical(Sample.of(one), Sample.of(other))
}

// Counts that can't be told from the background, as when the source is off, measure nothing.
fn has_light(tally: Tally, axis: Axis) -> Bool {
  claim if has_plenty(tally, axis) { result }

  (positive, negative) = axis.settings()
  if tally.light[Int(positive)].counts + tally.light[Int(negative)].counts == 0 { return false }
  sample = Sample.of(tally)
  light = sample.net(sample.along(axis)).light
  prove if has_plenty(tally, axis) {
    99.0 <= light.value <= 1e21 and 1.0 <= light.variance <= 1.1 * light.value
  }

  light.stands_out()
}

fn known_part(stokes: [F64; 3], is_known: [Bool; 3]) -> [F64; 3] {
  per_axis(i => if is_known[i] { stokes[i] } else { 0.0 })
}

// ## The errors

// An axis's own standard error, which goes by the state's resamplings alone.
pub fn Estimate.axis_error(self, axis: Axis) -> F64 {
  @spread_over(@state.others, stokes => stokes[Int(axis)])
}

// The standard error of a quantity that may join several axes, such as the fidelity.
//
// The state was moved to the sphere as if its axes' errors were independent. If they aren't, that
// can take every resampling the same wrong way, so this also covers the states that the counts
// really allow. So even for a quantity that's just one axis, it can be wider than `axis_error`.
pub fn Estimate.joint_error(self, quantity: fn([F64; 3]) -> F64) -> F64 {
  max(@spread_over(@state.others, quantity), @spread_over(@fit.plausible_states(), quantity))
}

fn Estimate.spread_over(self, states: [[F64; 3]], quantity: fn([F64; 3]) -> F64) -> F64 {
  spread(states.map(stokes => quantity(stokes)), quantity(@state.stokes))
}

// ## Terms for the claims

spec fn has_plenty(tally: Tally, axis: Axis) -> Bool {
  (positive, negative) = axis.settings()
  (one, other) = (tally.light[Int(positive)], tally.light[Int(negative)])
  tally.dark == Total {}
    and one.counts + other.counts > 0
    and min(min(one.a, one.b), min(other.a, other.b)) >= 0
    and one.a + one.b + other.a + other.b >= 100
}
