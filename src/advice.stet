// Chooses the most useful thing to do next.
import ./calibration { Method }
import ./estimate { Estimate }
import ./fit
import ./optics { Axis, Setting }
import ./sample { Exposure, Sample }
import ./sphere { dot, per_axis }
import ./tally { Tally }
import ./warnings { Warning }

pub type Measurement = light(Setting) | dark

pub type Reason =
  | unmeasured  // Nothing has been counted for it.
  | faint       // Its axis has counts, but they don't stand out from the background.
  | precision   // It should reduce the state's errors the most.

pub type Advice =
  | measure(Measurement, Reason)
  | repair  // A detector is weak, so more counting won't help.

// `others` are the samples of the session's other preparations.
pub fn next(tally: Tally, estimate: Estimate, warned: [Warning], others: [Sample] = []) -> Advice {
  sample = Sample.of(tally)
  if warned.has(:weak_a) or warned.has(:weak_b) { return :repair }

  if Axis.all.first_where(axis => sample.along(axis).seconds == 0.0) is some(axis) {
    return :measure(:light(axis.settings().0), :unmeasured)
  }

  // The errors can't show what an unchecked background would do, so it isn't weighed with the rest.
  if sample.dark.seconds == 0.0 { return :measure(:dark, :unmeasured) }

  // The errors mean little while the counts contradict each other, and it takes opposite settings
  // to show why they do.
  if (warned.has(:outside_sphere) or warned.has(:pairs_disagree))
      and Setting.all.first_where(setting => sample.at(setting).seconds == 0.0) is some(untried) {
    return :measure(:light(untried), :unmeasured)
  }

  if Axis.all.first_where(axis => estimate.point.along(axis) is none) is some(axis) {
    return :measure(for_faint(axis, tally), :faint)
  }

  choices = Setting.all[..].map(setting => Measurement.light(setting)) + [:dark]
  best = choices.min_by(choice => total_variance(foresee(sample, estimate, choice), others))
    else panic("there are seven choices")
  :measure(best, :precision)
}

// The times are compared in whole milliseconds, since a sum of seconds could be rounded off a tie.
fn for_faint(axis: Axis, tally: Tally) -> Measurement {
  (positive, negative) = axis.settings()
  (positive_time, negative_time) =
    (tally.light[Int(positive)].duration, tally.light[Int(negative)].duration)

  // More light won't help while the background has been counted for less time.
  if tally.dark.duration < positive_time + negative_time { return :dark }

  // If a detector is dead, the light may show at just one of the two settings.
  :light(if negative_time < positive_time { negative } else { positive })
}

// The sample as it's expected to be after one more measurement, which takes a sixth of the time
// that has been spent on the light so far.
fn foresee(sample: Sample, estimate: Estimate, measurement: Measurement) -> Sample {
  var whole = Exposure {}
  for exposure in sample.light { whole = whole.plus(exposure) }

  seconds = whole.seconds / 6.0
  share = seconds / sample.dark.seconds
  background = Exposure { seconds, a: share * sample.dark.a, b: share * sample.dark.b }

  var after = sample
  match measurement {
    :dark => after.dark = sample.dark.plus(background)
    :light(setting) => {
      net = sample.net(whole)
      light = (max(net.a.value, 0.0) + max(net.b.value, 0.0) / estimate.ratio) / 6.0
      passing = (1.0 + setting.sign * estimate.state.stokes[Int(setting.axis)]) / 2.0
      after.light[Int(setting)] = sample.at(setting).plus(Exposure {
        seconds,
        a: background.a + light * passing,
        b: background.b + light * (1.0 - passing) * estimate.ratio,
      })
    }
  }

  after
}

// The sum of the three axes' variances, found by moving each input by its standard error in turn.
// Resampling would give about the same, but its own noise could decide between close choices.
fn total_variance(sample: Sample, others: [Sample]) -> F64 {
  // A ratio that other preparations have shown needn't be measured again in this one.
  known = Method.of(others.map(other => Sample { ..other, dark: sample.dark })).imbalance()
  center = fit.fit(sample, known).stokes
  var variance = squared_distance(fit.fit(sample, known.moved_by(1.0)).stokes, center)
  for i, exposure in sample.light {
    for moved in exposure.nudges() {
      var other = sample
      other.light[i] = moved
      variance += squared_distance(fit.fit(other, known).stokes, center)
    }
  }

  for dark in sample.dark.nudges() {
    variance += squared_distance(fit.fit(Sample { ..sample, dark }, known).stokes, center)
  }

  variance
}

fn squared_distance(u: [F64; 3], v: [F64; 3]) -> F64 {
  difference = per_axis(i => u[i] - v[i])
  dot(difference, difference)
}
