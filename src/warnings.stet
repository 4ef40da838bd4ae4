// Notices counts that no steady state and working bench could have given, and checks that haven't
// been made. The estimate would still be a tidy point in the sphere, so a student couldn't tell
// from that.
import ./drift
import ./estimate { Estimate }
import ./fit
import ./optics { Axis }
import ./sample { Noisy, Sample }
import ./tally { Tally }

const significance = 5.0  // standard errors

// A detector is taken to be faulty if it has less than this much of the other's efficiency.
const least_ratio = 0.05

pub table Warning    | word: Str {
  outside_sphere     | "outside-sphere"  // The counts point well outside the sphere.
  pairs_disagree     | "pairs-disagree"  // Pairs of opposite settings differ on the detectors' ratio.
  weak_a             | "weak-detector A"
  weak_b             | "weak-detector B"
  no_background      | "no-background"  // A state is shown, with no background check behind it.
  one_pair           | "one-pair"  // The ratio that's shown has no second pair to check it.
  background_changed | "background-changed"  // The background checks don't agree.
}

pub fn find(tally: Tally, estimate: Estimate, has_background_changed: Bool) -> List<Warning> {
  claim result.has(:no_background)
    == (tally.dark.counts == 0 and any axis: Axis { estimate.point.along(axis) is not none })

  sample = Sample.of(tally)
  known = Axis.all.filter(axis => estimate.point.along(axis) is not none)
  misfits = Axis.all.filter_map(axis => misfit(sample, axis, estimate.ratio))
  Warning.all.filter(warning => {
    is_plain = match warning {
      :outside_sphere => estimate.overshoot > significance
      :pairs_disagree => do_pairs_disagree(sample)
      :weak_a => Axis.all.any(axis => holds_at_both(sample, axis, (a, b) => is_far_below(a, b)))
      :weak_b => Axis.all.any(axis => holds_at_both(sample, axis, (a, b) => is_far_below(b, a)))
      :no_background => tally.dark.counts == 0 and not known.is_empty()
      :one_pair =>
        estimate.ratio_error is not none and known.count(axis => has_pair(tally, axis)) < 2
      :background_changed => has_background_changed
    }

    is_plain or misfits.has(warning)
  })
}

fn has_pair(tally: Tally, axis: Axis) -> Bool {
  (positive, negative) = axis.settings()
  tally.light[Int(positive)].counts > 0 and tally.light[Int(negative)].counts > 0
}

// The fit learns little or nothing from a pair in which a detector saw no light. Such a pair can
// still contradict the ratio that was used, and then this gives the likeliest reason.
fn misfit(sample: Sample, axis: Axis, ratio: F64) -> Warning? {
  gap = try drift.between_opposites(axis, sample, ratio)
  if gap.deviations() <= significance { return none }
  if holds_at_both(sample, axis, (a, b) => may_be_far_below(a, b)) { return :weak_a }
  if holds_at_both(sample, axis, (a, b) => may_be_far_below(b, a)) { return :weak_b }
  :pairs_disagree
}

// This is how drift shows if it comes between a setting and its opposite.
fn do_pairs_disagree(sample: Sample) -> Bool {
  pairs = Axis.all.filter_map(axis => fit.imbalance_from(sample, axis))
  pairs.any(one => pairs.any(other => {
    one.value - other.value > significance * (one.variance + other.variance).sqrt()
  }))
}

// A pure state can leave a detector dark at one setting, but not at its opposite too.
fn holds_at_both(sample: Sample, axis: Axis, holds: fn(Noisy, Noisy) -> Bool) -> Bool {
  (positive, negative) = axis.settings()
  [positive, negative].all(setting => {
    (a, b) = sample.net(sample.at(setting))
    holds(a, b)
  })
}

fn is_far_below(weak: Noisy, strong: Noisy) -> Bool {
  strong.stands_out() and weak.value + significance * weak.error() < least_ratio * strong.value
}

fn may_be_far_below(weak: Noisy, strong: Noisy) -> Bool {
  weak.value < strong.value
    and weak.value - significance * weak.error() < least_ratio * strong.value
}
