// Notices counts that no steady state and working bench could have given, and checks that haven't
// been made. The estimate would still be a tidy point in the sphere, so a student couldn't tell
// from that.
import ./drift
import ./estimate { Estimate }
import ./fit
import ./optics { Axis }
import ./pair { Pair, pairs_in }
import ./sample { Noisy, Sample }
import ./tally { Tally }

const significance = 5.0  // standard errors

// A detector is taken to be faulty if it has less than this much of the other's efficiency.
const least_ratio = 0.05

// Sound detectors are within this factor of each other.
const sound_factor = 3.0

// A pair fits a ratio if it's within this many standard errors. That's less than `significance`,
// since it only excuses a pair that's already suspect, and any more would excuse dead detectors in
// glare.
const tolerance = 4.0

pub table Warning    | word: Str {
  outside_sphere     | "outside-sphere"  // The counts point well outside the sphere.
  pairs_disagree     | "pairs-disagree"  // Pairs of opposite settings differ on the detectors' ratio.
  weak_a             | "weak-detector A"
  weak_b             | "weak-detector B"
  no_background      | "no-background"  // A state is shown, with no background check behind it.
  one_pair           | "one-pair"  // The ratio that's shown has no second pair to check it.
  background_changed | "background-changed"  // The background checks don't agree.
  drift              | "drift"  // Counts that the state depends on have drifted.
}

// `session` has a tally for each preparation, and all of their pairs are judged.
pub fn find(
  tally: Tally,
  estimate: Estimate,
  session: [Tally],
  has_background_changed: Bool,
  has_drift: Bool,
) -> List<Warning> {
  claim result.has(:no_background)
    == (tally.dark.counts == 0 and any axis: Axis { estimate.point.along(axis) is not none })
  claim result.has(:drift) == has_drift

  known = Axis.all.filter(axis => estimate.point.along(axis) is not none)
  pairs = session.flat_map(each => pairs_in(Sample.of(each)))
  misfits = misfits_among(pairs, estimate.ratio).map(pair => likeliest_reason(pair))
  Warning.all.filter(warning => {
    is_plain = match warning {
      :outside_sphere => estimate.overshoot > significance
      :pairs_disagree => do_pairs_disagree(pairs)
      :weak_a => pairs.any(pair => pair.holds_at_both(net => is_far_below(net.a, net.b)))
      :weak_b => pairs.any(pair => pair.holds_at_both(net => is_far_below(net.b, net.a)))
      :no_background => tally.dark.counts == 0 and not known.is_empty()
      :one_pair =>
        estimate.ratio_error is not none and pairs.count(pair => can_show_ratio(pair)) < 2
      :background_changed => has_background_changed
      :drift => has_drift
    }

    is_plain or misfits.has(warning)
  })
}

// A pair along a pure state, or with the source off at one setting, fits any ratio.
fn can_show_ratio(pair: Pair) -> Bool {
  pair.holds_at_both(net => net.a.stands_out() and net.b.stands_out())
}

// The fit learns little or nothing from a pair in which a detector saw no light. Such a pair can
// still contradict the ratio that was used. But in dim light that ratio may be just the assumed
// one, so the pair also has to contradict the best that sound detectors could have.
fn misfits_among(pairs: [Pair], used: F64) -> List<Pair> {
  suspects = pairs.filter(pair => gap(pair, used) > significance)
  if suspects.is_empty() { return [] }

  // These are 6% apart. Counts that can tell ratios closer than that have set the one that was
  // used.
  sound = List.filled_by(41, i => sound_factor.pow(F64(i - 20) / 20.0))
  best = (sound + [used]).min_by(ratio => pairs.sum(pair => gap(pair, ratio).powi(2)))
    else panic("there are ratios to try")
  suspects.filter(pair => gap(pair, best) > tolerance)
}

// How many standard errors a pair is from a steady state with this ratio. Without light at both
// settings, it fits.
fn gap(pair: Pair, ratio: F64) -> F64 {
  drift.between_opposites(pair, ratio)?.deviations() else 0.0
}

fn likeliest_reason(pair: Pair) -> Warning {
  if pair.holds_at_both(net => may_be_far_below(net.a, net.b)) { return :weak_a }
  if pair.holds_at_both(net => may_be_far_below(net.b, net.a)) { return :weak_b }
  :pairs_disagree
}

// This is how drift shows if it comes between a setting and its opposite.
fn do_pairs_disagree(pairs: [Pair]) -> Bool {
  imbalances = pairs.filter_map(pair => fit.pair_imbalance(pair))
  imbalances.any(one => imbalances.any(other => {
    one.value - other.value > significance * (one.variance + other.variance).sqrt()
  }))
}

// A pure state can leave a detector dark at one setting, but not at its opposite too.
fn is_far_below(weak: Noisy, strong: Noisy) -> Bool {
  strong.stands_out() and weak.value + significance * weak.error() < least_ratio * strong.value
}

fn may_be_far_below(weak: Noisy, strong: Noisy) -> Bool {
  weak.value < strong.value
    and weak.value - significance * weak.error() < least_ratio * strong.value
}
