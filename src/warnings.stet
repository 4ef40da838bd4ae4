// Notices counts that no steady state and working bench could have given, and checks that haven't
// been made. The estimate would still be a tidy point in the sphere, so a student couldn't tell
// from that.
import ./background
import ./calibration { Calibration }
import ./estimate { Estimate }
import ./fit
import ./optics { Axis }
import ./pair { Pair, pairs_in }
import ./preparation { Preparation }
import ./sample { Noisy }
import ./side { Side }
import ./timeline { Judged }

const significance = 5.0  // standard errors

// A detector is taken to be faulty if it has less than this much of the other's efficiency.
const least_ratio = 0.05

// Sound detectors are within this factor of each other.
const sound_factor = 3.0

// A pair fits a ratio if it's within this many standard errors. That's less than `significance`,
// since it only excuses a pair that's already suspect, and any more would excuse dead detectors in
// glare.
const tolerance = 4.0

pub table Warning    | word: Str {
  outside_sphere     | "outside-sphere"  // The counts point well outside the sphere.
  pairs_disagree     | "pairs-disagree"  // Pairs of opposite settings differ on the detectors' ratio.
  weak_a             | "weak-detector A"
  weak_b             | "weak-detector B"
  no_background      | "no-background"  // A state is shown, with no background check behind it.
  one_pair           | "one-pair"  // The ratio that's shown has no second pair to check it.
  background_changed | "background-changed"  // The background checks don't agree.
  drift              | "drift"  // Counts that the state depends on have drifted.
}

// The warnings that every preparation in the session gets.
pub fn for_session(
  judged: [Judged],
  preparations: [Preparation],
  calibration: Calibration,
) -> List<Warning> {
  claim result.has(:drift)
    == preparations.any(each => each.drift.has_shift() and each.sample.has_any_pair())

  pairs = preparations.flat_map(each => pairs_in(each.sample))
  blamed = misfits_among(pairs, calibration.ratio()).map(pair => likeliest_reason(pair))
  Warning.all.filter(warning => match warning {
    :pairs_disagree => blamed.has(warning) or do_pairs_disagree(pairs)
    :weak_a => blamed.has(warning)
      or pairs.any(pair => pair.holds_at_both(net => is_far_below(net.a, net.b)))
    :weak_b => blamed.has(warning)
      or pairs.any(pair => pair.holds_at_both(net => is_far_below(net.b, net.a)))
    :one_pair => calibration.knows_ratio() and pairs.count(pair => can_show_ratio(pair)) < 2
    :background_changed => background.has_changed(judged)

    // Drift in a preparation with a pair can pass for unequal detectors, and so reach all the
    // others.
    :drift => preparations.any(each => each.drift.has_shift() and each.sample.has_any_pair())
    :outside_sphere | :no_background => false
  })
}

// A preparation's own warnings and the session's, in the order that they're printed.
pub fn for_preparation(
  preparation: Preparation,
  estimate: Estimate,
  of_session: [Warning],
) -> List<Warning> {
  claim result.has(:no_background)
    == (preparation.tally.dark.counts == 0
      and any axis: Axis { estimate.point.along(axis) is not none })
  claim result.has(:drift) == (preparation.drift.has_shift() or of_session.has(:drift))

  shows_a_state = Axis.all.any(axis => estimate.point.along(axis) is not none)
  Warning.all.filter(warning => match warning {
    :outside_sphere => estimate.overshoot > significance
    :no_background => preparation.tally.dark.counts == 0 and shows_a_state
    :drift => preparation.drift.has_shift() or of_session.has(warning)
    :pairs_disagree | :weak_a | :weak_b | :one_pair | :background_changed => of_session.has(warning)
  })
}

// ## Judging the pairs

// A pair along a pure state, or with the source off at one setting, fits any ratio.
fn can_show_ratio(pair: Pair) -> Bool {
  pair.holds_at_both(net => net.a.stands_out() and net.b.stands_out())
}

// The fit learns little or nothing from a pair in which a detector saw no light. Such a pair can
// still contradict the ratio that was used. But in dim light that ratio may be just the assumed
// one, so the pair also has to contradict the best that sound detectors could have.
fn misfits_among(pairs: [Pair], used: F64) -> List<Pair> {
  suspects = pairs.filter(pair => gap(pair, used) > significance)
  if suspects.is_empty() { return [] }

  best = (sound_ratios() + [used]).min_by(ratio => pairs.sum(pair => gap(pair, ratio).powi(2)))
    else panic("there are ratios to try")
  suspects.filter(pair => gap(pair, best) > tolerance)
}

// From 1 / sound_factor to sound_factor, in equal steps to each side of 1.
fn sound_ratios() -> List<F64> {
  // The ratios are then 6% apart. Counts that can tell closer ones apart have set the one in use.
  steps_each_way = 20
  var ratios = List<F64>()
  for step in -steps_each_way..=steps_each_way {
    ratios.push(sound_factor.pow(F64(step) / F64(steps_each_way)))
  }

  ratios
}

// How many standard errors a pair is from a steady state with this ratio. Without light at both
// settings, it fits.
fn gap(pair: Pair, ratio: F64) -> F64 { between_opposites(pair, ratio)?.deviations() else 0.0 }

// How far the state at one setting is from that at its opposite, after the corrections. This is
// zero if the state was steady and the ratio is right, so it can't tell which of those wasn't so.
fn between_opposites(pair: Pair, ratio: F64) -> Noisy? {
  one = try Side.of(pair.positive, ratio)
  other = try Side.of(pair.negative, ratio)
  share = ((one.a + other.light - other.a) / (one.light + other.light)).clamp(0.0, 1.0)

  // One background is subtracted from both, and here its errors add.
  (leverage, other_leverage) = (one.dark_share / one.light, other.dark_share / other.light)
  dark_a = (1.0 - share) * leverage + share * other_leverage
  dark_b = (share * leverage + (1.0 - share) * other_leverage) / ratio
  variance = one.variance(share, ratio)
    + other.variance(1.0 - share, ratio)
    + dark_a.powi(2) * (pair.dark.a + 1.0)
    + dark_b.powi(2) * (pair.dark.b + 1.0)
  Noisy { value: 2.0 * (1.0 - other.a / other.light - one.a / one.light), variance: 4.0 * variance }
}

fn likeliest_reason(pair: Pair) -> Warning {
  if pair.holds_at_both(net => may_be_far_below(net.a, net.b)) { return :weak_a }
  if pair.holds_at_both(net => may_be_far_below(net.b, net.a)) { return :weak_b }
  :pairs_disagree
}

// This is how drift shows if it comes between a setting and its opposite.
fn do_pairs_disagree(pairs: [Pair]) -> Bool {
  imbalances = pairs.filter_map(pair => fit.pair_imbalance(pair))
  imbalances.any(one => imbalances.any(other => {
    one.value - other.value > significance * (one.variance + other.variance).sqrt()
  }))
}

// A pure state can leave a detector dark at one setting, but not at its opposite too.
fn is_far_below(weak: Noisy, strong: Noisy) -> Bool {
  strong.stands_out() and weak.value + significance * weak.error() < least_ratio * strong.value
}

fn may_be_far_below(weak: Noisy, strong: Noisy) -> Bool {
  weak.value < strong.value
    and weak.value - significance * weak.error() < least_ratio * strong.value
}
