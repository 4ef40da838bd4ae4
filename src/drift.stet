// Looks for a change in the state of one preparation. It compares earlier and later counts at the
// same setting, so the detectors' imbalance can't pass for drift, and nor can the brightness.
import ./optics { Axis, Setting }
import ./records { BenchTime, Count, Prep }
import ./sample { Noisy, Sample }
import ./side { Side, weigh }
import ./sphere { per_axis }
import ./sweep { Split, Sweep }
import ./timeline { Judged }

// Every boundary between two counts is tried, so the bar has to be high.
const significance = 5.0

// From `at` on, a Stokes parameter differed by `change` from what it had been, on average.
pub data Shift { at: BenchTime, change: Noisy }

pub type Drift =
  | unknown  // Neither of the axis's settings has two counts with light in them.
  | steady
  | shifted(Shift)

// A setting's counts on each side of a time. Here `change` has just the error that it would have
// with no drift, which is what says whether there was any.
data Boundary { setting: Setting, split: Split, change: Noisy }

// What a search of one preparation's counts found, and the corrections that it made to them.
pub type Search {
  clearest: [Boundary?; 3],  // for each axis, or none if it has no counts to compare
  sample: Sample,
  ratio: F64,  // B's efficiency over A's
}

// `judged` is the whole session's counts, and `sample` says which preparation's to search.
pub fn Search.of(judged: [Judged], sample: Sample, ratio: F64) -> Search {
  // **Unknown.** A direction that was never measured isn't called steady.
  claim every axis: Axis {
    result.is_unknown(axis)
      or judged.any(
        each => each.fate is :light(setting, prep) and setting.axis == axis and prep == sample.prep
      )
  }

  var at_settings: [Boundary?; 6] = [none; 6]
  for i, counts in take counts_by_setting(judged, sample.prep) {
    at_settings[i] = clearest_boundary(Setting.all[i], counts, sample, ratio)
  }

  Search { clearest: per_axis(i => clearest_along(Axis.all[i], at_settings)), sample, ratio }
}

pub spec fn Search.is_unknown(self, axis: Axis) -> Bool { @clearest[Int(axis)] is none }

pub fn Search.has_shift(self) -> Bool {
  @clearest.any(found => found is some(clearest) and not clearest.is_steady())
}

// `imbalance_error` is the error of the ratio's logarithm. It only widens a shift's error.
pub fn Search.along(self, axis: Axis, imbalance_error: F64) -> Drift {
  claim (result is :unknown) == @is_unknown(axis)
  claim if result is :shifted(_) { @has_shift() }

  clearest = @clearest[Int(axis)] else return :unknown
  if clearest.is_steady() { return :steady }
  :shifted(clearest.shift(@sample, @ratio, imbalance_error))
}

// The counts that were used for this preparation, in the order of Setting.all.
fn counts_by_setting(judged: [Judged], prep: Prep) -> List<List<Count>> {
  claim result.size == 6
  claim every i in 0..6 {
    result[i].is_empty() or judged.any(each => each.fate == :light(Setting.all[i], prep))
  }

  var at_settings = List.filled(6, List<Count>())
  for each in judged {
    if each.fate is :light(setting, used_for) and used_for == prep {
      at_settings[Int(setting)].push(each.count)
    }
  }

  at_settings
}

fn clearest_along(axis: Axis, at_settings: [Boundary?; 6]) -> Boundary? {
  claim result is none or any setting: Setting {
    setting.axis == axis and at_settings[Int(setting)] is not none
  }

  (positive, negative) = axis.settings()
  boundaries = [positive, negative].filter_map(setting => at_settings[Int(setting)])
  boundaries.max_by(boundary => boundary.change.deviations())
}

fn Boundary.is_steady(self) -> Bool { @change.deviations() < significance }

// An error in the ratio or the background can't make a drift, but it does change the size of one.
// So each is moved by its standard error in turn.
fn Boundary.shift(self, sample: Sample, ratio: F64, imbalance_error: F64) -> Shift {
  factor = imbalance_error.exp()
  var variance = @change.variance
  variance += (@squared_miss(sample, ratio * factor) + @squared_miss(sample, ratio / factor)) / 2.0
  variance += sample.dark.nudges().sum(dark => @squared_miss(Sample { ..sample, dark }, ratio))
  Shift { at: @split.at, change: Noisy { value: @change.value * @setting.sign, variance } }
}

// How far other corrections would move the change. If they'd leave no light, it's all in doubt.
fn Boundary.squared_miss(self, sample: Sample, ratio: F64) -> F64 {
  other = compare(@split, sample, ratio)?.value else 0.0
  (other - @change.value).powi(2)
}

fn clearest_boundary(
  setting: Setting,
  take counts: List<Count>,
  sample: Sample,
  ratio: F64,
) -> Boundary? {
  claim if (old counts).is_empty() { result is none }

  if counts.is_empty() { return none }

  var clearest: Boundary? = none, most = 0.0
  for split in Sweep.of(counts) {
    change = compare(split, sample, ratio) else continue
    deviations = change.deviations()
    if clearest is none or deviations > most {
      clearest = Boundary { setting, split, change }
      most = deviations
    }
  }

  clearest
}

// The change in (A − B) / (A + B), after the corrections. It's none unless both sides have light.
fn compare(split: Split, sample: Sample, ratio: F64) -> Noisy? {
  before = try Side.of(sample.net(split.earlier), ratio)
  after = try Side.of(sample.net(split.later), ratio)

  // The noise is worked out as if there were no drift, so that both sides have this share in A.
  share = ((before.a + after.a) / (before.light + after.light)).clamp(0.0, 1.0)

  // One background is subtracted from both sides, so its error mostly cancels.
  leverage = after.dark_share / after.light - before.dark_share / before.light
  variance = before.variance(share, ratio)
    + after.variance(share, ratio)
    + leverage.powi(2) * weigh(sample.dark.a + 1.0, sample.dark.b + 1.0, share, ratio)
  Noisy { value: 2.0 * (after.a / after.light - before.a / before.light), variance: 4.0 * variance }
}
