// The totals that an estimate is made from, and their correction for the background.
import ./optics { Axis, Setting }
import ./records { Prep }
import ./tally { Tally, Total }

// The clicks of detectors A and B, and the time that they took.
pub data Exposure { seconds: F64 = 0.0, a: F64 = 0.0, b: F64 = 0.0 }

pub fn Exposure.of(total: Total) -> Exposure {
  Exposure { seconds: F64(total.duration) / 1000.0, a: F64(total.a), b: F64(total.b) }
}

pub fn Exposure.plus(self, other: Exposure) -> Exposure {
  Exposure { seconds: @seconds + other.seconds, a: @a + other.a, b: @b + other.b }
}

// The exposure with each detector's clicks raised by their standard error in turn.
pub fn Exposure.nudges(self) -> List<Exposure> {
  if @seconds == 0.0 { return [] }
  [Exposure { ..self, a: @a + (@a + 1.0).sqrt() }, Exposure { ..self, b: @b + (@b + 1.0).sqrt() }]
}

// A number, and the square of its standard error.
pub data Noisy { value: F64, variance: F64 }

pub fn Noisy.error(self) -> F64 { @variance.sqrt() }

pub fn Noisy.moved_by(self, errors: F64) -> Noisy {
  Noisy { ..self, value: @value + errors * @error() }
}

// How many standard errors this is from zero.
pub fn Noisy.deviations(self) -> F64 { @value.abs() / @error() }

// Whether this is further above zero than chance would put it.
pub fn Noisy.stands_out(self) -> Bool { @value > 3.0 * @error() }

// One preparation's light, and the session's background.
pub data Sample {
  prep: Prep,
  light: [Exposure; 6],  // in the order of Setting.all
  dark: Exposure,
}

pub fn Sample.of(tally: Tally) -> Sample {
  claim every i in 0..6 { identical(result.light[i], Exposure.of(tally.light[i])) }
  claim result.prep == tally.prep and identical(result.dark, Exposure.of(tally.dark))

  var light = [Exposure {}; 6]
  for i, total in tally.light { light[i] = Exposure.of(total) }
  Sample { prep: tally.prep, light, dark: Exposure.of(tally.dark) }
}

pub fn Sample.at(self, setting: Setting) -> Exposure { @light[Int(setting)] }

pub fn Sample.has_pair(self, axis: Axis) -> Bool {
  (positive, negative) = axis.settings()
  @at(positive).seconds > 0.0 and @at(negative).seconds > 0.0
}

pub fn Sample.has_any_pair(self) -> Bool { Axis.all.any(axis => @has_pair(axis)) }

// An axis's two settings together.
pub fn Sample.along(self, axis: Axis) -> Exposure {
  (positive, negative) = axis.settings()
  @at(positive).plus(@at(negative))
}

pub fn Sample.net(self, exposure: Exposure) -> Net { Net.of(exposure, @dark) }

// An exposure's clicks, less the background. These may be negative by chance, and cutting them off
// at zero would bias the estimate.
pub data Net {
  raw: Exposure,
  dark_share: F64,  // the exposure's time, as a multiple of the background checks'
  a: Noisy,
  b: Noisy,
  light: Noisy,  // both detectors together
}

// With no background check, nothing is subtracted.
pub fn Net.of(raw: Exposure, dark: Exposure) -> Net {
  dark_share = if dark.seconds > 0.0 { raw.seconds / dark.seconds } else { 0.0 }
  Net {
    raw,
    dark_share,
    a: less_background(raw.a, dark.a, dark_share),
    b: less_background(raw.b, dark.b, dark_share),
    light: less_background(raw.a + raw.b, dark.a + dark.b, dark_share),
  }
}

// Clicks are Poisson. The variance has one more, since seeing none doesn't show that the rate is 0.
fn less_background(clicks: F64, dark_clicks: F64, share: F64) -> Noisy {
  Noisy {
    value: clicks - share * dark_clicks,
    variance: clicks + 1.0 + share * share * (dark_clicks + 1.0),
  }
}
