// A model of a bench for the tests, written from the physics. It shares no arithmetic with the
// code.
import random
import ./optics { Setting }
import ./records { Clicks, Count, Prep }
import ./sphere
import ./tally { Tally }
import ./timeline { Judged }

pub data Lab {
  stokes: [F64; 3],
  brightness: F64 = 1_000_000.0,  // photons a second
  efficiency: (F64, F64) = (0.6, 0.3),
  background: (F64, F64) = (0.0, 0.0),  // clicks a second
}

// The mean clicks a second of A and B, at a setting or with the beam blocked.
pub fn Lab.rates(self, setting: Setting?) -> (F64, F64) {
  chosen = setting else return @background
  passing = match chosen {
    :horizontal => (1.0 + @stokes[0]) / 2.0
    :vertical => (1.0 - @stokes[0]) / 2.0
    :diagonal => (1.0 + @stokes[1]) / 2.0
    :antidiagonal => (1.0 - @stokes[1]) / 2.0
    :right => (1.0 + @stokes[2]) / 2.0
    :left => (1.0 - @stokes[2]) / 2.0
  }

  (
    @brightness * passing * @efficiency.0 + @background.0,
    @brightness * (1.0 - passing) * @efficiency.1 + @background.1,
  )
}

// A count with no noise, apart from rounding.
pub fn Lab.exact(self, setting: Setting?, seconds: Int = 1) -> Judged {
  (a, b) = @rates(setting)
  judged(setting, 0, seconds, whole(a * F64(seconds)), whole(b * F64(seconds)))
}

// A count with shot noise.
pub fn Lab.noisy(
  self,
  setting: Setting?,
  second: Int,
  edit rng: random.Rng,
  seconds: Int = 1,
) -> Judged {
  (a, b) = @rates(setting)
  judged(
    setting,
    second,
    seconds,
    arrivals(a * F64(seconds), edit rng),
    arrivals(b * F64(seconds), edit rng),
  )
}

// Counts photons one by one, with an exponential wait before each.
fn arrivals(rate: F64, edit rng: random.Rng) -> Int {
  var clicks = 0, time = 0.0
  loop {
    time -= (1.0 - rng.float()).ln()
    if time >= rate { return clicks }
    clicks += 1
  }
}

pub fn Lab.tally(self, settings: [Setting?]) -> Tally {
  Tally.of(settings.map(setting => @exact(setting)), prep: 1)
}

pub fn judged(setting: Setting?, second: Int, seconds: Int, a: Int, b: Int) -> Judged {
  Judged {
    count: Count { start: second * 1000, duration: seconds * 1000, a, b },
    fate: if setting is some(chosen) { :light(chosen, 1) } else { :dark },
  }
}

// All six settings, and a background check.
pub const everything: [Setting?; 7] = [
  :horizontal,
  :vertical,
  :diagonal,
  :antidiagonal,
  :right,
  :left,
  none,
]

fn whole(clicks: F64) -> Int { clicks.round().to_int() else panic("a rate is finite") }

pub fn is_near(found: [F64; 3], expected: [F64; 3], tolerance: F64) -> Bool {
  [0, 1, 2].all(i => (found[i] - expected[i]).abs() <= tolerance)
}

// The same count, as it would be used for another preparation.
pub fn in_prep(prep: Prep, each: Judged) -> Judged {
  if each.fate is :light(setting, _) {
    Judged { ..each, fate: :light(setting, prep) }
  } else {
    each
  }
}

// ## What the tests draw

pub type FewPreps = Int where 1 <= it <= 3
pub type Tenths = Int where -10 <= it <= 10
pub type Glare = Int where 0 <= it <= 10  // each detector's background, in tenths of the light
pub type Doublings = Int where 0 <= it <= 8

// The state with these coordinates, or if that's impossible, the pure one in the same direction.
pub fn state_of(tenths: [Tenths; 3]) -> [F64; 3] {
  direction = sphere.per_axis(i => F64(tenths[i]) / 10.0)
  sphere.per_axis(i => direction[i] / max(sphere.length(direction), 1.0))
}

// From a third to three times A's efficiency.
pub fn efficiency_of(imbalance: Tenths) -> (F64, F64) { (1.0, 3.0.pow(F64(imbalance) / 10.0)) }

// The clicks in each detector, from none to plenty.
pub type Light = Int where 0 <= it <= 3
pub const light_levels: [Clicks; 4] = [0, 2, 300, 5000]
