// An axis's two opposite settings, within one preparation. They swap the detectors' roles, which is
// what tells unequal detectors from the state.
import ./optics { Axis }
import ./sample { Exposure, Net, Sample }

pub data Pair {
  axis: Axis,
  positive: Net,  // at H, D or R
  negative: Net,  // at V, A or L
  dark: Exposure,
}

// A setting that wasn't counted has no time and no clicks.
pub fn Pair.of(sample: Sample, axis: Axis) -> Pair {
  (positive, negative) = axis.settings()
  Pair {
    axis,
    positive: sample.net(sample.at(positive)),
    negative: sample.net(sample.at(negative)),
    dark: sample.dark,
  }
}

// Those whose settings were both counted.
pub fn pairs_in(sample: Sample) -> List<Pair> {
  Axis.all.filter(axis => sample.has_pair(axis)).map(axis => Pair.of(sample, axis))
}

pub fn Pair.holds_at_both(self, holds: fn(Net) -> Bool) -> Bool {
  holds(@positive) and holds(@negative)
}
