// What's worked out for each of a session's preparations, whichever of them is reported on.
import ./drift { Search }
import ./optics { Axis }
import ./sample { Sample }
import ./tally { Tally }
import ./timeline { Judged }

pub data Preparation { tally: Tally, sample: Sample, drift: Search }

// `judged` is the whole session's counts, and `ratio` is its calibration's.
pub fn Preparation.of(tally: Tally, judged: [Judged], ratio: F64) -> Preparation {
  claim result.tally == tally
  claim if tally.adds_up(judged) { result.is_from(judged) }

  sample = Sample.of(tally)
  Preparation { tally, sample, drift: Search.of(judged, sample, ratio) }
}

// The totals are of these counts, and drift is unknown along any axis that they don't measure.
pub spec fn Preparation.is_from(self, judged: [Judged]) -> Bool {
  @tally.adds_up(judged) and @sample.prep == @tally.prep and every axis: Axis {
    @drift.is_unknown(axis)
      or judged.any(
        each => each.fate is :light(setting, prep) and setting.axis == axis and prep == @tally.prep
      )
  }
}
