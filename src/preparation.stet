// What's worked out for each of a session's preparations, whichever of them is reported on.
import ./drift { Search }
import ./sample { Sample }
import ./tally { Tally }
import ./timeline { Judged }

pub data Preparation { tally: Tally, sample: Sample, drift: Search }

// `judged` is the whole session's counts, and `ratio` is its calibration's.
pub fn Preparation.of(tally: Tally, judged: [Judged], ratio: F64) -> Preparation {
  sample = Sample.of(tally)
  Preparation { tally, sample, drift: Search.of(judged, sample, ratio) }
}
