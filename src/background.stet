// Looks for a change in the background. All of a session's checks are pooled, which is only right
// if it was steady.
import ./sweep { Sweep }
import ./timeline { Judged }

// Every boundary between two checks is tried, so the bar has to be high.
const significance = 5.0

pub fn has_changed(judged: [Judged]) -> Bool {
  checks = judged.filter_map(each => if each.fate is :dark { each.count } else { none })
  Sweep.of(checks).any(split => {
    (earlier, later) = (split.earlier, split.later)
    do_rates_differ(earlier.a, earlier.seconds, later.a, later.seconds)
      or do_rates_differ(earlier.b, earlier.seconds, later.b, later.seconds)
  })
}

// The variance can be worked out from each side's own clicks, or from the rate that both would
// share. The first is too small if a short check saw too few, and the second if it saw a stray one.
fn do_rates_differ(clicks: F64, seconds: F64, later_clicks: F64, later_seconds: F64) -> Bool {
  own = (clicks + 1.0) / seconds.powi(2) + (later_clicks + 1.0) / later_seconds.powi(2)
  steady = (clicks + later_clicks) / (seconds * later_seconds)
  (later_clicks / later_seconds - clicks / seconds).abs() > significance * max(own, steady).sqrt()
}
