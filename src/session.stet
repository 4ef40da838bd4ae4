// All that's worked out once for a session, whichever of its preparations is reported on.
import ./background
import ./calibration { Calibration }
import ./drift
import ./estimate { Estimate }
import ./preps
import ./records { Prep }
import ./sample { Sample }
import ./tally { Tally }
import ./timeline { Judged, Row }
import ./warnings { Warning }

pub data Session {
  judged: List<Judged>,
  tallies: List<Tally>,  // for each preparation that a SET names, in number order
  calibration: Calibration,
  has_background_changed: Bool,
  drifted: List<Sample>,  // the preparations whose reports show a drift
}

pub fn Session.of(rows: [Row]) -> Session {
  claim if timeline.is_in_number_order(rows) { result.judged == timeline.by_the_rules(rows) }
  claim result.tallies.map(tally => tally.prep) == preps.named(rows)
  claim every tally in result.tallies { tally.adds_up(result.judged) }

  // The calibration is made from the used counts in those tallies, and from nothing else.
  claim any Calibration.of(samples) returned calibration {
    identical(result.calibration, calibration)
      and samples.size == result.tallies.size
      and every i in 0..samples.size { identical(samples[i], Sample.of(result.tallies[i])) }
  }

  // Each tally is the one that a report would make.
  claim every tally in result.tallies {
    if Tally.of(result.judged, tally.prep) returns again { again == tally }
  }

  // No preparation's drift is overlooked.
  claim every tally in result.tallies {
    (used, sample) = (used_for(result.judged, tally.prep), Sample.of(tally))
    result.drifted.any(each => each.prep == tally.prep)
      or (drift.is_found(used, sample, result.calibration.ratio()) returns _
        and not drift.is_found(used, sample, result.calibration.ratio()))
  }

  // **Once.** No click is in two counts. That they're refused rests on an index that a proof can't
  // see into, so it's checked again here.
  claim records.are_apart(rows.filter_map(row => row.clicks()))

  if records.has_overlap(rows.filter_map(row => row.clicks())) {
    panic("counts that overlap are never saved")
  }

  judged = timeline.judge(rows)
  tallies = preps.named(rows).map(prep => Tally.of(judged, prep))
  samples = tallies.map(tally => Sample.of(tally))
  calibration = Calibration.of(samples)
  Session {
    judged,
    tallies,
    calibration,
    has_background_changed: background.has_changed(judged),
    drifted: samples.filter(
      sample => drift.is_found(used_for(judged, sample.prep), sample, calibration.ratio())
    ),
  }
}

// Picking these out first saves going through the whole session for each setting.
pub fn used_for(judged: [Judged], prep: Prep) -> List<Judged> {
  judged.filter(each => each.fate is :light(_, its_prep) and its_prep == prep)
}

pub fn Session.warnings(self, tally: Tally, estimate: Estimate) -> List<Warning> {
  // Drift in a preparation with a pair can pass for unequal detectors, and so reach all the others.
  has_drift = @drifted.any(sample => sample.prep == tally.prep or sample.has_any_pair())
  warnings.find(tally, estimate, @tallies, @has_background_changed, has_drift)
}
