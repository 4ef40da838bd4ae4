// All that's worked out once for a session, whichever of its preparations is reported on.
import ./calibration { Calibration }
import ./preparation { Preparation }
import ./preps
import ./records { Prep }
import ./sample { Sample }
import ./tally { Tally }
import ./timeline { Judged, Row }
import ./warnings { Warning }

pub data Session {
  judged: List<Judged>,
  preparations: List<Preparation>,  // those that a SET names, in number order
  calibration: Calibration,
  warnings: List<Warning>,  // those that every preparation gets
}

pub fn Session.of(rows: [Row]) -> Session {
  claim if timeline.is_in_number_order(rows) { result.judged == timeline.by_the_rules(rows) }
  claim result.preparations.map(each => each.tally.prep) == preps.named(rows)
  claim result.is_well_made()

  // The calibration is made from the used counts in those tallies, and from nothing else.
  claim any Calibration.of(samples) returned calibration {
    identical(result.calibration, calibration)
      and samples.size == result.preparations.size
      and every i in 0..samples.size {
        identical(samples[i], Sample.of(result.preparations[i].tally))
      }
  }

  // Each tally is the one that a report would make.
  claim every each in result.preparations {
    if Tally.of(result.judged, each.tally.prep) returns again { again == each.tally }
  }

  // No preparation's drift is overlooked.
  claim every each in result.preparations {
    identical(each, Preparation.of(each.tally, result.judged, result.calibration.ratio()))
  }

  claim result.warnings.has(:drift)
    == result.preparations.any(each => each.drift.has_shift() and each.sample.has_any_pair())

  // **Once.** No click is in two counts. That they're refused rests on an index that a proof can't
  // see into, so it's checked again here.
  claim records.are_apart(rows.filter_map(row => row.clicks()))

  if records.has_overlap(rows.filter_map(row => row.clicks())) {
    panic("counts that overlap are never saved")
  }

  judged = timeline.judge(rows)
  tallies = preps.named(rows).map(prep => Tally.of(judged, prep))
  calibration = Calibration.of(tallies.map(tally => Sample.of(tally)))
  preparations = tallies.map(tally => Preparation.of(tally, judged, calibration.ratio()))
  Session {
    judged,
    preparations,
    calibration,
    warnings: warnings.for_session(judged, preparations, calibration),
  }
}

// A session with no SET yet is reported on too, though it names no preparation.
pub fn Session.preparation(self, prep: Prep) -> Preparation {
  claim result.tally.prep == prep
  claim if @is_well_made() { result.is_from(@judged) }

  claim if @is_well_made() {
    every each in @preparations { each.tally.prep != prep or identical(each, result) }
  }

  claim (any each in @preparations { each.tally == result.tally })
    or if Tally.of(@judged, prep) returns again { again == result.tally }

  @preparations.first_where(each => each.tally.prep == prep)
    else Preparation.of(Tally.of(@judged, prep), @judged, @calibration.ratio())
}

// Each preparation comes once, and is from the session's counts.
pub spec fn Session.is_well_made(self) -> Bool {
  every later in 0..@preparations.size {
    @preparations[later].is_from(@judged) and every i in 0..later {
      @preparations[i].tally.prep < @preparations[later].tally.prep
    }
  }
}
