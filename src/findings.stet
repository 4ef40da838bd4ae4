// What a session's counts say of one preparation. A report, a matrix and a line of the list all
// put these same findings into words.
import ./advice { Advice }
import ./drift { Drift }
import ./estimate { Estimate }
import ./optics { Axis }
import ./preparation { Preparation }
import ./session { Session }
import ./sphere { per_axis }
import ./tally { Tally }
import ./warnings { Warning }

pub data Findings {
  tally: Tally,
  estimate: Estimate,
  drifts: [Drift; 3],  // in the order of Axis.all
  warnings: List<Warning>,
}

pub fn Findings.of(session: Session, preparation: Preparation) -> Findings {
  claim result.tally == preparation.tally
  claim every axis: Axis {
    found = result.drifts[Int(axis)]
    (found is :unknown) == preparation.drift.is_unknown(axis)
      and (found is not :shifted(_) or preparation.drift.has_shift())
  }

  claim result.warnings.has(:drift)
    == (preparation.drift.has_shift() or session.warnings.has(:drift))
  claim result.warnings.has(:no_background)
    == (result.tally.dark.counts == 0
      and any axis: Axis { result.estimate.point.along(axis) is not none })

  estimate = Estimate.of(preparation.tally, session.calibration)
  Findings {
    tally: preparation.tally,
    estimate,
    drifts: per_axis(i => preparation.drift.along(Axis.all[i], estimate.imbalance_error)),
    warnings: warnings.for_preparation(preparation, estimate, session.warnings),
  }
}

// Only a report shows this, so it isn't worked out with the rest.
pub fn Findings.advice(self, session: Session) -> Advice {
  samples = session.preparations.map(each => each.sample)
  advice.next(
    @tally,
    @estimate,
    @warnings,
    others: samples.filter(each => each.prep != @tally.prep),
  )
}
