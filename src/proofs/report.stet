// Why a report keeps the promises in promises.stet.
part of report

proof fn totals_count_fates(tally: Tally, judged: [Judged]) {
  require tally.adds_up(judged)

  claim tally.light.sum(total => total.counts) == count_used(judged, tally.prep)
  claim tally.dark.counts == count_with(judged, :dark)
  claim tally.moving.counts == count_with(judged, :moving)
  claim tally.unset.counts == count_with(judged, :unset)
  claim tally.waiting.counts == count_with(judged, :waiting)
  claim every setting: Setting {
    is_measured(setting.axis, judged, tally.prep) or tally.light[Int(setting)].counts == 0
  }

  prove every setting: Setting {
    tally.light[Int(setting)].counts == count_with(judged, :light(setting, tally.prep))
  }

  light_is_six_settings(judged, tally.prep)
}

proof fn light_is_six_settings(judged: [Judged], prep: Prep) {
  claim count_used(judged, prep)
    == count_with(judged, :light(:horizontal, prep))
      + count_with(judged, :light(:vertical, prep))
      + count_with(judged, :light(:diagonal, prep))
      + count_with(judged, :light(:antidiagonal, prep))
      + count_with(judged, :light(:right, prep))
      + count_with(judged, :light(:left, prep))
}

// The findings are of the state and the drift that the claims work out for themselves.
proof fn agrees_with_the_terms(rows: [Row], prep: Prep, findings: Findings) {
  require identical(findings, Findings.of(Session.of(rows), Session.of(rows).preparation(prep)))

  claim identical(point_of(rows, prep), findings.estimate.point)
  claim if preps.is_named(rows, prep)
      and any axis: Axis { findings.drifts[Int(axis)] is :shifted(_) } {
    if drifted_in(rows) returns drifted {
      any sample in drifted { sample.prep == prep }
    }
  }

  session = Session.of(rows)
  prove if Tally.of(session.judged, prep) returns again { identical(again, findings.tally) }
  prove if preps.named(rows).find(prep) is some(at) {
    identical(session.preparations[at], session.preparation(prep))
  }
}
