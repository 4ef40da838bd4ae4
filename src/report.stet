// Words a preparation's results for students. README.md explains each line.
part promises, proofs/report

import ./advice { Advice }
import ./density { Entry }
import ./drift { Drift }
import ./estimate { Estimate }
import ./findings { Findings }
import ./optics { Axis, Setting }
import ./preparation { Preparation }
import ./preps
import ./records { Prep }
import ./sample { Exposure, Sample }
import ./session { Session }
import ./sphere { Coordinate, Point }
import ./tally { Tally }
import ./target { Target }
import ./timeline { Fate, Judged, Row }
import ./warnings { Warning }

pub fn lines(rows: [Row], prep: Prep, goal: Target? = none) -> List<Text> {
  claim if timeline.is_in_number_order(rows) {
    is_true_to(result, timeline.by_the_rules(rows), prep, goal)
  }

  // The state is estimated from the totals of those same counts, and printed exactly.
  claim any Estimate.of(tally, _) returned estimate {
    shows_point(result, estimate.point)
      and tally.prep == prep
      and (not timeline.is_in_number_order(rows) or tally.adds_up(timeline.by_the_rules(rows)))
  }

  // **The same state.** That's the point that the matrix is of.
  claim shows_point(result, point_of(rows, prep))

  // **Drift.** If this report shows a drift, every request on these records knows of it.
  claim if preps.is_named(rows, prep) and shows_drift(result) {
    any sample in drifted_in(rows) { sample.prep == prep }
  }

  claim warns_of_drift(result, drifted_in(rows), prep)

  // It's corrected by this session's calibration.
  claim before Estimate.of(_, calibration) {
    any Session.of(given) returned session {
      given == rows and identical(calibration, session.calibration)
    }
  }

  // **Once.** No click is in two counts.
  claim records.are_apart(rows.filter_map(row => row.clicks()))

  session = Session.of(rows)
  findings = Findings.of(session, session.preparation(prep))
  proof agrees_with_the_terms(rows, prep, findings)
  proof totals_count_fates(findings.tally, session.judged)
  report_lines(rows, findings, goal, findings.advice(session))
}

fn report_lines(rows: [Row], findings: Findings, goal: Target?, next: Advice) -> List<Text> {
  claim result.size >= 8
    and shows_point(result, findings.estimate.point)
    and says_fidelity(result, goal)
  claim says_totals(result[1], findings.tally)
  claim every axis: Axis {
    (result[4 + Int(axis)] == "{axis.name} unknown")
      == (findings.estimate.point.along(axis) is none)
  }

  claim every axis: Axis { says_drift(result, axis, findings.drifts[Int(axis)]) }
  claim has_warnings(result, findings.warnings)

  (tally, estimate) = (findings.tally, findings.estimate)
  var report: List<Text> = [
    records_line(rows),
    counts_line(tally),
    background_line(tally),
    detectors_line(estimate),
    axis_line(estimate, :s1),
    axis_line(estimate, :s2),
    axis_line(estimate, :s3),
  ]
  if goal is some(given) { report.push(fidelity_line(estimate, given)) }
  report
    + Axis.all.map(axis => drift_line(findings.drifts[Int(axis)], axis))
    + warning_lines(findings.warnings)
    + [next_line(next)]
}

// The state that `lines` reports, as a density matrix. A student may copy this and never read the
// report, so it has the same warnings.
pub fn matrix(rows: [Row], prep: Prep) -> List<Text> {
  claim if timeline.is_in_number_order(rows) {
    is_matrix_true_to(result, timeline.by_the_rules(rows), prep)
  }

  // **The same state.** It's of the point that the report shows.
  claim shows_matrix(result, point_of(rows, prep))

  // **Drift.**
  claim warns_of_drift(result, drifted_in(rows), prep)

  session = Session.of(rows)
  findings = Findings.of(session, session.preparation(prep))
  proof agrees_with_the_terms(rows, prep, findings)
  proof totals_count_fates(findings.tally, session.judged)
  matrix_lines(findings)
}

fn matrix_lines(findings: Findings) -> List<Text> {
  claim shows_matrix(result, findings.estimate.point)
  claim every entry: Entry {
    (result[Int(entry)] == "{entry.label} unknown")
      == (findings.estimate.point.along(entry.axis) is none)
  }

  claim has_warnings(result, findings.warnings)

  Entry.all.map(entry => entry_line(findings.estimate, entry)) + warning_lines(findings.warnings)
}

// A line for each preparation that a SET names.
pub fn progress(rows: [Row], goal: Target? = none) -> List<Text> {
  claim if timeline.is_in_number_order(rows) {
    lists_preps(result, preps.named(rows), timeline.by_the_rules(rows))
  }

  session = Session.of(rows)
  session.preparations.map(each => progress_line(session, each, goal))
}

fn progress_line(session: Session, preparation: Preparation, goal: Target?) -> Text {
  claim if preparation.tally.adds_up(session.judged) {
    says_used(result, preparation.tally.prep, session.judged)
  }

  findings = Findings.of(session, preparation)
  tally = findings.tally
  used = tally.used()
  ending = if goal is some(given) { " {fidelity_line(findings.estimate, given)}" } else { "" }
  prove if tally.adds_up(session.judged) { used == count_used(session.judged, tally.prep) } by {
    totals_count_fates(tally, session.judged)
  }

  "prep {tally.prep} used {used} warnings {findings.warnings.size}{ending}"
}

// A record that's lost from the very end can't be noticed until a later one arrives.
fn records_line(rows: [Row]) -> Text {
  highest = rows.last()?.number else 0
  refused = rows.count(row => row.record is none)
  line = "records {rows.size - refused} missing {highest - rows.size}"
  if refused == 0 { line } else { "{line} refused {refused}" }
}

fn counts_line(tally: Tally) -> Text {
  claim says_totals(result, tally)

  left_out = "moving {tally.moving.counts} unset {tally.unset.counts}"
  line =
    "counts used {tally.used()} dark {tally.dark.counts} {left_out} waiting {tally.waiting.counts}"
  if tally.other == 0 { line } else { "{line} other {tally.other}" }
}

fn background_line(tally: Tally) -> Text {
  if tally.dark.counts == 0 { return "background unknown" }
  dark = Exposure.of(tally.dark)
  "background {(dark.a / dark.seconds).to_fixed(2)} {(dark.b / dark.seconds).to_fixed(2)}"
}

fn detectors_line(estimate: Estimate) -> Text {
  error = estimate.ratio_error else return "detectors unknown"
  "detectors {value_text(estimate.ratio)} +- {error_text(error)}"
}

fn axis_line(estimate: Estimate, axis: Axis) -> Text {
  claim says_coordinate(result, axis, estimate.point.along(axis))
  claim (result == "{axis.name} unknown") == (estimate.point.along(axis) is none)

  coordinate = estimate.point.along(axis) else return "{axis.name} unknown"
  "{axis.name} {coordinate_text(coordinate)} +- {error_text(estimate.axis_error(axis))}"
}

// Halving the error and rounding it up gives just what halving the axis's printed error would.
fn entry_line(estimate: Estimate, entry: Entry) -> Text {
  claim says_entry(result, entry, entry.of_point(estimate.point))
  claim (result == "{entry.label} unknown") == (estimate.point.along(entry.axis) is none)

  value = entry.of_point(estimate.point) else return "{entry.label} unknown"
  error = estimate.axis_error(entry.axis) / 2.0
  "{entry.label} {coordinate_text(value)} +- {error_text(error)}"
}

fn fidelity_line(estimate: Estimate, goal: Target) -> Text {
  claim (result == "fidelity unknown")
    == any axis: Axis { goal.depends_on(axis) and estimate.point.along(axis) is none }

  if not goal.can_judge(estimate.point) { return "fidelity unknown" }
  error = estimate.joint_error(stokes => goal.fidelity(stokes))
  "fidelity {value_text(goal.fidelity(estimate.state.stokes))} +- {error_text(error)}"
}

fn drift_line(found: Drift, axis: Axis) -> Text {
  match found {
    :unknown => "drift {axis.name} unknown"
    :steady => "drift {axis.name} none"
    :shifted(shift) => {
      size = "{value_text(shift.change.value)} +- {error_text(shift.change.error())}"
      "drift {axis.name} {size} at {shift.at}"
    }
  }
}

fn warning_lines(warned: [Warning]) -> List<Text> {
  claim has_warnings(result, warned)

  warned.map(warning => "warning {warning.word}")
}

fn next_line(next: Advice) -> Text {
  match next {
    :measure(:light(setting), reason) => "next {setting.letter} {reason.name}"
    :measure(:dark, reason) => "next DARK {reason.name}"
    :repair => "next REPAIR weak-detector"
  }
}

fn coordinate_text(coordinate: Coordinate) -> Text {
  claim result.bytes == in_decimals(coordinate)

  sign = if coordinate < 0 { "-" } else { "" }
  "{sign}{coordinate.abs() / sphere.radius}.{(coordinate.abs() % sphere.radius).zero_pad(4)}"
}

fn value_text(value: F64) -> Text { value.round_to(4).to_fixed(4) }

// An error is rounded up, and is never shown as less than the last digit.
fn error_text(error: F64) -> Text { (max((error * 10_000.0).ceil(), 1.0) / 10_000.0).to_fixed(4) }
