// Words a preparation's results for students. README.md explains each line.
part promises, proofs/report

import ./advice { Advice }
import ./density { Entry }
import ./drift { Drift }
import ./estimate { Estimate }
import ./optics { Axis, Setting }
import ./preparation { Preparation }
import ./preps
import ./records { Prep }
import ./sample { Exposure, Sample }
import ./session { Session }
import ./sphere { Coordinate, Point }
import ./tally { Tally }
import ./target { Target }
import ./timeline { Fate, Judged, Row }
import ./warnings { Warning }

pub fn lines(rows: [Row], prep: Prep, goal: Target? = none) -> List<Text> {
  claim if timeline.is_in_number_order(rows) {
    is_true_to(result, timeline.by_the_rules(rows), prep, goal)
  }

  // The state is estimated from the totals of those same counts, and printed exactly.
  claim any Estimate.of(tally, _) returned estimate {
    shows_point(result, estimate.point)
      and tally.prep == prep
      and (not timeline.is_in_number_order(rows) or tally.adds_up(timeline.by_the_rules(rows)))
  }

  // **The same state.** That's the point that the matrix is of.
  claim shows_point(result, point_of(rows, prep))

  // **Drift.** If this report shows a drift, every request on these records knows of it.
  claim if preps.is_named(rows, prep) and shows_drift(result) {
    any sample in drifted_in(rows) { sample.prep == prep }
  }

  claim warns_of_drift(result, drifted_in(rows), prep)

  // It's corrected by this session's calibration.
  claim before Estimate.of(_, calibration) {
    any Session.of(given) returned session {
      given == rows and identical(calibration, session.calibration)
    }
  }

  // **Once.** No click is in two counts.
  claim records.are_apart(rows.filter_map(row => row.clicks()))

  session = Session.of(rows)
  judged = session.judged
  preparation = session.preparation(prep)
  tally = preparation.tally
  estimate = Estimate.of(tally, session.calibration)
  proof totals_count_fates(tally, judged)
  var report: List<Text> = [
    records_line(rows),
    counts_line(tally),
    background_line(tally),
    detectors_line(estimate),
    axis_line(estimate, :s1),
    axis_line(estimate, :s2),
    axis_line(estimate, :s3),
  ]
  prove says_counts(report[1], judged, prep)
  prove every axis: Axis {
    if not is_measured(axis, judged, prep) { estimate.point.along(axis) is none }
  }

  if goal is some(given) { report.push(fidelity_line(estimate, given)) }
  spec var is_shown = false
  for done, axis in Axis.all {
    invariant every each: Axis {
      Int(each) >= done
        or is_measured(each, judged, prep)
        or report.has("drift {each.name} unknown")
    }

    invariant is_shown or every each: Axis { Int(each) >= done or shows_no_drift(report, each) }

    found = preparation.drift.along(axis, estimate.imbalance_error)
    report.push("drift {axis.name} {drift_text(found)}")
    spec is_shown = is_shown or found is :shifted(_)
    prove is_shown or shows_no_drift(report, axis)
  }

  warned = warnings.for_preparation(preparation, estimate, session.warnings)
  for done, warning in warned {
    invariant if warned[..done].has(:no_background) { report.has("warning no-background") }
    invariant if warned[..done].has(:drift) { report.has("warning drift") }

    report.push(warning_line(warning))
  }

  others = session.preparations.map(each => each.sample).filter(each => each.prep != prep)
  report.push(next_line(advice.next(tally, estimate, warned, others)))
  prove shows_point(report, estimate.point)
  prove is_shown or every axis: Axis { shows_no_drift(report, axis) }
  report
}

// The state that `lines` reports, as a density matrix. A student may copy this and never read the
// report, so it has the same warnings.
pub fn matrix(rows: [Row], prep: Prep) -> List<Text> {
  claim if timeline.is_in_number_order(rows) {
    is_matrix_true_to(result, timeline.by_the_rules(rows), prep)
  }

  // **The same state.** It's of the point that the report shows.
  claim shows_matrix(result, point_of(rows, prep))

  // **Drift.**
  claim warns_of_drift(result, drifted_in(rows), prep)

  session = Session.of(rows)
  preparation = session.preparation(prep)
  tally = preparation.tally
  estimate = Estimate.of(tally, session.calibration)
  proof totals_count_fates(tally, session.judged)
  entries = Entry.all.map(entry => entry_line(estimate, entry))
  warned = warnings.for_preparation(preparation, estimate, session.warnings)
  report = entries + warned.map(warning => warning_line(warning))
  prove if warned.find(:no_background) is some(at) { report[4 + at] == "warning no-background" }
  prove if warned.find(:drift) is some(at) { report[4 + at] == "warning drift" }
  prove shows_matrix(report, estimate.point)
  report
}

// For the claims, the state that these records give for this preparation.
fn point_of(rows: [Row], prep: Prep) -> Point {
  session = Session.of(rows)
  Estimate.of(Tally.of(session.judged, prep), session.calibration).point
}

// For the claims, the preparations in which these records show a drift.
fn drifted_in(rows: [Row]) -> List<Sample> {
  Session.of(rows).preparations.filter(each => each.drift.has_shift()).map(each => each.sample)
}

// A line for each preparation that a SET names.
pub fn progress(rows: [Row], goal: Target? = none) -> List<Text> {
  claim if timeline.is_in_number_order(rows) {
    lists_preps(result, preps.named(rows), timeline.by_the_rules(rows))
  }

  session = Session.of(rows)
  session.preparations.map(each => progress_line(session, each, goal))
}

fn progress_line(session: Session, preparation: Preparation, goal: Target?) -> Text {
  claim if preparation.tally.adds_up(session.judged) {
    says_used(result, preparation.tally.prep, session.judged)
  }

  tally = preparation.tally
  estimate = Estimate.of(tally, session.calibration)
  warned = warnings.for_preparation(preparation, estimate, session.warnings)
  used = tally.used()
  ending = if goal is some(given) { " {fidelity_line(estimate, given)}" } else { "" }
  prove if tally.adds_up(session.judged) { used == count_used(session.judged, tally.prep) } by {
    totals_count_fates(tally, session.judged)
  }

  "prep {tally.prep} used {used} warnings {warned.size}{ending}"
}

// A record that's lost from the very end can't be noticed until a later one arrives.
fn records_line(rows: [Row]) -> Text {
  highest = rows.last()?.number else 0
  refused = rows.count(row => row.record is none)
  line = "records {rows.size - refused} missing {highest - rows.size}"
  if refused == 0 { line } else { "{line} refused {refused}" }
}

fn counts_line(tally: Tally) -> Text {
  left_out = "moving {tally.moving.counts} unset {tally.unset.counts}"
  line =
    "counts used {tally.used()} dark {tally.dark.counts} {left_out} waiting {tally.waiting.counts}"
  if tally.other == 0 { line } else { "{line} other {tally.other}" }
}

fn background_line(tally: Tally) -> Text {
  if tally.dark.counts == 0 { return "background unknown" }
  dark = Exposure.of(tally.dark)
  "background {(dark.a / dark.seconds).to_fixed(2)} {(dark.b / dark.seconds).to_fixed(2)}"
}

fn detectors_line(estimate: Estimate) -> Text {
  error = estimate.ratio_error else return "detectors unknown"
  "detectors {value_text(estimate.ratio)} +- {error_text(error)}"
}

fn axis_line(estimate: Estimate, axis: Axis) -> Text {
  claim says_coordinate(result, axis, estimate.point.along(axis))
  claim (result == "{axis.name} unknown") == (estimate.point.along(axis) is none)

  coordinate = estimate.point.along(axis) else return "{axis.name} unknown"
  "{axis.name} {coordinate_text(coordinate)} +- {error_text(estimate.axis_error(axis))}"
}

// Halving the error and rounding it up gives just what halving the axis's printed error would.
fn entry_line(estimate: Estimate, entry: Entry) -> Text {
  claim says_entry(result, entry, entry.of_point(estimate.point))
  claim (result == "{entry.label} unknown") == (estimate.point.along(entry.axis) is none)

  value = entry.of_point(estimate.point) else return "{entry.label} unknown"
  error = estimate.axis_error(entry.axis) / 2.0
  "{entry.label} {coordinate_text(value)} +- {error_text(error)}"
}

fn fidelity_line(estimate: Estimate, goal: Target) -> Text {
  claim (result == "fidelity unknown")
    == any axis: Axis { goal.depends_on(axis) and estimate.point.along(axis) is none }

  if not goal.can_judge(estimate.point) { return "fidelity unknown" }
  error = estimate.joint_error(stokes => goal.fidelity(stokes))
  "fidelity {value_text(goal.fidelity(estimate.state.stokes))} +- {error_text(error)}"
}

fn drift_text(found: Drift) -> Text {
  match found {
    :unknown => "unknown"
    :steady => "none"
    :shifted(shift) =>
      "{value_text(shift.change.value)} +- {error_text(shift.change.error())} at {shift.at}"
  }
}

fn warning_line(warning: Warning) -> Text { "warning {warning.word}" }

fn next_line(next: Advice) -> Text {
  match next {
    :measure(:light(setting), reason) => "next {setting.letter} {reason.name}"
    :measure(:dark, reason) => "next DARK {reason.name}"
    :repair => "next REPAIR weak-detector"
  }
}

fn coordinate_text(coordinate: Coordinate) -> Text {
  claim result.bytes == in_decimals(coordinate)

  sign = if coordinate < 0 { "-" } else { "" }
  "{sign}{coordinate.abs() / sphere.radius}.{(coordinate.abs() % sphere.radius).zero_pad(4)}"
}

fn value_text(value: F64) -> Text { value.round_to(4).to_fixed(4) }

// An error is rounded up, and is never shown as less than the last digit.
fn error_text(error: F64) -> Text { (max((error * 10_000.0).ceil(), 1.0) / 10_000.0).to_fixed(4) }
