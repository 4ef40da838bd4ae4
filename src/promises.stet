// What a report's lines have to say, for claims to use.
part of report

// The rules in NOTES.md, as a student reads them. `fates` is each of the session's counts, and
// `prep` is the preparation that's reported on.
pub spec fn is_true_to(report: [Text], fates: [Judged], prep: Prep, goal: Target?) -> Bool {
  report.size >= 8
    // **Moving** and **once.** Each count is tallied under its fate.
    and says_counts(report[1], fates, prep)
    // **The sphere.** Every Point is within it.
    and (any point: Point { shows_point(report, point) })
    // **The background.**
    and warns_if_unchecked(report, fates)
    // **Unknown.**
    and says_fidelity(report, goal)
    and every axis: Axis {
      is_measured(axis, fates, prep)
        or (report[4 + Int(axis)] == "{axis.name} unknown"
          and report.has("drift {axis.name} unknown"))
    }
}

// The same rules, for a density matrix.
pub spec fn is_matrix_true_to(matrix: [Text], fates: [Judged], prep: Prep) -> Bool {
  matrix.size >= 4
    // **The sphere.** density.stet shows that every Point's matrix is possible.
    and (any point: Point { shows_matrix(matrix, point) })
    // **The background.**
    and (count_with(fates, :dark) > 0
      or matrix.has("warning no-background")
      or every entry: Entry { matrix[Int(entry)] == "{entry.label} unknown" })
    // **Unknown.**
    and every entry: Entry {
      is_measured(entry.axis, fates, prep) or matrix[Int(entry)] == "{entry.label} unknown"
    }
}

// Each of these preparations has its line, in turn, and there's no other.
pub spec fn lists_preps(list: [Text], named: [Prep], fates: [Judged]) -> Bool {
  list.size == named.size and every i in 0..list.size { says_used(list[i], named[i], fates) }
}

spec fn says_used(line: Text, prep: Prep, fates: [Judged]) -> Bool {
  "prep {prep} used {count_used(fates, prep)} warnings ".bytes.is_prefix_of(line.bytes)
}

// The fidelity is unknown just if it depends on an axis that's shown as unknown.
spec fn says_fidelity(report: [Text], goal: Target?) -> Bool {
  given = goal else return true
  report.size >= 8
    and (report[7] == "fidelity unknown") == any axis: Axis {
      given.depends_on(axis) and report[4 + Int(axis)] == "{axis.name} unknown"
    }
}

// No coordinate is shown without a warning, unless a background check was used.
spec fn warns_if_unchecked(report: [Text], fates: [Judged]) -> Bool {
  report.size >= 7
    and (count_with(fates, :dark) > 0
      or report.has("warning no-background")
      or every axis: Axis { report[4 + Int(axis)] == "{axis.name} unknown" })
}

// There's a warning if this preparation is among those that drifted, or if one of them has a pair.
spec fn warns_of_drift(answer: [Text], drifted: [Sample], prep: Prep) -> Bool {
  answer.has("warning drift")
    or every sample in drifted { sample.prep != prep and not sample.has_any_pair() }
}

spec fn shows_drift(report: [Text]) -> Bool {
  any axis: Axis { not shows_no_drift(report, axis) }
}

spec fn shows_no_drift(report: [Text], axis: Axis) -> Bool {
  report.has("drift {axis.name} none") or report.has("drift {axis.name} unknown")
}

spec fn says_drift(report: [Text], axis: Axis, found: Drift) -> Bool {
  match found {
    :unknown => report.has("drift {axis.name} unknown")
    :steady => report.has("drift {axis.name} none")
    :shifted(_) => true
  }
}

// These are the two warnings that a rule promises.
spec fn has_warnings(answer: [Text], warned: [Warning]) -> Bool {
  (not warned.has(:no_background) or answer.has("warning no-background"))
    and (not warned.has(:drift) or answer.has("warning drift"))
}

spec fn says_counts(line: Text, fates: [Judged], prep: Prep) -> Bool {
  used = count_used(fates, prep)
  other = fates.count(each => each.fate is :light(_, used_for) and used_for != prep)
  dark = count_with(fates, :dark)
  moving = count_with(fates, :moving)
  unset = count_with(fates, :unset)
  waiting = count_with(fates, :waiting)
  start = "counts used {used} dark {dark} moving {moving} unset {unset} waiting {waiting}"
  line == if other == 0 { start } else { "{start} other {other}" }
}

spec fn says_totals(line: Text, tally: Tally) -> Bool {
  used = tally.light.sum(total => total.counts)
  start = "counts used {used} dark {tally.dark.counts} moving {tally.moving.counts} unset {tally.unset.counts} waiting {tally.waiting.counts}"
  line == if tally.other == 0 { start } else { "{start} other {tally.other}" }
}

spec fn count_used(fates: [Judged], prep: Prep) -> Int {
  fates.count(each => each.fate is :light(_, used_for) and used_for == prep)
}

spec fn count_with(fates: [Judged], fate: Fate) -> Int { fates.count(each => each.fate == fate) }

spec fn is_measured(axis: Axis, fates: [Judged], prep: Prep) -> Bool {
  any each in fates {
    each.fate is :light(setting, used_for) and used_for == prep and setting.axis == axis
  }
}

spec fn shows_point(report: [Text], point: Point) -> Bool {
  report.size >= 7 and every axis: Axis {
    says_coordinate(report[4 + Int(axis)], axis, point.coordinates[Int(axis)])
  }
}

spec fn says_coordinate(line: Text, axis: Axis, coordinate: Coordinate?) -> Bool {
  opaque
  units = coordinate else return line == "{axis.name} unknown"
  ("{axis.name} ".bytes + in_decimals(units) + " +- ".bytes).is_prefix_of(line.bytes)
}

spec fn shows_matrix(matrix: [Text], point: Point) -> Bool {
  matrix.size >= 4
    and every entry: Entry { says_entry(matrix[Int(entry)], entry, entry.of_point(point)) }
}

spec fn says_entry(line: Text, entry: Entry, value: Coordinate?) -> Bool {
  opaque
  units = value else return line == "{entry.label} unknown"
  ("{entry.label} ".bytes + in_decimals(units) + " +- ".bytes).is_prefix_of(line.bytes)
}

// Spells out a number of ten-thousandths.
spec fn in_decimals(units: Int) -> [u8] {
  size = if units < 0 { -units } else { units }
  digits = [
    digit(size / 10_000),
    '.',
    digit(size / 1000),
    digit(size / 100),
    digit(size / 10),
    digit(size),
  ]
  if units < 0 { ['-'] + digits } else { digits }
}

spec fn digit(number: Int) -> u8 { u8(48 + number.floor_mod(10)) }

// The state that these records give for this preparation.
fn point_of(rows: [Row], prep: Prep) -> Point {
  session = Session.of(rows)
  Estimate.of(Tally.of(session.judged, prep), session.calibration).point
}

// The preparations in which these records show a drift.
fn drifted_in(rows: [Row]) -> List<Sample> {
  claim every sample in result {
    any each in Session.of(rows).preparations {
      each.drift.has_shift() and identical(each.sample, sample)
    }
  }

  claim every each in Session.of(rows).preparations {
    if each.drift.has_shift() {
      any sample in result { identical(each.sample, sample) }
    }
  }

  Session.of(rows).preparations.filter(each => each.drift.has_shift()).map(each => each.sample)
}
