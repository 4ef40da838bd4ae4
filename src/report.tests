import ./lab { FewPreps, Lab, Light, light_levels }
import ./printed { measure, printed, units_of, warnings_in }
import ./records { Clicks, Count, Record }
import ./steps { Step, counted, numbered, report_on, rows_of, steps_in }

test "every coordinate is printed exactly" {
  for units in -10_000..=10_000 {
    expect coordinate_text(units) == (F64(units) / 10_000.0).to_fixed(4)
  }
}

test "whatever was counted, the printed state is possible, and every number is finite" (
  steps: List<Step>,
  prep: FewPreps,
) {
  report = lines(rows_of(steps), prep, target.parse(["0.1", "0.2", "0.3"]))
  expect report.all(line => not line.contains("NaN") and not line.contains("Infinity"))

  var squares = 0
  for axis in Axis.all {
    if steps.all(step => step.setting?.axis != axis or step.prep != prep) {
      expect report.has("{axis.name} unknown")
    }

    if printed(report, axis.name) is some(shown) { squares += shown.units * shown.units }
  }

  expect squares <= 100_000_000
}

test "the fidelity is unknown until every axis that it depends on is known" {
  steps = counted("V 500 500, R 500 500, D 500 500")
  (goal, needed) = each(("H", 1), ("0.6 0 0.8", 2), ("A", 3), ("0.5 0 0", 3))
  for measured in 0..=3 {
    report = lines(rows_of(steps[..measured]), prep: 1, target.parse(goal.words().list()))
    expect report.has("fidelity unknown") == (measured < needed)
  }
}

test "each axis is printed with its own error, and the fidelity with the target's" {
  steps = counted("H 100 100, V 100 100, D 2500 2500, A 2500 2500, R 625 625, L 625 625")
  report = lines(rows_of(steps), prep: 1, target.parse(["R"]))

  // An axis's error is one over the root of its clicks, and the fidelity is (1 + s3) / 2.
  for (label, expected) in [("s1", 0.05), ("s2", 0.01), ("s3", 0.02), ("fidelity", 0.01)] {
    expect (measure(report, label).error() / expected - 1.0).abs() < 0.1
  }
}

test "a background with no clicks is zero, and one that wasn't checked is unknown" {
  expect report_on(counted("DARK 0 0")).has("background 0.00 0.00")
  expect report_on(counted("H 100 100, V 100 100")).has("background unknown")
}

test "the clicks of counts that were left out change nothing in a report" (a: Clicks, b: Clicks) {
  expect report_with_left_out(a, b) == report_with_left_out(0, 0)
  expect report_with_left_out(a, b).has("counts used 2 dark 1 moving 2 unset 1 waiting 1")
}

fn report_with_left_out(a: Clicks, b: Clicks) -> List<Text> {
  spoiled = Count { start: 0, duration: 10, a, b }
  good = Count { start: 0, duration: 10, a: 700, b: 300 }
  sent: List<Record> = [
    :count(spoiled),
    :dark(Count { start: 10, duration: 10, a: 7, b: 3 }),
    :set(20, :horizontal, 1),
    :count(Count { ..good, start: 20 }),
    :count(Count { ..good, start: 30 }),
    :move(45),
    :count(Count { ..spoiled, start: 40 }),
    :dark(Count { ..spoiled, start: 50 }),
    :set(60, :horizontal, 1),
  ]
  after_a_loss = Row { number: sent.size + 2, record: :count(Count { ..spoiled, start: 60 }) }
  rows = numbered(sent) + [after_a_loss]
  lines(rows, prep: 1, target.parse(["H"]))
}

test "the list repeats each preparation's own report, and all have one background and ratio" (
  counts: List<(Setting?, FewPreps, Light, Light)>,
  has_target: Bool,
) {
  set_time_limit(120s)
  steps = counts.map(((setting, prep, a, b)) => Step {
    setting,
    duration: 1000,
    a: light_levels[a],
    b: light_levels[b],
    prep,
  })

  rows = rows_of(steps)
  goal = if has_target { target.parse(["D"]) } else { none }
  var expected = List<Text>(), shared = Set<List<Text>>()
  for prep in 1..=3 {
    used = steps.count(step => step.setting is not none and step.prep == prep)
    if used == 0 { continue }
    report = lines(rows, prep, goal)
    ending = if has_target { " {report[7]}" } else { "" }
    expected.push("prep {prep} used {used} warnings {warnings_in(report).size}{ending}")
    of_session =
      warnings_in(report).filter(word => word is not "outside-sphere" | "no-background" | "drift")
    shared.add(of_session + report[2..4])
  }

  expect progress(rows, goal) == expected
  expect shared.size <= 1
}

// ## The density matrix

// Compares a matrix with what a student would work out by hand from the printed report.
fn check_matrix(rows: [Row], prep: Prep) {
  (report, answer) = (lines(rows, prep), matrix(rows, prep))
  by_hand = [
    ("hh", 1, 10_000, 1),
    ("vv", 1, 10_000, -1),
    ("hv-real", 2, 0, 1),
    ("hv-imag", 3, 0, -1),
  ]
  var values = List<Int?>()
  for i, (label, axis, offset, sign) in by_hand {
    entry = printed([answer[i]], label)
    values.push(entry?.units)
    if printed([report[3 + axis]], "s{axis}") is some(stokes) {
      expect entry is some(shown)
        and (2 * shown.units - (offset + sign * stokes.units)).abs() <= 1
        and shown.error_units == (stokes.error_units + 1) / 2
    } else {
      expect entry is none
    }
  }

  // It's possible if the unknown entries are those of unpolarized light.
  (hh, vv) = (values[0] else 5000, values[1] else 5000)
  (real, imag) = (values[2] else 0, values[3] else 0)
  expect hh + vv == 10_000 and hh * vv >= real * real + imag * imag
  expect answer[4..] == report.filter(line => line.starts_with("warning "))
}

test "whatever was counted, the matrix is possible, and has the report's state and warnings" (
  steps: List<Step>,
  prep: FewPreps,
) {
  set_time_limit(120s)
  check_matrix(rows_of(steps), prep)
}

test "so it is for a pure state in any direction, in dim light or bright" (
  raw: [i8; 3],
  level: Light,
  prep: FewPreps,
) {
  set_time_limit(120s)
  direction = sphere.per_axis(i => F64(raw[i]))
  stokes = sphere.per_axis(i => direction[i] / max(sphere.length(direction), 1.0))
  bench = Lab { stokes, brightness: [1e2, 1e4, 1e7, 1e11][level] }
  other = Lab { stokes: [0.3, 0.0, 0.0] }
  steps = steps_in(1, other, [:horizontal, :vertical]) + steps_in(2, bench, lab.everything)
  check_matrix(rows_of(steps), prep)
}

test "half an error is half of the printed one, rounded up, even at the edge of a digit" {
  for units in 0..=20_000 {
    edge = F64(units) / 10_000.0
    for error in [edge, edge * (1.0 - F64.epsilon()), edge * (1.0 + F64.epsilon()), edge + 5e-5] {
      expect units_of(error_text(error / 2.0)) == (units_of(error_text(error)) + 1) / 2
    }
  }
}
