import ./optics { Setting }
import ./records { Clicks, Count, CountingTime, Record }

test "every coordinate is printed exactly" {
  for units in -10_000..=10_000 {
    expect coordinate_text(units) == (F64(units) / 10_000.0).to_fixed(4)
  }
}

// A count at a setting, or with none a background check.
data Step { setting: Setting?, duration: CountingTime, a: Clicks, b: Clicks }

fn rows_of(steps: [Step]) -> List<Row> {
  var sent = List<Record>(), start = 0
  for step in steps {
    count = Count { start, duration: step.duration, a: step.a, b: step.b }
    if step.setting is some(setting) {
      sent.extend([:set(start, setting), :count(count)])
    } else {
      sent.push(:dark(count))
    }

    start += step.duration
  }

  List.filled_by(sent.size, i => Row { number: i + 1, record: sent[i] })
}

test "whatever was counted, the printed state is possible, and every number is finite" (
  steps: List<Step>,
) {
  report = lines(rows_of(steps), target.parse(["0.1", "0.2", "0.3"]))
  expect report.all(line => not line.contains("NaN") and not line.contains("Infinity"))

  var squares = 0
  for axis in Axis.all {
    line = report.first_where(each => each.starts_with(axis.name)) else panic("each has a line")
    if steps.all(step => step.setting?.axis != axis) { expect line == "{axis.name} unknown" }
    if line.words().list() is [_, value, "+-", _] {
      units = value.replace(".", "").to_int() else panic("it's a number")
      squares += units * units
    }
  }

  expect squares <= 100_000_000
}

test "the fidelity is unknown until every axis that it depends on is known" {
  steps = [Setting.vertical, :right, :diagonal].map(setting => Step {
    setting,
    duration: 1000,
    a: 500,
    b: 500,
  })

  (goal, needed) = each(("H", 1), ("0.6 0 0.8", 2), ("A", 3), ("0.5 0 0", 3))
  for measured in 0..=3 {
    report = lines(rows_of(steps[..measured]), target.parse(goal.words().list()))
    expect report.has("fidelity unknown") == (measured < needed)
  }
}
