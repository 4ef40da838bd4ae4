// The warning of drift is tested with the rest of drift, in drift.tests.
import random
import ./lab {
  Doublings, FewPreps, Glare, Lab, Light, Tenths, efficiency_of, everything, judged, light_levels,
  state_of,
}
import ./optics { Setting }
import ./preps
import ./printed { warnings_in }
import ./report { lines, matrix, progress }
import ./sample { Sample }
import ./sphere
import ./steps {
  Step, after_dark, all_warnings, counted, noisy_steps, report_on, rows_of, step_of, steps_in,
}
import ./tally { Tally }

// The warnings that these totals call for, in a session that has no other preparation. With no
// counts to go through, there's no drift or change of background.
pub fn warnings_for(tally: Tally) -> List<Warning> {
  calibration = Calibration.of([Sample.of(tally)])
  preparation = Preparation.of(tally, judged: [], calibration.ratio())
  of_session = for_session(judged: [], [preparation], calibration)
  for_preparation(preparation, Estimate.of(tally, calibration), of_session)
}

fn lab_along(axis: Axis, tenths: Int, brightness: F64, glare: Glare) -> Lab {
  background = brightness * F64(glare) / 10.0
  Lab {
    stokes: sphere.per_axis(i => if Axis.all[i] == axis { F64(tenths) / 10.0 } else { 0.0 }),
    brightness,
    background: (background, background),
  }
}

// ## A sound bench

test "a working bench gets no warning, even with a pure state and a bright background" {
  stokes = each([1.0, 0.0, 0.0], [0.6, 0.0, -0.8], [0.0, 0.0, 0.0])
  bench = Lab { stokes, brightness: 5000.0, background: each((0.0, 0.0), (900.0, 300.0)) }
  var rng = random.new(each(0..10))
  counts = everything[..].map(setting => bench.noisy(setting, 0, edit rng))
  expect warnings_for(Tally.of(counts, prep: 1)) == []
}

test "a background that was checked only briefly causes no warning, even if the check was unlucky" {
  stokes = each([1.0, 0.0, 0.0], [0.0, 0.0, 0.0])
  bench = Lab { stokes, brightness: 20_000.0, background: (2500.0, 2500.0) }
  (a, b) = each((2350, 2500), (2650, 2500), (2500, 2350), (2500, 2650))  // three errors out
  counts = everything[..6].map(setting => bench.exact(setting, seconds: 1000))
  expect warnings_for(Tally.of(counts + [judged(none, 0, 1, a, b)], prep: 1)) == []
}

test "a steady bench in dim light isn't told to repair a detector that works" {
  steps = counted("DARK 100 100, H 300 180, V 300 180, H/2 420 132, V/2 180 228")
  expect all_warnings(steps) == ["", ""]
  expect report_on(steps, each(1, 2)).last() == "next D unmeasured"
}

test "nor is it told that its only pair disagrees" {
  steps = counted("DARK 10000ms 903 1241, H 5000ms 908 849, V 500ms 34 173")
    + counted("D 500ms 86 92, R 5000ms 758 1097")
  expect all_warnings(steps) == [""]
}

fn blames_the_bench(report: [Text]) -> Bool {
  warnings_in(report).any(word => word.starts_with("weak-detector") or word == "pairs-disagree")
}

test "with random clicks, at most one in a hundred such sessions blames the bench" {
  set_time_limit(120s)
  first = Lab {
    stokes: [0.0, 0.0, 0.0],
    brightness: 400.0,
    efficiency: (1.0, 0.4),
    background: (100.0, 100.0),
  }

  second = Lab { ..first, stokes: [0.6, 0.0, 0.0] }
  var rng = random.new(4), blamed = 0
  for _ in 0..500 {
    steps = noisy_steps(1, first, [none, :horizontal, :vertical], edit rng)
      + noisy_steps(2, second, [:horizontal, :vertical], edit rng)
    if blames_the_bench(matrix(rows_of(steps), prep: 1)) { blamed += 1 }
  }

  expect blamed <= 5
}

// Every dimness is tried, since the doubtful ones are those that only just fail to show the ratio.
test "steady states and detectors within a factor of three never get the blame, however dim" (
  states: [[Tenths; 3]; 3],
  pairs: List<(FewPreps, Axis, Doublings, Doublings)>,
  imbalance: Tenths,
  glare: Glare,
  dark_doublings: Doublings,
) {
  set_time_limit(120s)
  for dimness in 0..24 {
    bench = Lab {
      stokes: [0.0, 0.0, 0.0],
      brightness: 10_000.0 * 0.7.powi(dimness),
      efficiency: efficiency_of(imbalance),
      background: (30.0 * F64(glare), 30.0 * F64(glare)),
    }

    var steps: List<Step> = [step_of(bench.exact(none, 2.pow(dark_doublings)))]
    for (prep, axis, doublings, other_doublings) in pairs {
      prepared = Lab { ..bench, stokes: state_of(states[prep - 1]) }
      steps.push(step_of(prepared.exact(axis.settings().0, 2.pow(doublings)), prep))
      steps.push(step_of(prepared.exact(axis.settings().1, 2.pow(other_doublings)), prep))
    }

    rows = rows_of(steps)
    expect not blames_the_bench(matrix(rows, preps.latest(rows)))
  }
}

// ## outside-sphere and pairs-disagree

test "light can't be both horizontal and diagonal" {
  first = Lab { stokes: [1.0, 0.0, 0.0] }
  second = Lab { stokes: [0.0, 1.0, 0.0] }
  expect warnings_for(Tally.of([first.exact(:horizontal), second.exact(:diagonal)], prep: 1))
    == [:outside_sphere, :no_background]
}

test "a change between opposite settings is noticed" {
  bench = Lab { stokes: [0.3, 0.0, 0.0] }
  knocked = Lab { stokes: [0.4, 0.0, 0.0] }
  counts = [
    bench.exact(:right),
    bench.exact(:left),
    bench.exact(:horizontal),
    knocked.exact(:vertical),
  ]
  expect warnings_for(Tally.of(counts, prep: 1)) == [:pairs_disagree, :no_background]
}

test "a knock between opposite settings is noticed, even if the state had been pure" {
  background = each((0.0, 0.0), (100.0, 40.0))
  bench = Lab { stokes: [1.0, 0.0, 0.0], brightness: 20_000.0, background }
  knocked = Lab { ..bench, stokes: [0.5, 0.0, 0.0] }
  counts = [bench.exact(none), bench.exact(:horizontal)]
    + everything[1..6].map(setting => knocked.exact(setting))
  expect warnings_for(Tally.of(counts, prep: 1)) == [:pairs_disagree]
}

test "a detector that dies between opposite settings is noticed" {
  bench = Lab { stokes: [0.0, 0.0, 0.0] }
  broken = Lab { ..bench, efficiency: (0.6, 0.0) }
  counts = everything[..5].map(setting => bench.exact(setting)) + [broken.exact(:left)]
  expect warnings_for(Tally.of(counts, prep: 1)) == [:pairs_disagree, :no_background]
}

test "a change between opposite settings gets a warning, from any state to any other" (
  axis: Axis,
  before: Tenths,
  after: Tenths,
  glare: Glare,
) {
  set_time_limit(120s)
  first = lab_along(axis, before, 1_000_000.0, glare)
  second = lab_along(axis, after, 1_000_000.0, glare)
  counts = everything[..].map(setting => {
    if setting == axis.settings().0 { first.exact(setting) } else { second.exact(setting) }
  })

  expect warnings_for(Tally.of(counts, prep: 1)).is_empty() == (before == after)
}

// ## weak-detector

test "a dead detector is named" {
  bench = Lab { stokes: [0.3, -0.5, 0.4], background: (60.0, 25.0) }
  expect warnings_for(Lab { ..bench, efficiency: (0.0, 0.5) }.tally(everything)) == [:weak_a]
  expect warnings_for(Lab { ..bench, efficiency: (0.5, 0.0) }.tally(everything)) == [:weak_b]
}

test "a dead detector is named in dim light, and over a bright background" {
  (brightness, background) = each((200.0, (0.0, 0.0)), (2000.0, (1000.0, 1000.0)))
  bench = Lab { stokes: [0.0, 0.0, 0.0], brightness, efficiency: (1.0, 0.0), background }
  expect warnings_for(bench.tally([none, :horizontal, :vertical, :diagonal])) == [:weak_b]
}

test "a dead detector at 1,000 clicks a second over 100 of background still leads to a repair" {
  (list, name) = each(("H 600 100, V 600 100", "B"), ("H 100 600, V 100 600", "A"))
  expect all_warnings(after_dark(list)) == ["weak-detector {name}"]
  expect report_on(after_dark(list)).last() == "next REPAIR weak-detector"
}

test "a weak detector is named in every preparation, but an impossible state only in its own" {
  bench = Lab { stokes: [0.0, 0.0, 0.0] }
  dead = steps_in(1, Lab { ..bench, efficiency: (0.6, 0.0) }, [none, :horizontal, :vertical])
  report = lines(rows_of(dead + steps_in(2, bench, [:right])), prep: 2)
  expect warnings_in(report) == ["weak-detector B"] and report.last() == "next REPAIR weak-detector"

  impossible = steps_in(1, Lab { stokes: [1.0, 1.0, 0.0] }, [:horizontal, :diagonal])
  rows = rows_of(impossible + steps_in(2, Lab { ..bench, brightness: 0.0 }, [:right]))
  expect warnings_in(lines(rows, prep: 1)) == ["outside-sphere", "no-background"]
  expect warnings_in(lines(rows, prep: 2)) == []
}

test "each detector is named if it was dead in some preparation" {
  steps = after_dark("H 5100 100, V 5100 100, D/2 100 5100, A/2 100 5100")
  warned = "weak-detector A, weak-detector B, one-pair"
  expect all_warnings(steps) == [warned, warned]
  expect report_on(steps, each(1, 2)).last() == "next REPAIR weak-detector"
}

// Along the axis of a pure state, a dead detector can't be told from a source that went out.
type MixedTenths = Int where -6 <= it <= 6
type ManyDoublings = Int where 0 <= it <= 12

test "one pair of opposite settings names a dead detector, if the other clearly sees light" (
  axis: Axis,
  tenths: MixedTenths,
  doublings: ManyDoublings,
  glare: Glare,
  is_a_dead: Bool,
) {
  set_time_limit(120s)

  // In more glare, it takes more light to stand out.
  brightness = (100.0 + 200.0 * F64(glare)) * 2.0.powi(doublings)
  efficiency = if is_a_dead { (0.0, 1.0) } else { (1.0, 0.0) }
  bench = Lab { ..lab_along(axis, tenths, brightness, glare), efficiency }
  (positive, negative) = axis.settings()
  expect warnings_for(bench.tally([none, positive, negative]))
    == [if is_a_dead { :weak_a } else { :weak_b }]
}

// ## no-background and one-pair

test "a state with no background check is warned of, and so is a ratio from one pair" {
  steps = counted("H 10100 100, V 100 10100, DARK 100 100")
  before = report_on(steps[..2])
  expect before.has("s1 0.9804 +- 0.0014")
  expect before.last_items(3) == ["warning no-background", "warning one-pair", "next D unmeasured"]

  after = report_on(steps)
  expect after.has("detectors unknown") and warnings_in(after) == []

  dim = report_on(counted("H 2 1"))
  expect dim[4..7] == ["s1 unknown", "s2 unknown", "s3 unknown"] and warnings_in(dim) == []
}

test "no-background and one-pair follow any faults, just when the report's lines call for them" (
  at_settings: [(Light, Light)?; 6],
  has_dark: Bool,
) {
  set_time_limit(120s)
  var steps = if has_dark { counted("DARK 2 2") } else { [] }
  for i, setting in Setting.all {
    if at_settings[i] is some((a, b)) {
      steps.push(Step { setting, duration: 1000, a: light_levels[a], b: light_levels[b] })
    }
  }

  report = report_on(steps)
  known = [0, 1, 2].filter(i => not report.has("s{i + 1} unknown"))
  pairs = [0, 2, 4].count(i => at_settings[i..i + 2].all(at => at is some((2 | 3, 2 | 3))))
  var expected = warnings_in(report).filter(word => word is not "no-background" | "one-pair")
  if report.has("background unknown") and known.size > 0 { expected.push("no-background") }
  if not report.has("detectors unknown") and pairs < 2 { expected.push("one-pair") }
  expect warnings_in(report) == expected
}

test "a knock within the only pair is warned of, and a second pair shows it" {
  steps =
    counted("DARK 10000ms 0 0, H 5000 5000, V 1000 9000, D 5000 5000, R 5000 5000, A 5000 5000")
  before = report_on(steps[..5])
  expect before.has("s2 0.4994 +- 0.0103")
  expect warnings_in(before) == ["one-pair"] and before.last() == "next A precision"

  after = report_on(steps)
  expect warnings_in(after) == ["pairs-disagree"] and after.last() == "next L unmeasured"
}

test "one axis in two preparations makes two pairs, unless the source was off in one" {
  bench = Lab { stokes: [0.3, 0.0, 0.0] }
  (brightness, expected) = each((5000.0, ""), (0.0, "one-pair"))
  steps = steps_in(1, bench, [none, :horizontal, :vertical])
    + steps_in(2, Lab { ..bench, brightness }, [:horizontal, :vertical])
  expect warnings_in(report_on(steps, each(1, 2))).join(" ") == expected
}

test "one-pair stays after a second pair that can't show the ratio" {
  knocked = "H 5100 5100, V 1100 9100, D 5100 5100, R 5100 5100"
  pure = "{knocked}, H/2 10100 100, V/2 100 10100"
  expect all_warnings(after_dark(pure)) == ["one-pair", "one-pair"]
  expect all_warnings(after_dark("{pure}, D/2 5100 5100, A/2 5100 5100"))
    == ["pairs-disagree", "pairs-disagree"]
  expect all_warnings(after_dark("{knocked}, A 100 100")) == ["one-pair"]
}

test "a second pair checks the first from ten clicks in each place, and not from nine" {
  first = "DARK 10000ms 0 0, H 500 500, V 500 500"
  second = each("D 9 10, A 10 10", "D 10 9, A 10 10", "D 10 10, A 9 10", "D 10 10, A 10 9")
  expect all_warnings(counted("{first}, {second}")) == ["one-pair"]
  expect all_warnings(counted("{first}, D 10 10, A 10 10")) == [""]
}

// A knock within the first pair makes equal detectors look unequal. The second pair is steady, but
// its state may be pure, and the source may be off at either setting.
test "no second pair takes away all warning of a ratio that's wrong" (
  tenths: Tenths,
  is_on: (Bool, Bool),
  prep: FewPreps,
  glare: Glare,
) {
  set_time_limit(120s)
  bench = Lab {
    stokes: [0.0, 0.0, 0.0],
    efficiency: (1.0, 1.0),
    background: (100_000.0 * F64(glare), 100_000.0 * F64(glare)),
  }

  var steps = steps_in(1, bench, [none, :horizontal])
    + steps_in(1, Lab { ..bench, stokes: [0.8, 0.0, 0.0] }, [:vertical])
  for (setting, has_source) in [(Setting.diagonal, is_on.0), (Setting.antidiagonal, is_on.1)] {
    brightness = if has_source { bench.brightness } else { 0.0 }
    second = Lab { ..bench, stokes: [0.0, F64(tenths) / 10.0, 0.0], brightness }
    steps.append(steps_in(prep, second, [setting]))
  }

  can_check = is_on.0 and is_on.1 and tenths.abs() < 10
  for warned in all_warnings(steps) {
    // The wrong ratio may also put the state outside the sphere.
    expect warned.trim_prefix("outside-sphere, ")
      == if can_check { "pairs-disagree" } else { "one-pair" }
  }
}

test "one-pair goes when a pure pair turns the detectors back to unknown" {
  steps = counted("DARK 100 100, H 300 180, V 300 180, H/2 500 100, V/2 100 260")
  expect report_on(steps[..3]).has("detectors 0.4374 +- 0.0701")
  expect all_warnings(steps[..3]) == ["one-pair"]
  expect report_on(steps).has("detectors unknown") and all_warnings(steps) == ["", ""]
}

test "an hour with the source off undoes an axis, and its pair no longer checks the ratio" {
  steps = after_dark("H 8100 1100, V 2100 4100, D 5100 2600, A 5100 2600")
  expect report_on(steps).has("s1 0.6000 +- 0.0071") and all_warnings(steps) == [""]

  blurred = steps + counted("H 3600000ms 360000 360000")
  expect report_on(blurred)[4..6] == ["s1 unknown", "s2 0.0000 +- 0.0090"]
  expect all_warnings(blurred) == ["one-pair"]
}

// ## background-changed

test "a background that changed is warned of after one-pair, and is still pooled" {
  steps = counted("DARK 100 60, H 2600 2560, DARK 120 50, DARK 1520 1210, V 2600 2560")
  before = report_on(steps[..3])
  expect before.has("background 110.00 55.00") and warnings_in(before) == []

  after = report_on(steps[..4])
  expect after.has("background 580.00 440.00")
  expect warnings_in(after) == ["background-changed"] and after.last() == "next D unmeasured"
  expect warnings_in(report_on(steps)) == ["one-pair", "background-changed"]
}

test "a background that changed alters no other line of a report" {
  light = Setting.all[..].flat_map(setting => counted("{setting.letter} 2600 2560"))
  changed = report_on(light + counted("DARK 100 60, DARK 1500 1200"))
  steady = report_on(light + counted("DARK 800 630, DARK 800 630"))
  expect changed.has("warning background-changed")
  expect changed.filter(line => line != "warning background-changed") == steady
}

test "drift comes after one-pair and a background that changed" {
  steps = after_dark("H 5100 5100, V 5100 5100, H 8100 2100, DARK 400 100")
  report = report_on(steps)
  expect report.has("background 127.27 100.00") and report.last() == "next D unmeasured"
  expect all_warnings(steps) == ["one-pair, background-changed, drift"]
  expect progress(rows_of(steps)) == ["prep 1 used 3 warnings 3"]
}
