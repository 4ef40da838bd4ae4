import random
import ./lab { FewPreps, Lab, Tenths, judged }
import ./preps
import ./printed { measure }
import ./report { lines, matrix }
import ./steps {
  Step, after_dark, all_warnings, counted, report_on, rows_of, step_of, steps_in, usual_dark,
}
import ./tally { Tally }

const bench = Lab { stokes: [0.3, -0.5, 0.4], brightness: 2000.0, background: (60.0, 25.0) }

fn along_s1(counts: [Judged], ratio: F64) -> Drift {
  Search.of(counts, Sample.of(Tally.of(counts, prep: 1)), ratio).along(:s1, imbalance_error: 0.0)
}

// Makes a count each second, after ten of background, and looks for drift along s1.
fn watch(seconds: Int, seed: Int, at: fn(Int) -> (Lab, Setting)) -> Drift {
  var rng = random.new(seed), counts = List<Judged>()
  for second in 0..10 { counts.push(at(0).0.noisy(none, second, edit rng)) }
  for second in 0..seconds {
    (lab, setting) = at(second)
    counts.push(lab.noisy(setting, 10 + second, edit rng))
  }

  // The counts needn't be in order.
  along_s1(counts.reversed(), ratio: 0.5)
}

test "a knock is found, with its size, its sign and its time" {
  setting = each(Setting.horizontal, :vertical)
  knocked = Lab { ..bench, stokes: [0.5, -0.5, 0.4] }
  drift = watch(60, 1, second => (if second < 40 { bench } else { knocked }, setting))
  expect drift is :shifted(shift)
    and shift.at == 50_000
    and (shift.change.value - 0.2).abs() < 0.03
    and 0.007 < shift.change.error() < 0.011
}

test "a slow slide is found, and so is an excursion that comes back" {
  slide =
    watch(90, 2, second => (Lab { ..bench, stokes: [-0.002 * F64(second), 0.0, 0.0] }, :horizontal))
  expect slide is :shifted(shift) and shift.change.value < 0.0

  away = Lab { ..bench, stokes: [0.6, 0.0, 0.0] }
  expect watch(90, 3, second => (if second / 30 == 1 { away } else { bench }, :horizontal))
    is :shifted(_)
}

test "a change is found on coming back to a setting" {
  knocked = Lab { ..bench, stokes: [0.0, -0.5, 0.4] }
  drift = watch(7, 4, second => (if second < 3 { bench } else { knocked }, Setting.all[second % 6]))
  expect drift is :shifted(shift) and shift.at == 16_000
}

test "noise, a fading source and changes of setting aren't drift" {
  stokes = each([0.3, -0.5, 0.4], [0.998, 0.0, 0.0], [1.0, 0.0, 0.0])
  background = each((0.0, 0.0), (200.0, 20.0))
  drift = watch(100, each(0..20), second => {
    lab = Lab { stokes, background, brightness: 1000.0 - 9.0 * F64(second) }
    (lab, if second / 20 % 2 == 0 { :horizontal } else { :vertical })
  })

  expect drift is :steady
}

test "a few stray clicks in a dark detector aren't drift" {
  counts = [judged(:horizontal, 0, 1, 1000, 3), judged(:horizontal, 1, 9000, 9_000_000, 0)]
  expect along_s1(counts, ratio: 1.0) is :steady
}

test "drift is unknown until a setting has been counted twice" {
  expect watch(6, 5, second => (bench, Setting.all[second])) is :unknown
}

// ## A drift's error

test "a drift's error includes the doubt about the detectors" {
  // s1 goes from 0.8 to 0.9. B is half as efficient as A, which nothing has shown yet.
  report = report_on(counted("DARK 10000ms 0 0, H 900000 50000, H 950000 25000"))
  shift = measure(report, "drift s1")
  expect (shift.value() - 0.1).abs() < 2.0 * shift.error() and shift.error() < 0.05
}

type Luck = Int where -1 <= it <= 1  // in standard errors

// The light is counted for so long that the doubts about the corrections are all that's left.
test "a drift's error covers its true size, whatever the corrections were unsure of" (
  before: Tenths,
  after: Tenths,
  imbalance: Tenths,
  dark_luck: (Luck, Luck),
  is_vertical: Bool,
  has_pair: Bool,
) {
  set_time_limit(120s)
  if before == after { return }
  first = Lab {
    stokes: [F64(before) / 10.0, 0.0, 0.0],
    brightness: 20_000.0,
    efficiency: (0.5, 0.5 * (F64(imbalance) / 20.0).exp()),
    background: (2500.0, 2500.0),
  }

  second = Lab { ..first, stokes: [F64(after) / 10.0, 0.0, 0.0] }
  setting: Setting = if is_vertical { :vertical } else { :horizontal }
  var counts: List<Judged> = [
    judged(none, 0, 1, 2500 + 50 * dark_luck.0, 2500 + 50 * dark_luck.1),
    first.exact(setting, 10_000),
    second.exact(setting, 10_000),
  ]
  if has_pair {
    counts.extend([second.exact(:right, 10_000), second.exact(:left, 10_000)])
  }

  shift = measure(report_on(counts.map(each => step_of(each))), "drift s1")
  truth = F64(after - before) / 10.0
  expect (shift.value() - truth).abs() < 2.5 * shift.error()

  // Nor is it wider than it has to be. A factor of 1.65 either way is a little over half the size.
  expect shift.error() < shift.value().abs() * (if has_pair { 0.05 } else { 0.6 })
}

// ## The warning

test "drift in a preparation with pairs is warned of in a steady one, whose state it spoils" {
  before = "H 5100 5100, D 5100 5100"
  steps = after_dark("{before}, H 8100 2100, D 8100 2100, V 2100 8100, A 2100 8100, R/2 5100 5100")
  expect all_warnings(steps) == ["drift", "drift"]
  steady = report_on(steps, prep: 2)
  expect steady.has("s3 0.1894 +- 0.0112") and steady.last() == "next H unmeasured"

  apart = "H/3 8100 2100, D/3 8100 2100, V/3 2100 8100, A/3 2100 8100"
  expect all_warnings(after_dark("{before}, {apart}, R/2 5100 5100")) == ["", "", ""]
}

test "so it is if the drift shows only on an axis that isn't a pair" {
  before = "H 5100 5100, D 5100 5100, R 5100 5100"
  steps = after_dark("{before}, H 7600 2600, A 2600 7600, L 2600 7600, R/2 5100 5100")
  expect all_warnings(steps) == ["drift", "drift"]
}

test "drift in a preparation with no pair is warned of only in that one" {
  first = "H 8100 2100, D 5100 5100, R 5100 5100, H 2100 8100"
  both = "{first}, H/2 8100 2100, V/2 2100 8100, D/2 5100 5100, A/2 5100 5100"
  expect report_on(after_dark(both)).any(line => line.starts_with("drift s1 -1.2000 "))
  expect all_warnings(after_dark(both)) == ["drift", ""]
  expect all_warnings(after_dark("{both}, V 8100 2100"))
    == ["pairs-disagree, drift", "pairs-disagree, drift"]
}

// A second's count at a setting, where `first` is the state along its axis. There may be another
// count after that has changed, and one at the opposite setting.
data Visit { prep: FewPreps, setting: Setting, first: Tenths, second: Tenths?, has_opposite: Bool }

fn steps_of(visits: [Visit]) -> List<Step> {
  var steps = counted(usual_dark)
  for visit in visits {
    (positive, negative) = visit.setting.axis.settings()
    lab = Lab {
      stokes: [F64(visit.first) / 10.0; 3],
      brightness: 10_000.0,
      background: (100.0, 100.0),
    }

    later = Lab { ..lab, stokes: [F64(visit.second else visit.first) / 10.0; 3] }
    steps.append(steps_in(visit.prep, lab, [visit.setting]))
    if visit.second is not none { steps.append(steps_in(visit.prep, later, [visit.setting])) }
    if visit.has_opposite {
      opposite = if visit.setting == positive { negative } else { positive }
      steps.append(steps_in(visit.prep, later, [opposite]))
    }
  }

  steps
}

fn shows_a_drift(report: [Text]) -> Bool {
  report.any(line => line.starts_with("drift ") and line.contains(" at "))
}

test "a state that depends on the counts of a report with a drift always has the warning" (
  visits: List<Visit>,
) {
  set_time_limit(120s)
  rows = rows_of(steps_of(visits))
  for drifted in preps.named(rows).filter(prep => shows_a_drift(lines(rows, prep))) {
    without = rows_of(steps_of(visits.filter(visit => visit.prep != drifted)))
    for prep in preps.named(rows) {
      if lines(rows, prep)[4..7] != lines(without, prep)[4..7] {
        expect lines(rows, prep).has("warning drift") and matrix(rows, prep).has("warning drift")
      }
    }
  }
}

test "the drift warning comes last, just if this report or one with a pair shows a drift" (
  visits: List<Visit>,
) {
  set_time_limit(120s)
  steps = steps_of(visits)
  rows = rows_of(steps)
  drifted = preps.named(rows).filter(prep => shows_a_drift(lines(rows, prep)))
  is_shared = drifted.any(prep => Axis.all.any(axis => {
    Set.of(steps.filter(step => step.prep == prep).filter_map(step => step.setting))
        .count(setting => setting.axis == axis)
      == 2
  }))

  for i, warned in all_warnings(steps) {
    expect warned.ends_with("drift") == (is_shared or drifted.has(preps.named(rows)[i]))
  }
}
