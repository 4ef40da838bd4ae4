import ./estimate { estimate_alone }
import ./lab { Doublings, Glare, Lab, Tenths, everything, state_of }
import ./records { CountingTime }
import ./steps { Step, counted, report_on, step_of, steps_in }
import ./timeline { Judged }
import ./warnings { warnings_for }

const bench = Lab { stokes: [0.3, -0.5, 0.4], brightness: 20_000.0, background: (60.0, 25.0) }

fn advise(counts: [Judged]) -> Advice {
  tally = Tally.of(counts, prep: 1)
  next(tally, estimate_alone(tally), warnings_for(tally))
}

fn counts_at(lab: Lab, settings: [Setting?], seconds: Int = 1) -> List<Judged> {
  settings.map(setting => lab.exact(setting, seconds))
}

test "unmeasured directions come first, and then the background" {
  expect advise([]) == :measure(:light(:horizontal), :unmeasured)
  expect advise(counts_at(bench, [:vertical, :left])) == :measure(:light(:diagonal), :unmeasured)
  expect advise(counts_at(bench, [:vertical, :left, :diagonal])) == :measure(:dark, :unmeasured)
}

test "an opposite setting is asked for, on an axis that can show how the detectors compare" {
  pure = Lab { ..bench, stokes: [1.0, 0.0, 0.0] }
  advice = advise(counts_at(pure, [:horizontal, :diagonal, :right, none]))
  expect advice is :measure(:light(:antidiagonal | :left), :precision)
}

test "the axis that has had the least time is asked for" {
  long = counts_at(bench, [:horizontal, :vertical, :right, :left], seconds: 50)
  expect advise(long + counts_at(bench, everything))
    is :measure(:light(:diagonal | :antidiagonal), :precision)
}

test "a longer background check is asked for when it's the main source of error" {
  bright_room = Lab { ..bench, background: (9000.0, 9000.0) }
  counts = counts_at(bright_room, everything[..6], seconds: 100) + [bright_room.exact(none)]
  expect advise(counts) == :measure(:dark, :precision)
}

// The advice on a working bench's counts, as if they had these warnings.
fn advise_if(warned: [Warning], settings: [Setting?]) -> Advice {
  tally = bench.tally(settings)
  next(tally, estimate_alone(tally), warned)
}

test "a weak detector comes before everything else" {
  warned: List<Warning> = [:outside_sphere, :pairs_disagree, each(Warning.weak_a, :weak_b)]
  expect advise_if(warned, everything[..each(0..=7)]) == :repair
}

test "counts that contradict each other call for each setting in turn, after the axes and the dark" {
  warned: List<Warning> = [each(Warning.outside_sphere, :pairs_disagree)]
  var done: List<Setting?> = [:left, :vertical]
  order: List<Setting?> = [:diagonal, none, :horizontal, :antidiagonal, :right]
  for setting in order {
    expect advise_if(warned, done)
      == :measure(if setting is some(chosen) { :light(chosen) } else { :dark }, :unmeasured)
    done.push(setting)
  }

  expect advise_if(warned, done) == advise_if([], done)
}

fn resampled_variance(counts: [Judged]) -> F64 {
  found = estimate_alone(Tally.of(counts, prep: 1))
  Axis.all.sum(axis => found.axis_error(axis).powi(2))
}

test "following the advice beats going through the settings in turn" {
  lab = Lab { ..bench, stokes: each([0.0, 0.0, 0.95], [0.9, 0.0, -0.3]) }
  var advised = List<Judged>(), in_turn = List<Judged>()
  for step in 0..28 {
    setting: Setting? = if advise(advised) is :measure(:light(chosen), _) { chosen } else { none }
    advised.push(lab.exact(setting))
    in_turn.push(lab.exact(everything[step % 7]))
  }

  expect resampled_variance(advised) < 0.9 * resampled_variance(in_turn)
}

test "the advice doesn't ask again for a ratio that other preparations have shown" {
  // s1 has few clicks, but along a pure state its opposite would show nothing of the detectors.
  mine = steps_in(3, Lab { stokes: [1.0, 0.0, 0.0] }, [none, :diagonal, :right])
    + counted("H/3 1ms 100 0")
  expect report_on(mine, prep: 3).last() is some("next A precision" | "next L precision")

  var earlier = List<Step>()
  for prep in 1..=each(1, 2) {
    earlier.append(steps_in(prep, Lab { stokes: [0.3, 0.0, 0.0] }, [:horizontal, :vertical]))
  }

  expect report_on(earlier + mine, prep: 3).last() is some("next H precision" | "next V precision")
}

// ## A faint axis

test "a direction that saw no light is asked for again" {
  off = Lab { ..bench, brightness: 0.0 }
  counts = counts_at(bench, [:horizontal, :diagonal, none]) + [off.exact(:left)]
  expect advise(counts) == :measure(:light(:right), :faint)
  expect advise(counts + [off.exact(:right)]) == :measure(:dark, :faint)
}

test "of a faint axis's settings, the one with less time is asked for, however many counts it has" {
  off = Lab { ..bench, brightness: 0.0 }
  counts = counts_at(bench, [:horizontal, :right, none], seconds: 10)
    + counts_at(off, [:antidiagonal, :antidiagonal])
  (seconds, expected) =
    each((1, Setting.diagonal), (2, Setting.diagonal), (3, Setting.antidiagonal))
  expect advise(counts + [off.exact(:diagonal, seconds)]) == :measure(:light(expected), :faint)
}

test "a faint axis gets its opposite, then a longer background check, and H on a tie" {
  steps = counted("DARK 600 600, H 600 600, D 1100 600, R 1100 600, V 600 600, DARK 600 600")
  first = report_on(steps[..4])
  expect first.has("s1 unknown") and first.last() == "next V faint"
  expect report_on(steps[..5]).last() == "next DARK faint"
  expect report_on(steps).last() == "next H faint"
}

// The advice when s1 and s3 are plain, and s2 has seen just the background for these many
// milliseconds at D and at A.
fn advice_after(dark: CountingTime, diagonal: CountingTime, antidiagonal: CountingTime) -> Text {
  bright = counted("H 50000 50000, V 50000 50000, R 50000 50000, L 50000 50000")
  steps =
    [unlit(none, dark)] + bright + [unlit(:diagonal, diagonal), unlit(:antidiagonal, antidiagonal)]
  report_on(steps).last() else panic("it ends with advice")
}

fn unlit(setting: Setting?, duration: CountingTime) -> Step {
  Step { setting, duration, a: duration / 10, b: duration / 10 }
}

test advice_after {
  300, 100, 200    => "next D faint"
  3000, 1000, 2000 => "next D faint"
  299, 100, 200    => "next DARK faint"
}

type Milliseconds = Int where 1 <= it <= 1_000_000

test "a faint axis's advice goes by the exact times, at a tie and a millisecond to either side" (
  diagonal: Milliseconds,
  antidiagonal: Milliseconds,
) {
  set_time_limit(120s)
  both = diagonal + antidiagonal
  shorter = if antidiagonal < diagonal { "A" } else { "D" }
  expect advice_after(both - 1, diagonal, antidiagonal) == "next DARK faint"
  expect advice_after(both, diagonal, antidiagonal) == "next {shorter} faint"
  expect advice_after(both + 1, diagonal, antidiagonal) == "next {shorter} faint"
}

// ## A dead detector

test "with a dead detector, the advice leads to an opposite setting, and then to a repair" {
  steps = counted("DARK 100 0, H 5100 0, D 5100 0, R 5100 0, V 5100 0")
  before = report_on(steps[..4])
  expect before.has("warning outside-sphere") and before.last() == "next V unmeasured"

  after = report_on(steps)
  expect after.has("warning weak-detector B") and after.last() == "next REPAIR weak-detector"
}

test "the advice finds a dead detector even in vertical light, which leaves s1 unknown" {
  steps = counted("DARK 100 0, H 100 0, D 2600 0, R 2600 0, V 5100 0, A 2600 0")
  first = report_on(steps[..4])
  expect first.has("s1 unknown") and first.has("warning outside-sphere")
  expect first.last() == "next V unmeasured"
  expect report_on(steps[..5]).last() == "next A unmeasured"
  expect report_on(steps).last() == "next REPAIR weak-detector"
}

// Does as the last line says, from the start. Returns the report that asks for a repair, or else
// the last.
fn follow_advice(lab: Lab, max_counts: Int) -> List<Text> {
  var steps = List<Step>()
  loop {
    report = report_on(steps)
    some(["next", what, _]) = report.last()?.words().list() else panic("it ends with advice")
    if what == "REPAIR" or steps.size == max_counts { return report }
    steps.push(step_of(lab.exact(Setting.from_letter(what))))
  }
}

test "the advice finds a dead detector in glare, once the counts are enough to contradict it" {
  lab = Lab {
    stokes: [0.9, 0.0, 0.0],
    brightness: 5000.0,
    efficiency: (0.0, 1.0),
    background: (3000.0, 3000.0),
  }

  expect follow_advice(lab, max_counts: 4).last() == "next V faint"
  expect follow_advice(lab, max_counts: 8).last() == "next REPAIR weak-detector"
}

test "the advice finds a dead detector in dim, pure light under glare" {
  set_time_limit(120s)
  setting = each(Setting.all)
  is_a_dead = each(true, false)
  lab = Lab {
    stokes: sphere.per_axis(i => if Axis.all[i] == setting.axis { setting.sign } else { 0.0 }),
    brightness: 1000.0,
    efficiency: if is_a_dead { (0.0, 1.0) } else { (1.0, 0.0) },
    background: (600.0, 600.0),
  }

  report = follow_advice(lab, max_counts: 30)
  expect report.last() == "next REPAIR weak-detector"
  expect report.has("warning weak-detector {if is_a_dead { "A" } else { "B" }}")
}

test "whatever the state, the advice finds a dead detector at 1,000 clicks over 100" (
  tenths: [Tenths; 3],
  is_a_dead: Bool,
) {
  set_time_limit(120s)
  lab = Lab {
    stokes: state_of(tenths),
    brightness: 1000.0,
    efficiency: if is_a_dead { (0.0, 1.0) } else { (1.0, 0.0) },
    background: (100.0, 100.0),
  }

  report = follow_advice(lab, max_counts: 12)
  expect report.last() == "next REPAIR weak-detector"
  expect report.has("warning weak-detector {if is_a_dead { "A" } else { "B" }}")
}

test "whatever the light, following the advice ends in a repair just if a detector is dead" (
  tenths: [Tenths; 3],
  glare: Glare,
  doublings: Doublings,
  is_a_dead: Bool,
) {
  set_time_limit(120s)
  brightness = 5000.0 * 2.0.powi(doublings)
  working = Lab {
    stokes: state_of(tenths),
    brightness,
    background: (brightness * F64(glare) / 10.0, brightness * F64(glare) / 10.0),
  }

  broken = Lab { ..working, efficiency: if is_a_dead { (0.0, 1.0) } else { (1.0, 0.0) } }

  // Seven counts can cover every setting and the background. In glare, it may take more to show
  // that anything is wrong.
  is_plain = follow_advice(broken, max_counts: 4).has("warning outside-sphere")
  report = follow_advice(broken, max_counts: if is_plain { 7 } else { 30 })
  expect not follow_advice(working, max_counts: 7).has("next REPAIR weak-detector")

  expect report.last() == "next REPAIR weak-detector"
  expect report.has("warning weak-detector {if is_a_dead { "A" } else { "B" }}")
}
