import ./lab { Lab, everything }
import ./timeline { Judged }

const bench = Lab { stokes: [0.3, -0.5, 0.4], brightness: 20_000.0, background: (60.0, 25.0) }

fn advise(counts: [Judged]) -> Advice {
  tally = Tally.of(counts, prep: 1)
  estimate = Estimate.of(tally)
  next(
    tally,
    estimate,
    warnings.find(tally, estimate, [tally], has_background_changed: false, has_drift: false),
  )
}

fn counts_at(lab: Lab, settings: [Setting?], seconds: Int = 1) -> List<Judged> {
  settings.map(setting => lab.exact(setting, seconds))
}

test "unmeasured directions come first, and then the background" {
  expect advise([]) == :measure(:light(:horizontal), :unmeasured)
  expect advise(counts_at(bench, [:vertical, :left])) == :measure(:light(:diagonal), :unmeasured)
  expect advise(counts_at(bench, [:vertical, :left, :diagonal])) == :measure(:dark, :unmeasured)
}

test "an opposite setting is asked for, on an axis that can show how the detectors compare" {
  pure = Lab { ..bench, stokes: [1.0, 0.0, 0.0] }
  advice = advise(counts_at(pure, [:horizontal, :diagonal, :right, none]))
  expect advice is :measure(:light(:antidiagonal | :left), :precision)
}

test "the axis that has had the least time is asked for" {
  long = counts_at(bench, [:horizontal, :vertical, :right, :left], seconds: 50)
  expect advise(long + counts_at(bench, everything))
    is :measure(:light(:diagonal | :antidiagonal), :precision)
}

test "a longer background check is asked for when it's the main source of error" {
  bright_room = Lab { ..bench, background: (9000.0, 9000.0) }
  counts = counts_at(bright_room, everything[..6], seconds: 100) + [bright_room.exact(none)]
  expect advise(counts) == :measure(:dark, :precision)
}

test "a direction that saw no light is asked for again" {
  off = Lab { ..bench, brightness: 0.0 }
  counts = counts_at(bench, [:horizontal, :diagonal, none]) + [off.exact(:left)]
  expect advise(counts) == :measure(:light(:right), :faint)
  expect advise(counts + [off.exact(:right)]) == :measure(:dark, :faint)
}

test "of a faint axis's settings, the one with less time is asked for, however many counts it has" {
  off = Lab { ..bench, brightness: 0.0 }
  counts = counts_at(bench, [:horizontal, :right, none], seconds: 10)
    + counts_at(off, [:antidiagonal, :antidiagonal])
  (seconds, expected) =
    each((1, Setting.diagonal), (2, Setting.diagonal), (3, Setting.antidiagonal))
  expect advise(counts + [off.exact(:diagonal, seconds)]) == :measure(:light(expected), :faint)
}

// The advice on a working bench's counts, as if they had these warnings.
fn advise_if(warned: [Warning], settings: [Setting?]) -> Advice {
  tally = bench.tally(settings)
  next(tally, Estimate.of(tally), warned)
}

test "a weak detector comes before everything else" {
  warned: List<Warning> = [:outside_sphere, :pairs_disagree, each(Warning.weak_a, :weak_b)]
  expect advise_if(warned, everything[..each(0..=7)]) == :repair
}

test "counts that contradict each other call for each setting in turn, after the axes and the dark" {
  warned: List<Warning> = [each(Warning.outside_sphere, :pairs_disagree)]
  var done: List<Setting?> = [:left, :vertical]
  order: List<Setting?> = [:diagonal, none, :horizontal, :antidiagonal, :right]
  for setting in order {
    expect advise_if(warned, done)
      == :measure(if setting is some(chosen) { :light(chosen) } else { :dark }, :unmeasured)
    done.push(setting)
  }

  expect advise_if(warned, done) == advise_if([], done)
}

fn resampled_variance(counts: [Judged]) -> F64 {
  found = Estimate.of(Tally.of(counts, prep: 1))
  Axis.all.sum(axis => found.error_along(axis).powi(2))
}

test "following the advice beats going through the settings in turn" {
  lab = Lab { ..bench, stokes: each([0.0, 0.0, 0.95], [0.9, 0.0, -0.3]) }
  var advised = List<Judged>(), in_turn = List<Judged>()
  for step in 0..28 {
    setting: Setting? = if advise(advised) is :measure(:light(chosen), _) { chosen } else { none }
    advised.push(lab.exact(setting))
    in_turn.push(lab.exact(everything[step % 7]))
  }

  expect resampled_variance(advised) < 0.9 * resampled_variance(in_turn)
}
