import ./lab { Lab, everything }
import ./tally { Tally }
import ./timeline { Judged }

const bench = Lab { stokes: [0.3, -0.5, 0.4], brightness: 20_000.0, background: (60.0, 25.0) }

fn advise(counts: [Judged]) -> Advice {
  tally = Tally.of(counts)
  next(Sample.of(tally), Estimate.of(tally))
}

fn counts_at(lab: Lab, settings: [Setting?], seconds: Int = 1) -> List<Judged> {
  settings.map(setting => lab.exact(setting, seconds))
}

test "unmeasured directions come first, and then the background" {
  expect advise([]) == Advice { measurement: :light(:horizontal), reason: :unmeasured }
  expect advise(counts_at(bench, [:vertical, :left])).measurement == :light(:diagonal)
  expect advise(counts_at(bench, [:vertical, :left, :diagonal]))
    == Advice { measurement: :dark, reason: :unmeasured }
}

test "an opposite setting is asked for, on an axis that can show how the detectors compare" {
  pure = Lab { ..bench, stokes: [1.0, 0.0, 0.0] }
  advice = advise(counts_at(pure, [:horizontal, :diagonal, :right, none]))
  expect advice.measurement is :light(:antidiagonal | :left) and advice.reason is :precision
}

test "the axis that has had the least time is asked for" {
  long = counts_at(bench, [:horizontal, :vertical, :right, :left], seconds: 50)
  expect advise(long + counts_at(bench, everything)).measurement
    is :light(:diagonal | :antidiagonal)
}

test "a longer background check is asked for when it's the main source of error" {
  bright_room = Lab { ..bench, background: (9000.0, 9000.0) }
  counts = counts_at(bright_room, everything[..6], seconds: 100) + [bright_room.exact(none)]
  expect advise(counts) == Advice { measurement: :dark, reason: :precision }
}

test "a direction that saw no light is asked for again" {
  off = Lab { ..bench, brightness: 0.0 }
  counts = counts_at(bench, [:horizontal, :diagonal, none]) + [off.exact(:left)]
  expect advise(counts) == Advice { measurement: :light(:right), reason: :faint }
  expect advise(counts + [off.exact(:right)]) == Advice { measurement: :dark, reason: :faint }
}

fn resampled_variance(counts: [Judged]) -> F64 {
  found = Estimate.of(Tally.of(counts))
  [0, 1, 2].sum(i => found.error_of(stokes => stokes[i]).powi(2))
}

test "following the advice beats going through the settings in turn" {
  lab = Lab { ..bench, stokes: each([0.0, 0.0, 0.95], [0.9, 0.0, -0.3]) }
  var advised = List<Judged>(), in_turn = List<Judged>()
  for step in 0..28 {
    setting: Setting? = if advise(advised).measurement is :light(chosen) { chosen } else { none }
    advised.push(lab.exact(setting))
    in_turn.push(lab.exact(everything[step % 7]))
  }

  expect resampled_variance(advised) < 0.9 * resampled_variance(in_turn)
}
