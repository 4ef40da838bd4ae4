import random
import ./lab { Glare, Lab, Tenths, everything, judged }
import ./sphere

fn warnings_for(tally: Tally) -> List<Warning> {
  find(tally, Estimate.of(tally), [tally], has_background_changed: false, has_drift: false)
}

test "a working bench gets no warning, even with a pure state and a bright background" {
  stokes = each([1.0, 0.0, 0.0], [0.6, 0.0, -0.8], [0.0, 0.0, 0.0])
  bench = Lab { stokes, brightness: 5000.0, background: each((0.0, 0.0), (900.0, 300.0)) }
  var rng = random.new(each(0..10))
  counts = everything[..].map(setting => bench.noisy(setting, 0, edit rng))
  expect warnings_for(Tally.of(counts, prep: 1)) == []
}

test "a background that was checked only briefly causes no warning, even if the check was unlucky" {
  stokes = each([1.0, 0.0, 0.0], [0.0, 0.0, 0.0])
  bench = Lab { stokes, brightness: 20_000.0, background: (2500.0, 2500.0) }
  (a, b) = each((2350, 2500), (2650, 2500), (2500, 2350), (2500, 2650))  // three errors out
  counts = everything[..6].map(setting => bench.exact(setting, seconds: 1000))
  expect warnings_for(Tally.of(counts + [judged(none, 0, 1, a, b)], prep: 1)) == []
}

test "light can't be both horizontal and diagonal" {
  first = Lab { stokes: [1.0, 0.0, 0.0] }
  second = Lab { stokes: [0.0, 1.0, 0.0] }
  expect warnings_for(Tally.of([first.exact(:horizontal), second.exact(:diagonal)], prep: 1))
    == [:outside_sphere, :no_background]
}

test "a change between opposite settings is noticed" {
  bench = Lab { stokes: [0.3, 0.0, 0.0] }
  knocked = Lab { stokes: [0.4, 0.0, 0.0] }
  counts = [
    bench.exact(:right),
    bench.exact(:left),
    bench.exact(:horizontal),
    knocked.exact(:vertical),
  ]
  expect warnings_for(Tally.of(counts, prep: 1)) == [:pairs_disagree, :no_background]
}

test "a dead detector is named" {
  bench = Lab { stokes: [0.3, -0.5, 0.4], background: (60.0, 25.0) }
  expect warnings_for(Lab { ..bench, efficiency: (0.0, 0.5) }.tally(everything)) == [:weak_a]
  expect warnings_for(Lab { ..bench, efficiency: (0.5, 0.0) }.tally(everything)) == [:weak_b]
}

test "a knock between opposite settings is noticed, even if the state had been pure" {
  background = each((0.0, 0.0), (100.0, 40.0))
  bench = Lab { stokes: [1.0, 0.0, 0.0], brightness: 20_000.0, background }
  knocked = Lab { ..bench, stokes: [0.5, 0.0, 0.0] }
  counts = [bench.exact(none), bench.exact(:horizontal)]
    + everything[1..6].map(setting => knocked.exact(setting))
  expect warnings_for(Tally.of(counts, prep: 1)) == [:pairs_disagree]
}

test "a detector that dies between opposite settings is noticed" {
  bench = Lab { stokes: [0.0, 0.0, 0.0] }
  broken = Lab { ..bench, efficiency: (0.6, 0.0) }
  counts = everything[..5].map(setting => bench.exact(setting)) + [broken.exact(:left)]
  expect warnings_for(Tally.of(counts, prep: 1)) == [:pairs_disagree, :no_background]
}

test "a dead detector is named in dim light, and over a bright background" {
  (brightness, background) = each((200.0, (0.0, 0.0)), (2000.0, (1000.0, 1000.0)))
  bench = Lab { stokes: [0.0, 0.0, 0.0], brightness, efficiency: (1.0, 0.0), background }
  expect warnings_for(bench.tally([none, :horizontal, :vertical, :diagonal])) == [:weak_b]
}

fn lab_along(axis: Axis, tenths: Int, brightness: F64, glare: Glare) -> Lab {
  background = brightness * F64(glare) / 10.0
  Lab {
    stokes: sphere.per_axis(i => if Axis.all[i] == axis { F64(tenths) / 10.0 } else { 0.0 }),
    brightness,
    background: (background, background),
  }
}

test "a change between opposite settings gets a warning, from any state to any other" (
  axis: Axis,
  before: Tenths,
  after: Tenths,
  glare: Glare,
) {
  set_time_limit(120s)
  first = lab_along(axis, before, 1_000_000.0, glare)
  second = lab_along(axis, after, 1_000_000.0, glare)
  counts = everything[..].map(setting => {
    if setting == axis.settings().0 { first.exact(setting) } else { second.exact(setting) }
  })

  expect warnings_for(Tally.of(counts, prep: 1)).is_empty() == (before == after)
}

// Along the axis of a pure state, a dead detector can't be told from a source that went out.
type MixedTenths = Int where -6 <= it <= 6
type ManyDoublings = Int where 0 <= it <= 12

test "one pair of opposite settings names a dead detector, if the other clearly sees light" (
  axis: Axis,
  tenths: MixedTenths,
  doublings: ManyDoublings,
  glare: Glare,
  is_a_dead: Bool,
) {
  set_time_limit(120s)

  // In more glare, it takes more light to stand out.
  brightness = (100.0 + 200.0 * F64(glare)) * 2.0.powi(doublings)
  efficiency = if is_a_dead { (0.0, 1.0) } else { (1.0, 0.0) }
  bench = Lab { ..lab_along(axis, tenths, brightness, glare), efficiency }
  (positive, negative) = axis.settings()
  expect warnings_for(bench.tally([none, positive, negative]))
    == [if is_a_dead { :weak_a } else { :weak_b }]
}
