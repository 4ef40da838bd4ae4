import random
import ./lab { Lab, everything }
import ./tally { Tally }

fn warnings_for(tally: Tally) -> List<Warning> { find(Sample.of(tally), Estimate.of(tally)) }

test "a working bench gets no warning, even with a pure state and a bright background" {
  stokes = each([1.0, 0.0, 0.0], [0.6, 0.0, -0.8], [0.0, 0.0, 0.0])
  bench = Lab { stokes, brightness: 5000.0, background: each((0.0, 0.0), (900.0, 300.0)) }
  var rng = random.new(each(0..10))
  counts = everything[..].map(setting => bench.noisy(setting, 0, edit rng))
  expect warnings_for(Tally.of(counts)) == []
}

test "light can't be both horizontal and diagonal" {
  first = Lab { stokes: [1.0, 0.0, 0.0] }
  second = Lab { stokes: [0.0, 1.0, 0.0] }
  expect warnings_for(Tally.of([first.exact(:horizontal), second.exact(:diagonal)]))
    == [:outside_sphere]
}

test "a change between opposite settings is noticed" {
  bench = Lab { stokes: [0.3, 0.0, 0.0] }
  knocked = Lab { stokes: [0.4, 0.0, 0.0] }
  counts = [
    bench.exact(:right),
    bench.exact(:left),
    bench.exact(:horizontal),
    knocked.exact(:vertical),
  ]
  expect warnings_for(Tally.of(counts)) == [:pairs_disagree]
}

test "a dead detector is named" {
  bench = Lab { stokes: [0.3, -0.5, 0.4], background: (60.0, 25.0) }
  expect warnings_for(Lab { ..bench, efficiency: (0.0, 0.5) }.tally(everything)) == [:weak_a]
  expect warnings_for(Lab { ..bench, efficiency: (0.5, 0.0) }.tally(everything)) == [:weak_b]
}

test "a knock between opposite settings is noticed, even if the state had been pure" {
  background = each((0.0, 0.0), (100.0, 40.0))
  bench = Lab { stokes: [1.0, 0.0, 0.0], brightness: 20_000.0, background }
  knocked = Lab { ..bench, stokes: [0.5, 0.0, 0.0] }
  counts = [bench.exact(none), bench.exact(:horizontal)]
    + everything[1..6].map(setting => knocked.exact(setting))
  expect warnings_for(Tally.of(counts)) == [:pairs_disagree]
}

test "a detector that dies between opposite settings is noticed" {
  bench = Lab { stokes: [0.0, 0.0, 0.0] }
  broken = Lab { ..bench, efficiency: (0.6, 0.0) }
  counts = everything[..5].map(setting => bench.exact(setting)) + [broken.exact(:left)]
  expect warnings_for(Tally.of(counts)) == [:pairs_disagree]
}

test "a dead detector is named in dim light, and over a bright background" {
  (brightness, background) = each((200.0, (0.0, 0.0)), (2000.0, (1000.0, 1000.0)))
  bench = Lab { stokes: [0.0, 0.0, 0.0], brightness, efficiency: (1.0, 0.0), background }
  expect warnings_for(bench.tally([none, :horizontal, :vertical, :diagonal])) == [:weak_b]
}
