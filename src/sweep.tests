fn at(second: Int, a: Int) -> Count { Count { start: 1000 * second, duration: 1000, a, b: 0 } }

test "it takes two counts to make a boundary" {
  expect Sweep.of([]).count() == 0 and Sweep.of([at(0, 1)]).count() == 0
}

test "each boundary has all of the earlier and later counts, in time order" {
  splits = Sweep.of([at(7, 100), at(0, 1), at(3, 10)]).list()
  expect splits.map(split => (split.at, split.earlier.a, split.later.a, split.later.seconds))
    == [(3000, 1.0, 110.0, 2.0), (7000, 11.0, 100.0, 1.0)]
}
