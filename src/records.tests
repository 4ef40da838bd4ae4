fn at(start: BenchTime, duration: CountingTime) -> Count { Count { start, duration, a: 1, b: 1 } }

test has_overlap {
  []                                => false
  [at(10, 10), at(0, 10)]           => false
  [at(9, 10), at(0, 10)]            => true
  [at(0, 1), at(0, 1)]              => true
  [at(0, 30), at(40, 1), at(10, 1)] => true
}
