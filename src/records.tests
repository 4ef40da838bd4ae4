fn at(start: BenchTime, duration: CountingTime) -> Count { Count { start, duration, a: 1, b: 1 } }

test has_overlap {
  []                                => false
  [at(10, 10), at(0, 10)]           => false
  [at(9, 10), at(0, 10)]            => true
  [at(0, 1), at(0, 1)]              => true
  [at(0, 30), at(40, 1), at(10, 1)] => true
}

test "any record is read back from its saved form" (record: Record) {
  expect Record.from_stand_in(record.stand_in()) == record
}

test "a SET that was saved before there were preparations is in preparation 1" {
  expect Record.from_stand_in(:set(5, :left)) == :set(5, :left, 1)
  expect Record.set(5, :left, 1).stand_in() == :set(5, :left)
}
