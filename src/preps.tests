import ./steps { numbered }

test "each preparation that's named is listed once, in number order" {
  expect named(numbered([:move(0)])) == []
  expect named(numbered([:set(0, :left, 99), :set(1, :left, 2), :set(2, :right, 99)])) == [2, 99]
}

test "the latest SET is found by time, and then by number" {
  expect latest(numbered([:move(0)])) == 1
  expect latest(numbered([:set(0, :left, 7), :move(5)])) == 7
  expect latest(numbered([:set(9, :left, 2), :set(5, :left, 3)])) == 2
  expect latest(numbered([:set(9, :left, 3), :set(9, :left, 2)])) == 2
}
