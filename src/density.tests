import ./sphere { length, per_axis }

fn entries(stokes: [F64; 3], is_known: [Bool; 3] = [true; 3]) -> List<Coordinate?> {
  point = Point.of(stokes, is_known)
  Entry.all.map(entry => entry.of_point(point))
}

test "the six pure states have their textbook matrices" {
  expect entries([1.0, 0.0, 0.0]) == [10_000, 0, 0, 0]
  expect entries([-1.0, 0.0, 0.0]) == [0, 10_000, 0, 0]
  expect entries([0.0, 1.0, 0.0]) == [5000, 5000, 5000, 0]
  expect entries([0.0, -1.0, 0.0]) == [5000, 5000, -5000, 0]
  expect entries([0.0, 0.0, 1.0]) == [5000, 5000, 0, -5000]
  expect entries([0.0, 0.0, -1.0]) == [5000, 5000, 0, 5000]
}

test "an unknown axis leaves just its own entries unknown" {
  stokes = [0.6, 0.2, -0.4]
  expect entries(stokes, [false, true, true]) == [none, none, 1000, 2000]
  expect entries(stokes, [true, false, true]) == [8000, 2000, none, 2000]
  expect entries(stokes, [true, true, false]) == [8000, 2000, 1000, none]
}

test "half a digit is dropped, so that a nearly pure state stays possible" {
  // With hh at 1 and vv at 0, anything but zero off the diagonal would be impossible.
  expect entries([0.9999, 0.0141, 0.0]) == [9999, 1, 70, 0]
  expect entries([-0.9999, -0.0001, 0.0141]) == [1, 9999, 0, -70]
}

test "no pure state's matrix has a negative eigenvalue, and its trace is 1" (raw: [i16; 3]) {
  direction = per_axis(i => F64(raw[i]))
  stokes = per_axis(i => direction[i] / max(length(direction), 1.0))
  [some(hh), some(vv), some(real), some(imag)] = entries(stokes) else panic("all are known")
  expect hh + vv == 10_000 and hh * vv >= real * real + imag * imag
}
