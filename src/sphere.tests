import ./lab { is_near }

test "a possible state is left alone" {
  expect nearest_state([0.6, 0.0, -0.8], [0.1, 0.2, 0.3]) == [0.6, 0.0, -0.8]
}

test "with equal errors, an impossible state moves straight toward the center" {
  expect is_near(nearest_state([0.9, 0.0, -1.2], [0.1, 0.1, 0.1]), [0.6, 0.0, -0.8], 1e-9)
}

test "the poorly measured axis gives way" {
  expect is_near(nearest_state([0.96, 0.6, 0.0], [0.0001, 0.3, 0.3]), [0.96, 0.28, 0.0], 0.0001)
}

test "rounding doesn't leave the sphere" {
  third = (1.0 / 3.0).sqrt()  // This rounds up, to 0.5774.
  point = Point.of([third, -third, third], [true, true, true])
  expect point.coordinates == [5773, -5773, 5774]
  expect Point.of([0.0, -1.0, 0.0], [true, true, false]).coordinates == [0, -10_000, none]
}

test "a coordinate that was rounded inward isn't moved further" {
  nearest = nearest_state([3.0511, -2.6646, -2.6438], [0.1, 0.1, 0.1])
  point = Point.of(nearest, [true, true, true])
  for i, unit in point.coordinates {
    expect unit is some(known) and (F64(known) - nearest[i] * 10_000.0).abs() < 1.0
  }
}

test "no possible state is nearer, and rounding moves it by little" (
  raw: [i16; 3],
  scales: [u16; 3],
  other: [i8; 3],
) {
  stokes = per_axis(i => F64(raw[i]) / 8000.0)
  errors = per_axis(i => (F64(scales[i]) + 1.0) / 50_000.0)
  nearest = nearest_state(stokes, errors)
  expect length(nearest) <= 1.0

  direction = per_axis(i => F64(other[i]) / 100.0)
  rival = per_axis(i => direction[i] / max(length(direction), 1.0))
  expect distance(nearest, stokes, errors) <= distance(rival, stokes, errors) * 1.000001 + 1e-9

  point = Point.of(nearest, [true, true, true])
  rounded = per_axis(i => F64(point.coordinates[i] else panic("it's known")) / 10_000.0)
  expect is_near(rounded, nearest, 0.0001)
}

fn distance(u: [F64; 3], v: [F64; 3], errors: [F64; 3]) -> F64 {
  [0, 1, 2].sum(i => ((u[i] - v[i]) / errors[i]).powi(2))
}
