import random

fn correlation(offsets: [[F64; 3]], u: [F64; 3], v: [F64; 3]) -> F64 {
  offsets.sum(offset => dot(offset, u) * dot(offset, v))
    / (width(offsets, u) * width(offsets, v) * F64(offsets.size))
}

fn width(offsets: [[F64; 3]], way: [F64; 3]) -> F64 {
  spread(offsets.map(offset => dot(offset, way)), 0.0)
}

type Digits = Int where 0 <= it <= 6

test "the ways are at right angles, uncorrelated and widest first, however unequal the errors" (
  shared: [i8; 3],
  digits: [Digits; 3],
  seed: u8,
) {
  var rng = random.new(Int(seed)), offsets = List<[F64; 3]>()
  for _ in 0..50 {
    luck = rng.normal() / 128.0
    offsets.push(per_axis(i => luck * F64(shared[i]) + rng.normal() * 0.1.powi(digits[i])))
  }

  ways = independent_ways(offsets)
  for (first, second) in [(0, 1), (0, 2), (1, 2)] {
    (u, v) = (ways[first], ways[second])
    expect (length(u) - 1.0).abs() < 1e-12 and (length(v) - 1.0).abs() < 1e-12
    expect dot(u, v).abs() < 1e-12 and correlation(offsets, u, v).abs() < 1e-6
    expect width(offsets, u) >= width(offsets, v)
  }
}

test "well inside the sphere, the states are just the refits, and an unknown axis stays at zero" {
  fitted = [0.3, 0.0, -0.4]
  offsets: List<[F64; 3]> = [[0.1, 0.0, 0.08], [-0.1, 0.0, -0.11], [0.02, 0.0, 0.0]]
  scatter = Scatter { stokes: fitted, offsets }
  for i, state in scatter.plausible_states() {
    expect length(per_axis(axis => state[axis] - fitted[axis] - offsets[i][axis])) < 1e-12
  }
}
