// The possible states that fit a preparation's counts, allowing for errors that the axes share.
//
// Doubt about the detectors moves every axis without a pair at once. So a sum of two axes can be
// far less certain than their difference, and only the sum should give way to the sphere.
import ./resample { spread }
import ./sphere { dot, least_error, length, nearest_state, per_axis }

// The fit, which may lie outside the sphere, and how far each resampling moved it.
pub data Scatter { stokes: [F64; 3], offsets: List<[F64; 3]> }

const widest = 0  // its position among the independent ways

// A possible state for each resampling.
pub fn Scatter.plausible_states(self) -> List<[F64; 3]> {
  // The sphere looks the same from any side, so it's turned until the errors are independent. From
  // here until it's turned back, coordinates are along these ways.
  ways = independent_ways(@offsets)
  errors =
    per_axis(i => max(spread(@offsets.map(offset => dot(offset, ways[i])), 0.0), least_error))
  center = nearest_state(per_axis(i => dot(@stokes, ways[i])), errors)
  List.filled_by(@offsets.size, turn => {
    moved = per_axis(i => center[i] + dot(@offsets[turn], ways[i]))
    var state = nearest_state(moved, errors)

    // A resampling from outside is now on the surface, at the end of a chord that runs the widest
    // way. The chord's middle is its deepest point, where that coordinate is 0. If that's within
    // one error, the counts don't favor the surface over any depth, so the states are spread evenly
    // from the middle to the end. A resampling's number has nothing to do with its luck, so it
    // picks the place as well as a random fraction would.
    if length(moved) > 1.0 and state[widest].abs() < errors[widest] {
      state[widest] *= F64(turn) / F64(@offsets.size)
    }

    per_axis(i => dot(state, per_axis(j => ways[j][i])))
  })
}

// Three directions at right angles, along which the offsets are uncorrelated, from the widest to
// the narrowest. This is Jacobi's method, which has settled after five rounds.
fn independent_ways(offsets: [[F64; 3]]) -> [[F64; 3]; 3] {
  var ways = [[1.0, 0.0, 0.0], [0.0, 1.0, 0.0], [0.0, 0.0, 1.0]]
  for _ in 0..5 {
    for (first, second) in [(0, 1), (0, 2), (1, 2)] {
      (u, v) = (ways[first], ways[second])
      shared = offsets.sum(offset => dot(offset, u) * dot(offset, v))
      excess = offsets.sum(offset => dot(offset, u).powi(2) - dot(offset, v).powi(2))
      angle = (2.0 * shared).atan2(excess) / 2.0
      ways[first] = per_axis(i => angle.cos() * u[i] + angle.sin() * v[i])
      ways[second] = per_axis(i => angle.cos() * v[i] - angle.sin() * u[i])
    }
  }

  ways
}
