// The physically possible states, and how an estimate is brought among them.
import ./optics { Axis }

// A Point is in ten-thousandths, which is exactly how it's printed. So rounding can't take what a
// student reads outside the sphere.
pub const radius = 10_000

pub type Coordinate = Int where -radius <= it <= radius

// An unknown coordinate is none.
pub type Point { pub readonly coordinates: [Coordinate?; 3] }
  // **The sphere.** Every Point is physically possible.
  claim square(@coordinates[0]) + square(@coordinates[1]) + square(@coordinates[2]) <= 100_000_000

spec fn square(coordinate: Coordinate?) -> Int {
  if coordinate is some(known) { known * known } else { 0 }
}

pub fn Point.along(self, axis: Axis) -> Coordinate? { @coordinates[Int(axis)] }

// Rounds a result of `nearest_state`.
pub fn Point.of(stokes: [F64; 3], is_known: [Bool; 3]) -> Point {
  require length(stokes) <= 1.0 + 1e-9

  claim every i in 0..3 { (result.coordinates[i] is not none) == is_known[i] }

  var units = per_axis(i => if is_known[i] { to_units(stokes[i]) } else { 0 })

  // Rounding can carry a point on the surface just outside it. Then some coordinate was rounded
  // outward, and the one that went furthest is rounded inward instead.
  while units[0] * units[0] + units[1] * units[1] + units[2] * units[2] > radius * radius {
    excess = per_axis(i => F64(units[i].abs()) - stokes[i].abs() * F64(radius))
    furthest = excess.find_max_by(amount => amount) else panic("there are three")
    units[furthest] -= units[furthest].sign()
  }

  Point { coordinates: per_axis(i => if is_known[i] { Coordinate.of(units[i]) } else { none }) }
}

fn to_units(value: F64) -> Coordinate {
  (value * F64(radius)).round().to_int(-radius, radius) else panic("a state is within the sphere")
}

// No axis is held to be more certain than this, so that each can give way to the sphere.
pub const least_error = 1e-9

// Returns the point of the sphere that's nearest when each axis is measured in its own standard
// errors. So a well-measured axis hardly moves for the sake of a poorly measured one, as it would
// if the whole vector were scaled down.
pub fn nearest_state(stokes: [F64; 3], errors: [F64; 3]) -> [F64; 3] {
  require errors.all(error => error > 0.0)

  if length(stokes) <= 1.0 { return stokes }

  // The length falls as the Lagrange multiplier grows. At `high`, even the axis that moves least
  // has shrunk by the whole vector's length.
  least = min(errors[0], min(errors[1], errors[2]))
  var low = 0.0, high = length(stokes) / (least * least)
  for _ in 0..100 {
    middle = (low + high) / 2.0
    if length(shrunk(stokes, errors, middle)) > 1.0 { low = middle } else { high = middle }
  }

  shrunk(stokes, errors, high)
}

fn shrunk(stokes: [F64; 3], errors: [F64; 3], multiplier: F64) -> [F64; 3] {
  per_axis(i => stokes[i] / (1.0 + multiplier * errors[i] * errors[i]))
}

pub fn dot(u: [F64; 3], v: [F64; 3]) -> F64 { u[0] * v[0] + u[1] * v[1] + u[2] * v[2] }

pub fn length(v: [F64; 3]) -> F64 { dot(v, v).sqrt() }

// Makes a value for each axis, from its position in Axis.all.
pub fn per_axis<T: Plain>(f: fn(Int) -> T) -> [T; 3] { [f(0), f(1), f(2)] }
