// A state's density matrix, in the H, V basis.
import ./optics { Axis }
import ./sphere { Coordinate, Point, radius }

// Each entry is worked out from one axis. The bottom left is the conjugate of the top right.
pub table Entry | label: Str | axis: Axis {
  hh            | "hh"       | :s1
  vv            | "vv"       | :s1
  hv_real       | "hv-real"  | :s2
  hv_imag       | "hv-imag"  | :s3
}

// This is in ten-thousandths, like the point. It's none if the entry's axis is unknown.
pub fn Entry.of_point(self, point: Point) -> Coordinate? {
  // This rounds toward zero, which is toward the sphere's center. Rounding to the nearest could
  // give a pure state a negative eigenvalue.
  half = (try point.along(@axis)) / 2
  match self {
    :hh => radius / 2 + half
    :vv => radius / 2 - half
    :hv_real => half
    :hv_imag => -half
  }
}

// The entries are those of the table in README.md, to within half of the last digit.
pub proof fn entries_follow_the_table(point: Point) {
  claim is_half_of(Entry.hh.of_point(point), point.along(:s1), offset: 10_000, sign: 1)
  claim is_half_of(Entry.vv.of_point(point), point.along(:s1), offset: 10_000, sign: -1)
  claim is_half_of(Entry.hv_real.of_point(point), point.along(:s2), offset: 0, sign: 1)
  claim is_half_of(Entry.hv_imag.of_point(point), point.along(:s3), offset: 0, sign: -1)
}

// **Unknown.** An entry is unknown just if its axis is.
spec fn is_half_of(entry: Coordinate?, coordinate: Coordinate?, offset: Int, sign: Int) -> Bool {
  stokes = coordinate else return entry is none
  entry is some(value) and -1 <= 2 * value - (offset + sign * stokes) <= 1
}

// **The sphere.** The eigenvalues add up to 1 and neither is negative, so there's an entropy. Where
// entries are unknown, those of unpolarized light would make it so.
pub proof fn every_matrix_is_possible(point: Point) {
  claim is_possible(
    Entry.hh.of_point(point) else 5000,
    Entry.vv.of_point(point) else 5000,
    Entry.hv_real.of_point(point) else 0,
    Entry.hv_imag.of_point(point) else 0,
  )

  halving_shrinks(point.along(:s1) else 0)
  halving_shrinks(point.along(:s2) else 0)
  halving_shrinks(point.along(:s3) else 0)
}

proof fn halving_shrinks(coordinate: Coordinate) {
  claim 4 * ((coordinate / 2) * (coordinate / 2)) <= coordinate * coordinate
}

spec fn is_possible(hh: Int, vv: Int, real: Int, imaginary: Int) -> Bool {
  hh + vv == 10_000 and hh * vv >= real * real + imaginary * imaginary
}
