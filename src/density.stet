// A state's density matrix, in the H, V basis.
import ./optics { Axis }
import ./sphere { Coordinate, Point, radius }

// Each entry is worked out from one axis. The bottom left is the conjugate of the top right.
pub table Entry | label: Str | axis: Axis {
  hh            | "hh"       | :s1
  vv            | "vv"       | :s1
  hv_real       | "hv-real"  | :s2
  hv_imag       | "hv-imag"  | :s3
}

// This is in ten-thousandths, like the point. It's none if the entry's axis is unknown.
pub fn Entry.of_point(self, point: Point) -> Coordinate? {
  // This rounds toward zero, which is toward the sphere's center. Rounding to the nearest could
  // give a pure state a negative eigenvalue.
  half = (try point.along(@axis)) / 2
  match self {
    :hh => radius / 2 + half
    :vv => radius / 2 - half
    :hv_real => half
    :hv_imag => -half
  }
}
