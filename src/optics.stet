// The directions of the Poincaré sphere, and the filter settings that measure them.

// The Stokes parameters: horizontal or vertical, diagonal or antidiagonal, and right or left.
pub type Axis = s1 | s2 | s3

// A setting sends the light that it's named for to detector A, and the opposite to detector B.
// `sign` says which end of the axis that light is at.
pub table Setting | letter: Str | axis: Axis | sign: F64 {
  horizontal      | "H"         | :s1        | 1.0
  vertical        | "V"         | :s1        | -1.0
  diagonal        | "D"         | :s2        | 1.0
  antidiagonal    | "A"         | :s2        | -1.0
  right           | "R"         | :s3        | 1.0
  left            | "L"         | :s3        | -1.0
}

pub fn Setting.from_letter(letter: Str) -> Setting? {
  Setting.all.first_where(setting => setting.letter == letter)
}

// The setting for the positive end of this axis, and then the one for the negative end.
pub table Axis.settings(self) -> (Setting, Setting) {
  :s1 => (:horizontal, :vertical)
  :s2 => (:diagonal, :antidiagonal)
  :s3 => (:right, :left)
}

// The two tables agree, so a target, a drift and the state all take an axis the same way round.
claim every axis: Axis {
  (positive, negative) = axis.settings()
  positive.axis == axis and positive.sign == 1.0 and negative.axis == axis and negative.sign == -1.0
}
