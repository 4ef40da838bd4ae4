// The state that a student is trying to prepare, and how close the estimate is to it.
import ./optics { Axis, Setting }
import ./sphere { Point, dot, length, per_axis }

// A target this near the surface is taken to be on it, so that 0.71 0.71 0 is a pure state.
const rounding_allowance = 0.01

pub type Target { stokes: [F64; 3], is_pure: Bool }

// Reads a setting's letter, or three Stokes parameters. Returns none for an impossible state.
pub fn parse(words: [Str]) -> Target? {
  match words {
    [letter] => {
      setting = try Setting.from_letter(letter)
      stokes = per_axis(i => if Axis.all[i] == setting.axis { setting.sign } else { 0.0 })
      Target { stokes, is_pure: true }
    }
    [s1, s2, s3] => Target.of([try s1.to_float(), try s2.to_float(), try s3.to_float()])
    else => none
  }
}

fn Target.of(stokes: [F64; 3]) -> Target? {
  size = length(stokes)
  if size < 1.0 - rounding_allowance { return Target { stokes, is_pure: false } }
  if size > 1.0 + rounding_allowance { return none }
  Target { stokes: per_axis(i => stokes[i] / size), is_pure: true }
}

// A pure target's fidelity depends only on the axes that it has a part along. A mixed one's also
// depends on the light's purity, and so on all three.
pub fn Target.can_judge(self, point: Point) -> Bool {
  Axis.all.all(axis => point.along(axis) is not none or (@is_pure and @stokes[Int(axis)] == 0.0))
}

// The Uhlmann-Jozsa fidelity, which is 1 for the same state and 0 for an opposite pure one.
pub fn Target.fidelity(self, stokes: [F64; 3]) -> F64 {
  mixed_part = if @is_pure { 0.0 } else { (impurity(stokes) * impurity(@stokes)).sqrt() }
  (1.0 + dot(stokes, @stokes) + mixed_part) / 2.0
}

// On the surface, rounding could otherwise make this negative.
fn impurity(stokes: [F64; 3]) -> F64 { max(1.0 - dot(stokes, stokes), 0.0) }
