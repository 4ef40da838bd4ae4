// The state that a student is trying to prepare, and how close the estimate is to it.
import ./optics { Axis, Setting }
import ./sphere { Point, dot, length, per_axis }

// A target this near the surface is taken to be on it, so that 0.71 0.71 0 is a pure state.
const rounding_allowance = 0.01

pub type Target { stokes: [F64; 3], is_pure: Bool }

// Reads a setting's letter, or three Stokes parameters. Returns none for an impossible state.
pub fn parse(words: [Str]) -> Target? {
  claim every setting: Setting {
    if words is [letter] and letter == setting.letter {
      result is some(goal) and every axis: Axis { goal.depends_on(axis) == (axis == setting.axis) }
    }
  }

  match words {
    [letter] => {
      setting = try Setting.from_letter(letter)
      stokes = per_axis(i => if Axis.all[i] == setting.axis { setting.sign } else { 0.0 })
      Target { stokes, is_pure: true }
    }
    [s1, s2, s3] => Target.of([try s1.to_float(), try s2.to_float(), try s3.to_float()])
    else => none
  }
}

fn Target.of(stokes: [F64; 3]) -> Target? {
  size = length(stokes)
  if size < 1.0 - rounding_allowance { return Target { stokes, is_pure: false } }
  if size > 1.0 + rounding_allowance { return none }
  Target { stokes: per_axis(i => stokes[i] / size), is_pure: true }
}

// A pure target's fidelity depends only on the axes that it has a part along. A mixed one's also
// depends on the light's purity, and so on all three.
pub spec fn Target.depends_on(self, axis: Axis) -> Bool {
  not @is_pure or @stokes[Int(axis)] != 0.0
}

pub fn Target.can_judge(self, point: Point) -> Bool {
  claim result == every axis: Axis {
    if @depends_on(axis) { point.along(axis) is not none }
  }

  Axis.all.all(axis => point.along(axis) is not none or (@is_pure and @stokes[Int(axis)] == 0.0))
}

// The Uhlmann-Jozsa fidelity, which is 1 for the same state and 0 for an opposite pure one.
pub fn Target.fidelity(self, stokes: [F64; 3]) -> F64 {
  mixed_part = if @is_pure { 0.0 } else { (impurity(stokes) * impurity(@stokes)).sqrt() }
  (1.0 + dot(stokes, @stokes) + mixed_part) / 2.0
}

// A fidelity that can be judged would be the same whatever the unknown axes turned out to be. So
// the zeros that stand in for them are never taken for measurements.
pub proof fn unknown_axes_are_harmless(goal: Target, point: Point, one: [F64; 3], other: [F64; 3]) {
  require goal.can_judge(point)
  require every i in 0..3 {
    goal.stokes[i].abs() <= 2.0 and one[i].abs() <= 2.0 and other[i].abs() <= 2.0
  }

  require every i in 0..3 { point.coordinates[i] is none or identical(one[i], other[i]) }

  claim identical(goal.fidelity(one), goal.fidelity(other))
    or (goal.fidelity(one) - goal.fidelity(other)).abs() <= 1e-12

  prove point.along(:s1) is not none or not goal.depends_on(:s1)
  prove point.along(:s2) is not none or not goal.depends_on(:s2)
  prove point.along(:s3) is not none or not goal.depends_on(:s3)

  if goal.is_pure {
    same_product(goal.stokes[0], one[0], other[0])
    same_product(goal.stokes[1], one[1], other[1])
    same_product(goal.stokes[2], one[2], other[2])
    prove (dot(one, goal.stokes) - dot(other, goal.stokes)).abs() <= 1e-13
  } else {
    prove identical(one, other)
    prove identical(goal.fidelity(one), goal.fidelity(other))
  }
}

proof fn same_product(weight: F64, one: F64, other: F64) {
  require weight.abs() <= 2.0, one.abs() <= 2.0, other.abs() <= 2.0
  require weight == 0.0 or identical(one, other)
  claim (one * weight - other * weight).abs() <= 1e-14
}

// On the surface, rounding could otherwise make this negative.
fn impurity(stokes: [F64; 3]) -> F64 { max(1.0 - dot(stokes, stokes), 0.0) }
