// One line or Bézier curve, in the package's own coordinates. A 2D curve has z = 0 throughout.
import vectors { Vec3, vec3 }

pub type Vector = Vec3<F64>

// The control points, from the start to the end. A curve's parameter, t, runs from 0 to 1.
pub type Curve =
  | line(Vector, Vector)
  | quadratic(Vector, Vector, Vector)
  | cubic(Vector, Vector, Vector, Vector)

pub fn Curve.start(self) -> Vector {
  match self {
    :line(start, _) | :quadratic(start, _, _) | :cubic(start, _, _, _) => start
  }
}

pub fn Curve.end(self) -> Vector {
  match self {
    :line(_, end) | :quadratic(_, _, end) | :cubic(_, _, _, end) => end
  }
}

// De Casteljau's algorithm, which never leaves the box around the control points.
pub fn Curve.point_at(self, t: F64) -> Vector {
  match self {
    :line(a, b) => mix(a, b, t)
    :quadratic(a, b, c) => mix_twice(a, b, c, t, t)
    :cubic(a, b, c, d) => mix_twice(mix(a, b, t), mix(b, c, t), mix(c, d, t), t, t)
  }
}

// The point that's the fraction t of the way from a to b. This form is exact at both ends, and for
// any coordinate that a and b share, so joints stay closed and level lines stay level.
pub fn mix(a: Vector, b: Vector, t: F64) -> Vector {
  if t == 0.0 { return a }
  if t == 1.0 { return b }
  vec3(a.x + (b.x - a.x) * t, a.y + (b.y - a.y) * t, a.z + (b.z - a.z) * t)
}

fn mix_twice(a: Vector, b: Vector, c: Vector, first: F64, second: F64) -> Vector {
  mix(mix(a, b, first), mix(b, c, first), second)
}
