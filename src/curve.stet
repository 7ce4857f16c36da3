// One line or Bézier curve, in the package's own coordinates. A 2D curve has z = 0 throughout.
import vectors { Vec2, Vec3, vec3 }

pub type Vector = Vec3<F64>

// A stroke is worked out in x and y, and gets its z last.
pub type Vector2 = Vec2<F64>

pub type Fraction = F64 where 0.0 <= it <= 1.0

// The parameter that's this share of the way from low to high. Rounding can't take it past either.
pub fn between(low: Fraction, high: Fraction, share: Fraction) -> Fraction {
  t = low + (high - low) * share
  if t > high { high } else if t > low { t } else { low }
}

// The control points, from the start to the end. A curve's parameter, t, runs from 0 to 1.
pub type Curve =
  | line(Vector, Vector)
  | quadratic(Vector, Vector, Vector)
  | cubic(Vector, Vector, Vector, Vector)

pub fn Curve.start(self) -> Vector {
  match self {
    :line(start, _) | :quadratic(start, _, _) | :cubic(start, _, _, _) => start
  }
}

pub fn Curve.end(self) -> Vector {
  match self {
    :line(_, end) | :quadratic(_, _, end) | :cubic(_, _, _, end) => end
  }
}

pub spec fn Curve.is_dot(self) -> Bool {
  match self {
    :line(a, b) => identical(a, b)
    :quadratic(a, b, c) => identical(a, b) and identical(a, c)
    :cubic(a, b, c, d) => identical(a, b) and identical(a, c) and identical(a, d)
  }
}

pub fn Curve.moves(self) -> Bool {
  match self {
    :line(a, b) => a != b
    :quadratic(a, b, c) => a != b or a != c
    :cubic(a, b, c, d) => a != b or a != c or a != d
  }
}

// The same kind of curve, with a function applied to each control point, from the start on.
pub fn Curve.map<E>(self, f: fn(Vector) -> Vector fails E) -> Curve fails E {
  match self {
    :line(a, b) => :line(f(a), f(b))
    :quadratic(a, b, c) => :quadratic(f(a), f(b), f(c))
    :cubic(a, b, c, d) => :cubic(f(a), f(b), f(c), f(d))
  }
}

// The length of the polyline through the control points, which the curve's own never exceeds.
pub fn Curve.polygon_length(self) -> F64 {
  match self {
    :line(a, b) => (b - a).length()
    :quadratic(a, b, c) => (b - a).length() + (c - b).length()
    :cubic(a, b, c, d) => (b - a).length() + (c - b).length() + (d - c).length()
  }
}

// The steps from each control point to the next, with zeros after a line's or a quadratic's.
pub fn Curve.legs(self) -> [Vector; 3] {
  match self {
    :line(a, b) => [b - a, Vector.zero(), Vector.zero()]
    :quadratic(a, b, c) => [b - a, c - b, Vector.zero()]
    :cubic(a, b, c, d) => [b - a, c - b, d - c]
  }
}

// De Casteljau's algorithm, which never leaves the box around the control points.
pub fn Curve.point_at(self, t: F64) -> Vector {
  claim if t == 0.0 { identical(result, @start()) }
  claim if t == 1.0 { identical(result, @end()) }

  match self {
    :line(a, b) => mix(a, b, t)
    :quadratic(a, b, c) => mix_twice(a, b, c, t, t)
    :cubic(a, b, c, d) => mix_twice(mix(a, b, t), mix(b, c, t), mix(c, d, t), t, t)
  }
}

// The parts before and after t.
pub fn Curve.split(self, t: F64) -> (Curve, Curve) {
  claim identical(result.0.start(), @start()) and identical(result.1.end(), @end())
  claim identical(result.0.end(), @point_at(t)) and identical(result.1.start(), @point_at(t))
  claim if t == 0.0 { result.0.is_dot() and identical(result.1, self) }
  claim if t == 1.0 { identical(result.0, self) and result.1.is_dot() }

  match self {
    :line(a, b) => {
      cut = mix(a, b, t)
      (:line(a, cut), :line(cut, b))
    }
    :quadratic(a, b, c) => {
      (ab, bc) = (mix(a, b, t), mix(b, c, t))
      cut = mix(ab, bc, t)
      (:quadratic(a, ab, cut), :quadratic(cut, bc, c))
    }
    :cubic(a, b, c, d) => {
      (ab, bc, cd) = (mix(a, b, t), mix(b, c, t), mix(c, d, t))
      (abc, bcd) = (mix(ab, bc, t), mix(bc, cd, t))
      cut = mix(abc, bcd, t)
      (:cubic(a, ab, abc, cut), :cubic(cut, bcd, cd, d))
    }
  }
}

// The part from t = low to t = high. Each control point comes straight from this curve's, by
// blossoming. Splitting twice would need a division, and wouldn't end exactly at point_at(high).
pub fn Curve.section(self, low: F64, high: F64) -> Curve {
  claim identical(result.start(), @point_at(low)) and identical(result.end(), @point_at(high))

  (start, end) = (@point_at(low), @point_at(high))
  match self {
    :line(_, _) => :line(start, end)
    :quadratic(a, b, c) => :quadratic(start, mix_twice(a, b, c, low, high), end)
    :cubic(a, b, c, d) => {
      (ab, bc, cd) = (mix(a, b, low), mix(b, c, low), mix(c, d, low))
      :cubic(start, mix_twice(ab, bc, cd, low, high), mix_twice(ab, bc, cd, high, high), end)
    }
  }
}

// The point that's the fraction t of the way from a to b. This form is exact at both ends, and for
// any coordinate that a and b share, so joints stay closed and level lines stay level.
pub fn mix(a: Vector, b: Vector, t: F64) -> Vector {
  if t == 0.0 { return a }
  if t == 1.0 { return b }
  vec3(a.x + (b.x - a.x) * t, a.y + (b.y - a.y) * t, a.z + (b.z - a.z) * t)
}

fn mix_twice(a: Vector, b: Vector, c: Vector, first: F64, second: F64) -> Vector {
  mix(mix(a, b, first), mix(b, c, first), second)
}

// How far along the line from start to end it comes closest to a point, from 0 to 1.
pub fn fraction_along(point: Vector, start: Vector, end: Vector) -> Fraction {
  along = (point - start).dot(end - start)
  whole = (end - start).length_squared()
  if along <= 0.0 { return 0.0 }
  if along >= whole { return 1.0 }
  Fraction.of(along / whole) else panic("coordinates are finite")
}
