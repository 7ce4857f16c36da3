// Any curve's point is its start, pulled toward each of its other control points by a weight that
// only depends on t. In that form, one lemma does for lines, quadratics and cubics.
import vectors { Axis }
import ../curve { Curve, Fraction, Vector }
import ../textbook { coordinate, cubic, fits, linear, quadratic }

// The two inner control points. A curve that has fewer repeats one.
pub spec fn inner(curve: Curve) -> (Vector, Vector) {
  match curve {
    :line(a, _) => (a, a)
    :quadratic(_, b, _) => (b, b)
    :cubic(_, b, c, _) => (b, c)
  }
}

// The weights of the two inner control points, and of the end.
pub spec data Weights { first: F64, second: F64, end: F64 }

pub spec fn weights_at(curve: Curve, t: F64) -> Weights {
  s = 1.0 - t
  match curve {
    :line(_, _) => Weights { first: 0.0, second: 0.0, end: t }
    :quadratic(_, _, _) => Weights { first: s * t, second: s * t, end: t * t }
    :cubic(_, _, _, _) => Weights {
      first: 3.0 * s * s * t,
      second: 3.0 * s * t * t,
      end: t * t * t,
    }
  }
}

pub spec fn pulled(a: F64, b: F64, c: F64, d: F64, v: F64, w: F64, z: F64) -> F64 {
  a + v * (b - a) + w * (c - a) + z * (d - a)
}

pub spec fn weighted(curve: Curve, axis: Axis, t: F64) -> F64 {
  pulled(
    curve.start().component(axis),
    inner(curve).0.component(axis),
    inner(curve).1.component(axis),
    curve.end().component(axis),
    weights_at(curve, t).first,
    weights_at(curve, t).second,
    weights_at(curve, t).end,
  )
}

// An inner control point never has more than 4/9 of the weight.
pub proof fn weights_are_shares(curve: Curve, t: Fraction) {
  spec weights = weights_at(curve, t)
  claim 0.0 <= weights.first <= 0.445
    and 0.0 <= weights.second <= 0.445
    and 0.0 <= weights.end <= 1.0
  claim weights.first + weights.second + weights.end <= 1.0 + 1e-14
}

pub proof fn weights_change_slowly(curve: Curve, t: Fraction, u: Fraction) {
  require t.is_near(u, 1e-15)

  claim weights_at(curve, t).first.is_near(weights_at(curve, u).first, 3e-14)
  claim weights_at(curve, t).second.is_near(weights_at(curve, u).second, 3e-14)
  claim weights_at(curve, t).end.is_near(weights_at(curve, u).end, 3e-14)
}

// The limit of 30 is far too wide, but it's only for telling the prover how large rounding can be.
pub proof fn coordinate_is_weighted(curve: Curve, axis: Axis, t: Fraction, size: F64) {
  require 1e-20 <= size <= 2e20, fits(curve, axis, size)

  claim coordinate(curve, axis, t).is_near(weighted(curve, axis, t), 3e-14 * size)
  claim coordinate(curve, axis, t).abs() <= 30.0 * size

  match curve {
    :line(a, b) => line_is_weighted(a.component(axis), b.component(axis), t, size)
    :quadratic(a, b, c) =>
      quadratic_is_weighted(a.component(axis), b.component(axis), c.component(axis), t, size)
    :cubic(a, b, c, d) => cubic_is_weighted(
      a.component(axis),
      b.component(axis),
      c.component(axis),
      d.component(axis),
      t,
      size,
    )
  }
}

proof fn line_is_weighted(a: F64, b: F64, t: Fraction, size: F64) {
  require 1e-20 <= size <= 2e20, a.abs() <= size, b.abs() <= size

  claim linear(a, b, t).is_near(pulled(a, a, a, b, 0.0, 0.0, t), 3e-14 * size)
  claim linear(a, b, t).abs() <= 30.0 * size
}

proof fn quadratic_is_weighted(a: F64, b: F64, c: F64, t: Fraction, size: F64) {
  require 1e-20 <= size <= 2e20, a.abs() <= size, b.abs() <= size, c.abs() <= size

  spec s = 1.0 - t
  claim quadratic(a, b, c, t).is_near(pulled(a, b, b, c, s * t, s * t, t * t), 3e-14 * size)
  claim quadratic(a, b, c, t).abs() <= 30.0 * size
}

proof fn cubic_is_weighted(a: F64, b: F64, c: F64, d: F64, t: Fraction, size: F64) {
  require 1e-20 <= size <= 2e20, a.abs() <= size, b.abs() <= size, c.abs() <= size, d.abs() <= size

  spec s = 1.0 - t
  claim cubic(a, b, c, d, t)
    .is_near(pulled(a, b, c, d, 3.0 * s * s * t, 3.0 * s * t * t, t * t * t), 3e-14 * size)
  claim cubic(a, b, c, d, t).abs() <= 30.0 * size
}

// Rounding a parameter hardly moves its point.
pub proof fn coordinate_changes_slowly(
  curve: Curve,
  axis: Axis,
  t: Fraction,
  u: Fraction,
  size: F64,
) {
  require 1e-20 <= size <= 2e20, fits(curve, axis, size), t.is_near(u, 1e-15)

  claim coordinate(curve, axis, t).is_near(coordinate(curve, axis, u), 2.7e-13 * size)

  weights_are_shares(curve, t)
  weights_are_shares(curve, u)
  weights_change_slowly(curve, t, u)
  coordinate_is_weighted(curve, axis, t, size)
  coordinate_is_weighted(curve, axis, u, size)
  (p, q) = (weights_at(curve, t), weights_at(curve, u))
  pull_changes_slowly(
    curve.start().component(axis),
    inner(curve).0.component(axis),
    inner(curve).1.component(axis),
    curve.end().component(axis),
    p.first,
    p.second,
    p.end,
    q.first,
    q.second,
    q.end,
    size,
  )
  three_steps(
    coordinate(curve, axis, t),
    weighted(curve, axis, t),
    weighted(curve, axis, u),
    coordinate(curve, axis, u),
    size,
  )
}

proof fn pull_changes_slowly(
  a: F64,
  b: F64,
  c: F64,
  d: F64,
  v: Fraction,
  w: Fraction,
  z: Fraction,
  v2: Fraction,
  w2: Fraction,
  z2: Fraction,
  size: F64,
) {
  require 1e-20 <= size <= 2e20, a.abs() <= size, b.abs() <= size, c.abs() <= size, d.abs() <= size
  require v.is_near(v2, 3e-14), w.is_near(w2, 3e-14), z.is_near(z2, 3e-14)

  claim pulled(a, b, c, d, v, w, z).is_near(pulled(a, b, c, d, v2, w2, z2), 2e-13 * size)
  claim pulled(a, b, c, d, v, w, z).abs() <= 1e22 and pulled(a, b, c, d, v2, w2, z2).abs() <= 1e22
}

proof fn three_steps(a: F64, b: F64, c: F64, d: F64, size: F64) {
  require 1e-20 <= size <= 2e20,
    a.abs() <= 30.0 * size,
    b.abs() <= 1e22,
    c.abs() <= 1e22,
    d.abs() <= 30.0 * size
  require a.is_near(b, 3e-14 * size), b.is_near(c, 2e-13 * size), d.is_near(c, 3e-14 * size)

  claim a.is_near(d, 2.7e-13 * size)
}
