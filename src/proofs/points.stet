// Why a computed point is the true curve's, and why neither passes the control points.
import vectors { Axis }
import ../curve { Curve, Fraction }
import ../textbook { coordinate, cubic, fits, is_point_of, linear, quadratic }
import ./tracing { step }
import ./weights { inner }

pub proof fn computed_point_is_true(curve: Curve, t: Fraction) {
  claim is_point_of(curve.point_at(t), curve, t)

  prove every axis: Axis {
    every size: F64 {
      if 1e-20 <= size <= 1e20 and fits(curve, axis, size) {
        agree(curve.point_at(t).component(axis), coordinate(curve, axis, t), size)
      }
    }
  } by {
    point_is_on_the_curve(curve, axis, t, size)
  }
}

pub proof fn point_is_on_the_curve(curve: Curve, axis: Axis, t: Fraction, size: F64) {
  require 1e-20 <= size <= 1e20, fits(curve, axis, size)

  claim agree(curve.point_at(t).component(axis), coordinate(curve, axis, t), size)

  if t == 1.0 { prove identical(t, 1.0) }
  match curve {
    :line(a, b) => line_point(a.component(axis), b.component(axis), t, size)
    :quadratic(a, b, c) =>
      quadratic_point(a.component(axis), b.component(axis), c.component(axis), t, size)
    :cubic(a, b, c, d) => {
      (p, q, r, s) = (a.component(axis), b.component(axis), c.component(axis), d.component(axis))
      cubic_point(p, q, r, s, t, size)
    }
  }
}

spec fn agree(x: F64, y: F64, size: F64) -> Bool { x.is_near(y, 3e-14 * size) }

proof fn line_point(a: F64, b: F64, t: Fraction, size: F64) {
  require 1e-20 <= size <= 1e20, a.abs() <= size, b.abs() <= size

  claim agree(step(a, b, t), linear(a, b, t), size)
  claim agree(b, linear(a, b, 1.0), size)
  claim if t == 0.0 { agree(a, linear(a, b, t), size) }
}

proof fn quadratic_point(a: F64, b: F64, c: F64, t: Fraction, size: F64) {
  require 1e-20 <= size <= 1e20, a.abs() <= size, b.abs() <= size, c.abs() <= size

  claim agree(step(step(a, b, t), step(b, c, t), t), quadratic(a, b, c, t), size)
  claim agree(c, quadratic(a, b, c, 1.0), size)
  claim if t == 0.0 { agree(a, quadratic(a, b, c, t), size) }
}

proof fn cubic_point(a: F64, b: F64, c: F64, d: F64, t: Fraction, size: F64) {
  require 1e-20 <= size <= 1e20, a.abs() <= size, b.abs() <= size, c.abs() <= size, d.abs() <= size

  spec (ab, bc, cd) = (step(a, b, t), step(b, c, t), step(c, d, t))
  claim agree(step(step(ab, bc, t), step(bc, cd, t), t), cubic(a, b, c, d, t), size)
  claim agree(d, cubic(a, b, c, d, 1.0), size)
  claim if t == 0.0 { agree(a, cubic(a, b, c, d, t), size) }
}

// On this axis, every control point is from low to high.
pub spec fn is_between(curve: Curve, axis: Axis, low: F64, high: F64) -> Bool {
  low <= curve.start().component(axis) <= high
    and low <= inner(curve).0.component(axis) <= high
    and low <= inner(curve).1.component(axis) <= high
    and low <= curve.end().component(axis) <= high
}

pub proof fn curve_is_between_its_controls(
  curve: Curve,
  axis: Axis,
  t: Fraction,
  low: F64,
  high: F64,
  size: F64,
) {
  require 1e-20 <= size <= 1e20, fits(curve, axis, size), low.abs() <= size, high.abs() <= size
  require is_between(curve, axis, low, high)

  claim low - 5e-14 * size <= coordinate(curve, axis, t) <= high + 5e-14 * size

  match curve {
    :line(a, b) => line_is_between(a.component(axis), b.component(axis), t, low, high, size)
    :quadratic(a, b, c) => quadratic_is_between(
      a.component(axis),
      b.component(axis),
      c.component(axis),
      t,
      low,
      high,
      size,
    )
    :cubic(a, b, c, d) => {
      (p, q, r, s) = (a.component(axis), b.component(axis), c.component(axis), d.component(axis))
      cubic_is_between(p, q, r, s, t, low, high, size)
    }
  }
}

// A curve that's moved to start from a side is a sum of terms that all have one sign.
proof fn line_is_between(a: F64, b: F64, t: Fraction, low: F64, high: F64, size: F64) {
  require 1e-20 <= size <= 1e20,
    a.abs() <= size,
    b.abs() <= size,
    low.abs() <= size,
    high.abs() <= size
  require low <= a <= high, low <= b <= high

  claim low - 5e-14 * size <= linear(a, b, t) <= high + 5e-14 * size

  line_moves(a, b, t, low, size)
  line_moves(a, b, t, high, size)
  keeps_sign(a - low, b - low, b - low, b - low, t)
  keeps_sign(a - high, b - high, b - high, b - high, t)
  is_inside(linear(a, b, t), low, linear(a - low, b - low, t), size)
  is_inside(linear(a, b, t), high, linear(a - high, b - high, t), size)
}

proof fn quadratic_is_between(a: F64, b: F64, c: F64, t: Fraction, low: F64, high: F64, size: F64) {
  require 1e-20 <= size <= 1e20,
    a.abs() <= size,
    b.abs() <= size,
    c.abs() <= size,
    low.abs() <= size,
    high.abs() <= size
  require low <= a <= high, low <= b <= high, low <= c <= high

  claim low - 5e-14 * size <= quadratic(a, b, c, t) <= high + 5e-14 * size

  quadratic_moves(a, b, c, t, low, size)
  quadratic_moves(a, b, c, t, high, size)
  keeps_sign(a - low, b - low, c - low, c - low, t)
  keeps_sign(a - high, b - high, c - high, c - high, t)
  is_inside(quadratic(a, b, c, t), low, quadratic(a - low, b - low, c - low, t), size)
  is_inside(quadratic(a, b, c, t), high, quadratic(a - high, b - high, c - high, t), size)
}

proof fn cubic_is_between(
  a: F64,
  b: F64,
  c: F64,
  d: F64,
  t: Fraction,
  low: F64,
  high: F64,
  size: F64,
) {
  require 1e-20 <= size <= 1e20,
    a.abs() <= size,
    b.abs() <= size,
    c.abs() <= size,
    d.abs() <= size,
    low.abs() <= size,
    high.abs() <= size
  require low <= a <= high, low <= b <= high, low <= c <= high, low <= d <= high

  claim low - 5e-14 * size <= cubic(a, b, c, d, t) <= high + 5e-14 * size

  cubic_moves(a, b, c, d, t, low, size)
  cubic_moves(a, b, c, d, t, high, size)
  keeps_sign(a - low, b - low, c - low, d - low, t)
  keeps_sign(a - high, b - high, c - high, d - high, t)
  is_inside(cubic(a, b, c, d, t), low, cubic(a - low, b - low, c - low, d - low, t), size)
  is_inside(cubic(a, b, c, d, t), high, cubic(a - high, b - high, c - high, d - high, t), size)
}

spec fn is_moved(point: F64, side: F64, moved: F64, size: F64) -> Bool {
  point.abs() <= 30.0 * size and moved.abs() <= 1e22 and (point - side).is_near(moved, 3e-14 * size)
}

proof fn line_moves(a: F64, b: F64, t: Fraction, side: F64, size: F64) {
  require 1e-20 <= size <= 1e20, a.abs() <= size, b.abs() <= size, side.abs() <= size

  claim is_moved(linear(a, b, t), side, linear(a - side, b - side, t), size)
}

proof fn quadratic_moves(a: F64, b: F64, c: F64, t: Fraction, side: F64, size: F64) {
  require 1e-20 <= size <= 1e20,
    a.abs() <= size,
    b.abs() <= size,
    c.abs() <= size,
    side.abs() <= size

  claim is_moved(quadratic(a, b, c, t), side, quadratic(a - side, b - side, c - side, t), size)
}

proof fn cubic_moves(a: F64, b: F64, c: F64, d: F64, t: Fraction, side: F64, size: F64) {
  require 1e-20 <= size <= 1e20,
    a.abs() <= size,
    b.abs() <= size,
    c.abs() <= size,
    d.abs() <= size,
    side.abs() <= size

  claim is_moved(cubic(a, b, c, d, t), side, cubic(a - side, b - side, c - side, d - side, t), size)
}

proof fn keeps_sign(a: F64, b: F64, c: F64, d: F64, t: Fraction) {
  require a.abs() <= 1e21, b.abs() <= 1e21, c.abs() <= 1e21, d.abs() <= 1e21

  claim if a >= 0.0 and b >= 0.0 and c >= 0.0 and d >= 0.0 {
    linear(a, b, t) >= 0.0 and quadratic(a, b, c, t) >= 0.0 and cubic(a, b, c, d, t) >= 0.0
  }

  claim if a <= 0.0 and b <= 0.0 and c <= 0.0 and d <= 0.0 {
    linear(a, b, t) <= 0.0 and quadratic(a, b, c, t) <= 0.0 and cubic(a, b, c, d, t) <= 0.0
  }
}

proof fn is_inside(point: F64, side: F64, moved: F64, size: F64) {
  require 1e-20 <= size <= 1e20, side.abs() <= size, is_moved(point, side, moved, size)

  claim if moved >= 0.0 { side - 5e-14 * size <= point }
  claim if moved <= 0.0 { point <= side + 5e-14 * size }
}
