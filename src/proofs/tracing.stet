// Why the halves of a split trace the curve.
import vectors { Axis }
import ../curve { Curve, Fraction }
import ../textbook { coordinate, cubic, fits, linear, quadratic, traces }

pub proof fn halves_trace_the_curve(curve: Curve, t: Fraction) {
  require 0.0 < t < 1.0

  spec (first, second) = (curve.split(t).0, curve.split(t).1)
  claim traces(first, curve, 0.0, t, 1e-13) and traces(second, curve, t, 1.0, 1e-13)

  prove every axis: Axis {
    every size: F64 {
      every u: Fraction {
        if 1e-40 <= size <= 1e20 and fits(curve, axis, size) {
          agree(coordinate(first, axis, u), coordinate(curve, axis, step(0.0, t, u)), size)
            and agree(coordinate(second, axis, u), coordinate(curve, axis, step(t, 1.0, u)), size)
        }
      }
    }
  } by {
    halves_agree(curve, axis, t, u, size)
  }
}

pub proof fn halves_agree(curve: Curve, axis: Axis, t: Fraction, u: Fraction, size: F64) {
  require 1e-40 <= size <= 1e20, fits(curve, axis, size), 0.0 < t < 1.0

  spec (first, second) = (curve.split(t).0, curve.split(t).1)
  claim agree(coordinate(first, axis, u), coordinate(curve, axis, step(0.0, t, u)), size)
  claim agree(coordinate(second, axis, u), coordinate(curve, axis, step(t, 1.0, u)), size)

  match curve {
    :line(a, b) => line_splits(a.component(axis), b.component(axis), t, u, size)
    :quadratic(a, b, c) =>
      quadratic_splits(a.component(axis), b.component(axis), c.component(axis), t, u, size)
    :cubic(a, b, c, d) => {
      (p, q, r, s) = (a.component(axis), b.component(axis), c.component(axis), d.component(axis))
      cubic_first_half(p, q, r, s, t, u, size)
      cubic_second_half(p, q, r, s, t, u, size)
    }
  }
}

spec fn agree(x: F64, y: F64, size: F64) -> Bool { x.is_near(y, 1e-13 * size) }

// One coordinate of curve.mix, when t is strictly between 0 and 1.
pub spec fn step(a: F64, b: F64, t: F64) -> F64 { a + (b - a) * t }

proof fn line_splits(a: F64, b: F64, t: Fraction, u: Fraction, size: F64) {
  require 1e-40 <= size <= 1e20, a.abs() <= size, b.abs() <= size

  spec cut = step(a, b, t)
  claim agree(linear(a, cut, u), linear(a, b, step(0.0, t, u)), size)
  claim agree(linear(cut, b, u), linear(a, b, step(t, 1.0, u)), size)
}

proof fn quadratic_splits(a: F64, b: F64, c: F64, t: Fraction, u: Fraction, size: F64) {
  require 1e-40 <= size <= 1e20, a.abs() <= size, b.abs() <= size, c.abs() <= size

  spec (ab, bc) = (step(a, b, t), step(b, c, t))
  spec cut = step(ab, bc, t)
  claim agree(quadratic(a, ab, cut, u), quadratic(a, b, c, step(0.0, t, u)), size)
  claim agree(quadratic(cut, bc, c, u), quadratic(a, b, c, step(t, 1.0, u)), size)
}

// A cubic's two halves together are more than the prover can take at once.
proof fn cubic_first_half(a: F64, b: F64, c: F64, d: F64, t: Fraction, u: Fraction, size: F64) {
  require 1e-40 <= size <= 1e20, a.abs() <= size, b.abs() <= size, c.abs() <= size, d.abs() <= size

  spec (ab, bc, cd) = (step(a, b, t), step(b, c, t), step(c, d, t))
  spec (abc, bcd) = (step(ab, bc, t), step(bc, cd, t))
  claim agree(cubic(a, ab, abc, step(abc, bcd, t), u), cubic(a, b, c, d, step(0.0, t, u)), size)
}

proof fn cubic_second_half(a: F64, b: F64, c: F64, d: F64, t: Fraction, u: Fraction, size: F64) {
  require 1e-40 <= size <= 1e20, a.abs() <= size, b.abs() <= size, c.abs() <= size, d.abs() <= size

  spec (ab, bc, cd) = (step(a, b, t), step(b, c, t), step(c, d, t))
  spec (abc, bcd) = (step(ab, bc, t), step(bc, cd, t))
  claim agree(cubic(step(abc, bcd, t), bcd, cd, d, u), cubic(a, b, c, d, step(t, 1.0, u)), size)
}
