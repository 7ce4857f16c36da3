// How much rounding one halving adds. Forty of them can pile up, so this bound is ten times tighter
// than the one for a split at any t.
import vectors { Axis }
import ../curve { Curve, Fraction }
import ../textbook { coordinate, cubic, fits, linear, quadratic }
import ./tracing { step }

pub proof fn halves_agree(curve: Curve, axis: Axis, u: Fraction, size: F64) {
  require 1e-20 <= size <= 2e20, fits(curve, axis, size)

  spec (first, second) = (curve.split(0.5).0, curve.split(0.5).1)
  claim agree(coordinate(first, axis, u), coordinate(curve, axis, 0.5 * u), size)
  claim agree(coordinate(second, axis, u), coordinate(curve, axis, 0.5 + 0.5 * u), size)

  match curve {
    :line(a, b) => line_halves(a.component(axis), b.component(axis), u, size)
    :quadratic(a, b, c) =>
      quadratic_halves(a.component(axis), b.component(axis), c.component(axis), u, size)
    :cubic(a, b, c, d) => {
      (p, q, r, s) = (a.component(axis), b.component(axis), c.component(axis), d.component(axis))
      cubic_first_half(p, q, r, s, u, size)
      cubic_second_half(p, q, r, s, u, size)
    }
  }
}

spec fn agree(x: F64, y: F64, size: F64) -> Bool { x.is_near(y, 1e-14 * size) }

proof fn line_halves(a: F64, b: F64, u: Fraction, size: F64) {
  require 1e-20 <= size <= 2e20, a.abs() <= size, b.abs() <= size

  claim agree(linear(a, step(a, b, 0.5), u), linear(a, b, 0.5 * u), size)
  claim agree(linear(step(a, b, 0.5), b, u), linear(a, b, 0.5 + 0.5 * u), size)
}

proof fn quadratic_halves(a: F64, b: F64, c: F64, u: Fraction, size: F64) {
  require 1e-20 <= size <= 2e20, a.abs() <= size, b.abs() <= size, c.abs() <= size

  spec (ab, bc) = (step(a, b, 0.5), step(b, c, 0.5))
  claim agree(quadratic(a, ab, step(ab, bc, 0.5), u), quadratic(a, b, c, 0.5 * u), size)
  claim agree(quadratic(step(ab, bc, 0.5), bc, c, u), quadratic(a, b, c, 0.5 + 0.5 * u), size)
}

proof fn cubic_first_half(a: F64, b: F64, c: F64, d: F64, u: Fraction, size: F64) {
  require 1e-20 <= size <= 2e20, a.abs() <= size, b.abs() <= size, c.abs() <= size, d.abs() <= size

  spec (ab, bc, cd) = (step(a, b, 0.5), step(b, c, 0.5), step(c, d, 0.5))
  spec (abc, bcd) = (step(ab, bc, 0.5), step(bc, cd, 0.5))
  claim agree(cubic(a, ab, abc, step(abc, bcd, 0.5), u), cubic(a, b, c, d, 0.5 * u), size)
}

proof fn cubic_second_half(a: F64, b: F64, c: F64, d: F64, u: Fraction, size: F64) {
  require 1e-20 <= size <= 2e20, a.abs() <= size, b.abs() <= size, c.abs() <= size, d.abs() <= size

  spec (ab, bc, cd) = (step(a, b, 0.5), step(b, c, 0.5), step(c, d, 0.5))
  spec (abc, bcd) = (step(ab, bc, 0.5), step(bc, cd, 0.5))
  claim agree(cubic(step(abc, bcd, 0.5), bcd, cd, d, u), cubic(a, b, c, d, 0.5 + 0.5 * u), size)
}

// The prover can't rule out that rounding takes a midpoint a little past both its ends.
pub proof fn halves_fit(curve: Curve, axis: Axis, size: F64, larger: F64) {
  require 1e-20 <= size <= 2e20, fits(curve, axis, size), 1.00001 * size <= larger

  claim fits(curve.split(0.5).0, axis, larger) and fits(curve.split(0.5).1, axis, larger)

  match curve {
    :line(a, b) => {
      (p, q) = (a.component(axis), b.component(axis))
      midpoints_fit(p, q, q, q, size)
    }
    :quadratic(a, b, c) => {
      (p, q, r) = (a.component(axis), b.component(axis), c.component(axis))
      midpoints_fit(p, q, r, r, size)
    }
    :cubic(a, b, c, d) => midpoints_fit(
      a.component(axis),
      b.component(axis),
      c.component(axis),
      d.component(axis),
      size,
    )
  }
}

proof fn midpoints_fit(a: F64, b: F64, c: F64, d: F64, size: F64) {
  require 1e-20 <= size <= 2e20, a.abs() <= size, b.abs() <= size, c.abs() <= size, d.abs() <= size

  spec (ab, bc, cd) = (step(a, b, 0.5), step(b, c, 0.5), step(c, d, 0.5))
  spec (abc, bcd) = (step(ab, bc, 0.5), step(bc, cd, 0.5))
  spec larger = 1.00001 * size
  claim size <= larger and ab.abs() <= larger and bc.abs() <= larger and cd.abs() <= larger
  claim abc.abs() <= larger and bcd.abs() <= larger and step(abc, bcd, 0.5).abs() <= larger
}
