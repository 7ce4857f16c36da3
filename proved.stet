// Proofs that the package's curves are the textbook's. Its users can't import this file.
//
// The prover needs a range for each float, so these are for coordinates up to a million, where an
// F64's last digit is worth about 1e-10.
import vectors { Axis }
import ./src/curve { Curve, Fraction }

// The definition of a Bézier curve: its control points, weighted by the Bernstein polynomials.
spec fn true_point(curve: Curve, axis: Axis, t: F64) -> F64 {
  match curve {
    :line(a, b) => linear(a.component(axis), b.component(axis), t)
    :quadratic(a, b, c) => quadratic(a.component(axis), b.component(axis), c.component(axis), t)
    :cubic(a, b, c, d) =>
      cubic(a.component(axis), b.component(axis), c.component(axis), d.component(axis), t)
  }
}

spec fn linear(a: F64, b: F64, t: F64) -> F64 { (1.0 - t) * a + t * b }

spec fn quadratic(a: F64, b: F64, c: F64, t: F64) -> F64 {
  s = 1.0 - t
  s * s * a + 2.0 * s * t * b + t * t * c
}

spec fn cubic(a: F64, b: F64, c: F64, d: F64, t: F64) -> F64 {
  s = 1.0 - t
  s * s * s * a + 3.0 * s * s * t * b + 3.0 * s * t * t * c + t * t * t * d
}

spec fn fits(x: F64) -> Bool { x.abs() <= 1e6 }
spec fn agree(x: F64, y: F64) -> Bool { (x - y).abs() <= 1e-7 }

spec fn is_in_range(curve: Curve, axis: Axis) -> Bool {
  match curve {
    :line(a, b) => fits(a.component(axis)) and fits(b.component(axis))
    :quadratic(a, b, c) =>
      fits(a.component(axis)) and fits(b.component(axis)) and fits(c.component(axis))
    :cubic(a, b, c, d) => fits(a.component(axis))
      and fits(b.component(axis))
      and fits(c.component(axis))
      and fits(d.component(axis))
  }
}

// Every point of each half of a split is the original's point, at the matching parameter.
pub proof fn halves_trace_the_curve(curve: Curve, axis: Axis, t: Fraction, u: Fraction) {
  require is_in_range(curve, axis), 0.0 < t < 1.0

  claim agree(true_point(curve.split(t).0, axis, u), true_point(curve, axis, t * u))
  claim agree(true_point(curve.split(t).1, axis, u), true_point(curve, axis, t + (1.0 - t) * u))

  match curve {
    :line(a, b) => line_splits(a.component(axis), b.component(axis), t, u)
    :quadratic(a, b, c) =>
      quadratic_splits(a.component(axis), b.component(axis), c.component(axis), t, u)
    :cubic(a, b, c, d) =>
      cubic_splits(a.component(axis), b.component(axis), c.component(axis), d.component(axis), t, u)
  }
}

// One coordinate of curve.mix, when t is strictly between 0 and 1.
spec fn step(a: F64, b: F64, t: F64) -> F64 { a + (b - a) * t }

proof fn line_splits(a: F64, b: F64, t: Fraction, u: Fraction) {
  require fits(a), fits(b)

  spec cut = step(a, b, t)
  claim agree(linear(a, cut, u), linear(a, b, t * u))
  claim agree(linear(cut, b, u), linear(a, b, t + (1.0 - t) * u))
}

proof fn quadratic_splits(a: F64, b: F64, c: F64, t: Fraction, u: Fraction) {
  require fits(a), fits(b), fits(c)

  spec ab = step(a, b, t)
  spec bc = step(b, c, t)
  spec cut = step(ab, bc, t)
  claim agree(quadratic(a, ab, cut, u), quadratic(a, b, c, t * u))
  claim agree(quadratic(cut, bc, c, u), quadratic(a, b, c, t + (1.0 - t) * u))
}

proof fn cubic_splits(a: F64, b: F64, c: F64, d: F64, t: Fraction, u: Fraction) {
  require fits(a), fits(b), fits(c), fits(d)

  spec ab = step(a, b, t)
  spec bc = step(b, c, t)
  spec cd = step(c, d, t)
  spec abc = step(ab, bc, t)
  spec bcd = step(bc, cd, t)
  spec cut = step(abc, bcd, t)
  claim agree(cubic(a, ab, abc, cut, u), cubic(a, b, c, d, t * u))
  claim agree(cubic(cut, bcd, cd, d, u), cubic(a, b, c, d, t + (1.0 - t) * u))
}
