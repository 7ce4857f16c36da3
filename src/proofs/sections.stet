// Why a section traces the curve that it's cut from.
//
// Only proved.stet cites this. Every program that imports the package proves the claims on Chain
// again, with whatever they rely on, and `cubic_section` takes a long search.
import vectors { Axis }
import ../curve { Curve, Fraction }
import ../textbook { coordinate, cubic, fits, linear, quadratic, traces }
import ./tracing { step }

pub proof fn section_traces_the_curve(curve: Curve, low: Fraction, high: Fraction) {
  require low < high

  spec part = curve.section(low, high)
  claim traces(part, curve, low, high, 1e-12)

  prove every axis: Axis {
    every size: F64 {
      every u: Fraction {
        if 1e-40 <= size <= 1e20 and fits(curve, axis, size) {
          agree(coordinate(part, axis, u), coordinate(curve, axis, step(low, high, u)), size)
        }
      }
    }
  } by {
    section_agrees(curve, axis, low, high, u, size)
  }
}

proof fn section_agrees(
  curve: Curve,
  axis: Axis,
  low: Fraction,
  high: Fraction,
  u: Fraction,
  size: F64,
) {
  require 1e-40 <= size <= 1e20, fits(curve, axis, size), low < high

  spec part = curve.section(low, high)
  claim agree(coordinate(part, axis, u), coordinate(curve, axis, step(low, high, u)), size)

  // A section that reaches an end of the curve is a half of a split.
  if high == 1.0 { prove identical(high, 1.0) }
  t = step(low, high, u)
  if low == 0.0 and high == 1.0 {
    starts_at_zero(low, high, u)
    is_its_own_point(curve, axis, u, size)
    equal_parameters_agree(coordinate(part, axis, u), curve, axis, u, t, size)
  } else if low == 0.0 {
    prove identical(part, curve.split(high).0)
    tracing.halves_agree(curve, axis, high, u, size)
    starts_at_zero(low, high, u)
    equal_parameters_agree(coordinate(part, axis, u), curve, axis, step(0.0, high, u), t, size)
  } else if high == 1.0 {
    prove identical(part, curve.split(low).1)
    tracing.halves_agree(curve, axis, low, u, size)
    equal_parameters_agree(coordinate(part, axis, u), curve, axis, t, t, size)
  } else {
    middle_agrees(curve, axis, low, high, u, size)
  }
}

spec fn agree(x: F64, y: F64, size: F64) -> Bool { x.is_near(y, 1e-12 * size) }

// The low end may be -0.
proof fn starts_at_zero(low: Fraction, high: Fraction, u: Fraction) {
  require low == 0.0, high > 0.0

  claim step(low, high, u) == step(0.0, high, u) and step(0.0, 1.0, u) == u
}

proof fn is_its_own_point(curve: Curve, axis: Axis, u: Fraction, size: F64) {
  require 1e-40 <= size <= 1e20, fits(curve, axis, size)

  claim coordinate(curve, axis, u).is_near(coordinate(curve, axis, u), 1e-13 * size)
}

proof fn equal_parameters_agree(x: F64, curve: Curve, axis: Axis, t: F64, u: F64, size: F64) {
  require 1e-40 <= size <= 1e20, t == u, x.is_near(coordinate(curve, axis, t), 1e-13 * size)

  claim agree(x, coordinate(curve, axis, u), size)

  prove 1e-13 * size <= 1e-12 * size

  match curve {
    :line(a, b) => same_point(x, a.component(axis), b.component(axis), 0.0, 0.0, t, u, size)
    :quadratic(a, b, c) =>
      same_point(x, a.component(axis), b.component(axis), c.component(axis), 0.0, t, u, size)
    :cubic(a, b, c, d) => {
      (p, q, r, s) = (a.component(axis), b.component(axis), c.component(axis), d.component(axis))
      same_point(x, p, q, r, s, t, u, size)
    }
  }
}

proof fn same_point(x: F64, a: F64, b: F64, c: F64, d: F64, t: F64, u: F64, size: F64) {
  require t == u

  spec error = 1e-13 * size
  claim if x.is_near(linear(a, b, t), error) { x.is_near(linear(a, b, u), error) }
  claim if x.is_near(quadratic(a, b, c, t), error) { x.is_near(quadratic(a, b, c, u), error) }
  claim if x.is_near(cubic(a, b, c, d, t), error) { x.is_near(cubic(a, b, c, d, u), error) }
}

proof fn middle_agrees(
  curve: Curve,
  axis: Axis,
  low: Fraction,
  high: Fraction,
  u: Fraction,
  size: F64,
) {
  require 1e-40 <= size <= 1e20, fits(curve, axis, size), 0.0 < low < high < 1.0

  spec part = curve.section(low, high)
  claim agree(coordinate(part, axis, u), coordinate(curve, axis, step(low, high, u)), size)

  match curve {
    :line(a, b) => line_section(a.component(axis), b.component(axis), low, high, u, size)
    :quadratic(a, b, c) =>
      quadratic_section(a.component(axis), b.component(axis), c.component(axis), low, high, u, size)
    :cubic(a, b, c, d) => {
      (p, q, r, s) = (a.component(axis), b.component(axis), c.component(axis), d.component(axis))
      cubic_section(p, q, r, s, low, high, u, size)
    }
  }
}

spec fn step_twice(a: F64, b: F64, c: F64, first: F64, second: F64) -> F64 {
  step(step(a, b, first), step(b, c, first), second)
}

proof fn line_section(a: F64, b: F64, low: Fraction, high: Fraction, u: Fraction, size: F64) {
  require 1e-40 <= size <= 1e20, a.abs() <= size, b.abs() <= size

  claim agree(linear(step(a, b, low), step(a, b, high), u), linear(a, b, step(low, high, u)), size)
}

proof fn quadratic_section(
  a: F64,
  b: F64,
  c: F64,
  low: Fraction,
  high: Fraction,
  u: Fraction,
  size: F64,
) {
  require 1e-40 <= size <= 1e20, a.abs() <= size, b.abs() <= size, c.abs() <= size

  spec (start, end) = (step_twice(a, b, c, low, low), step_twice(a, b, c, high, high))
  spec control = step_twice(a, b, c, low, high)
  claim agree(quadratic(start, control, end, u), quadratic(a, b, c, step(low, high, u)), size)
}

proof fn cubic_section(
  a: F64,
  b: F64,
  c: F64,
  d: F64,
  low: Fraction,
  high: Fraction,
  u: Fraction,
  size: F64,
) {
  require 1e-40 <= size <= 1e20, a.abs() <= size, b.abs() <= size, c.abs() <= size, d.abs() <= size

  spec (ab, bc, cd) = (step(a, b, low), step(b, c, low), step(c, d, low))
  spec (start, first) = (step_twice(ab, bc, cd, low, low), step_twice(ab, bc, cd, low, high))
  spec second = step_twice(ab, bc, cd, high, high)
  spec end = step_twice(step(a, b, high), step(b, c, high), step(c, d, high), high, high)
  claim agree(cubic(start, first, second, end, u), cubic(a, b, c, d, step(low, high, u)), size)
}
