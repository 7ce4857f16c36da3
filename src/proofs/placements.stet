// Why placing opens no gap, and why a position names the same place afterward.
import vectors { Axis }
import ../chain { Chain, is_unbroken, meet }
import ../curve { Curve, Fraction, Vector }
import ../textbook { coordinate, placed, placing_fits }
import ./weights { Weights, inner, pulled, weighted }

pub proof fn joints_stay_closed(original: Chain, curves: [Curve], scale: F64, offset: Vector) {
  require curves.size == original.curves.size
  require every i, curve in original.curves { identical(curves[i], placed(curve, scale, offset)) }
  require every curve in curves { textbook.fits_all_axes(curve, 1e100) }

  claim is_unbroken(curves)
  claim if original.is_closed { meet(curves[curves.size - 1].end(), curves[0].start()) }

  prove every i in 1..curves.size { meet(curves[i - 1].end(), curves[i].start()) } by {
    curves_still_meet(original.curves[i - 1], original.curves[i], scale, offset)
  }

  curves_still_meet(original.curves[curves.size - 1], original.curves[0], scale, offset)
}

proof fn curves_still_meet(first: Curve, second: Curve, scale: F64, offset: Vector) {
  require textbook.fits_all_axes(placed(first, scale, offset), 1e100)

  claim if meet(first.end(), second.start()) {
    meet(placed(first, scale, offset).end(), placed(second, scale, offset).start())
  }

  points_still_meet(first.end(), second.start(), scale, offset)
}

proof fn points_still_meet(a: Vector, b: Vector, scale: F64, offset: Vector) {
  require (a * scale + offset).is_finite()

  claim if meet(a, b) { meet(a * scale + offset, b * scale + offset) }
}

pub proof fn point_is_placed(
  curve: Curve,
  scale: F64,
  offset: Vector,
  t: Fraction,
  axis: Axis,
  size: F64,
  new_size: F64,
) {
  require placing_fits(curve, scale, offset, axis, size, new_size)

  spec (moved, shift) = (placed(curve, scale, offset), offset.component(axis))
  claim coordinate(moved, axis, t)
    .is_near(coordinate(curve, axis, t) * scale + shift, 2e-13 * new_size)

  (a, b) = (curve.start().component(axis), inner(curve).0.component(axis))
  (c, d) = (inner(curve).1.component(axis), curve.end().component(axis))
  Weights { first, second, end } = weights.weights_at(curve, t)
  weights.weights_are_shares(curve, t)
  weights.coordinate_is_weighted(curve, axis, t, size)
  weights.coordinate_is_weighted(moved, axis, t, new_size)
  pull_is_placed(a, b, c, d, first, second, end, scale, shift, size, new_size)

  (before, after) = (coordinate(curve, axis, t), coordinate(moved, axis, t))
  (pulled_before, pulled_after) = (weighted(curve, axis, t), weighted(moved, axis, t))
  error_is_scaled(before, pulled_before, scale, shift, size, new_size)
  errors_add_up(
    after,
    pulled_after,
    pulled_before * scale + shift,
    before * scale + shift,
    new_size,
  )
}

spec fn are_in_range(scale: F64, shift: F64, size: F64, new_size: F64) -> Bool {
  1e-20 <= size <= 1e20
    and 1e-20 <= new_size <= 1e20
    and 1e-20 <= scale <= 1e20
    and size * scale <= new_size
    and shift.abs() <= new_size
}

proof fn pull_is_placed(
  a: F64,
  b: F64,
  c: F64,
  d: F64,
  v: Fraction,
  w: Fraction,
  z: Fraction,
  scale: F64,
  shift: F64,
  size: F64,
  new_size: F64,
) {
  require are_in_range(scale, shift, size, new_size)
  require a.abs() <= size, b.abs() <= size, c.abs() <= size, d.abs() <= size

  claim pulled(a * scale + shift, b * scale + shift, c * scale + shift, d * scale + shift, v, w, z)
    .is_near(pulled(a, b, c, d, v, w, z) * scale + shift, 3e-14 * new_size)
}

proof fn error_is_scaled(x: F64, y: F64, scale: F64, shift: F64, size: F64, new_size: F64) {
  require are_in_range(scale, shift, size, new_size)
  require x.abs() <= 30.0 * size, x.is_near(y, 3e-14 * size)

  claim (y * scale + shift).is_near(x * scale + shift, 1e-13 * new_size)

  prove y.abs() <= 31.0 * size
  prove (x * scale).abs() <= 32.0 * new_size and (y * scale).abs() <= 32.0 * new_size
  prove ((x - y) * scale).abs() <= 4e-14 * new_size
  prove (x * scale - y * scale).is_near((x - y) * scale, 3e-14 * new_size)

  error_is_moved(x * scale, y * scale, (x - y) * scale, shift, new_size)
}

proof fn error_is_moved(x: F64, y: F64, gap: F64, shift: F64, size: F64) {
  require 1e-20 <= size <= 1e20, x.abs() <= 32.0 * size, y.abs() <= 32.0 * size, shift.abs() <= size
  require gap.abs() <= 4e-14 * size, (x - y).is_near(gap, 3e-14 * size)

  claim (y + shift).is_near(x + shift, 1e-13 * size)
}

proof fn errors_add_up(a: F64, b: F64, c: F64, d: F64, size: F64) {
  require 1e-20 <= size <= 1e20, a.abs() <= 30.0 * size
  require a.is_near(b, 3e-14 * size), b.is_near(c, 3e-14 * size), c.is_near(d, 1e-13 * size)

  claim a.is_near(d, 2e-13 * size)
}
