// Why a curve is near its chord if its control points are, and why the chord is near the curve.
//
// Each inner control point has a foot on the chord. The curve's point at u is offset from a point
// of the chord by a weighted sum of the control points' own offsets from their feet. The weights
// are small enough to leave a tenth of the tolerance for rounding.
import vectors { Axis }
import ../curve { Curve, Fraction, Vector }
import ../chain { meet }
import ../flattening { hugs_chord }
import ../textbook { are_within, coordinate, fits, fits_all_axes, leeway, linear }
import ./feet { progress }
import ./squares { is_gap_small, square }
import ./tracing { step }
import ./weights { inner, pulled, weighted, weights_at }

// The inner control points are within the tolerance of feet that are p and q along the chord.
pub spec fn has_feet(piece: Curve, p: F64, q: F64, tolerance: F64) -> Bool {
  squared(piece, inner(piece).0, p) <= tolerance * tolerance
    and squared(piece, inner(piece).1, q) <= tolerance * tolerance
}

pub spec fn is_flat(piece: Curve, tolerance: F64) -> Bool {
  any p: Fraction {
    any q: Fraction { has_feet(piece, p, q, tolerance) }
  }
}

spec fn squared(piece: Curve, control: Vector, foot: F64) -> F64 {
  (x, y, z) =
    (lift(piece, control, foot, 0), lift(piece, control, foot, 1), lift(piece, control, foot, 2))
  x * x + y * y + z * z
}

// How far a control point is from its foot, on one axis.
spec fn lift(piece: Curve, control: Vector, foot: F64, axis: Axis) -> F64 {
  control.component(axis) - step(piece.start().component(axis), piece.end().component(axis), foot)
}

spec fn offset(piece: Curve, p: F64, q: F64, u: F64, axis: Axis) -> F64 {
  weights_at(piece, u).first * lift(piece, inner(piece).0, p, axis)
    + weights_at(piece, u).second * lift(piece, inner(piece).1, q, axis)
}

pub proof fn feet_exist(piece: Curve, tolerance: F64, size: F64) {
  require hugs_chord(piece, tolerance),
    1e-20 <= tolerance <= 1e20,
    size <= 2e20,
    fits_all_axes(piece, size)

  claim any p: Fraction {
    any q: Fraction { has_feet(piece, p, q, tolerance) }
  }

  if piece is :line(a, b) {
    // A line's inner control points are its start, on every axis.
    start_is_its_own_foot(a.x, b.x)
    start_is_its_own_foot(a.y, b.y)
    start_is_its_own_foot(a.z, b.z)  // The same holds in depth.
    no_lift_is_within(
      lift(piece, a, 0.0, 0),
      lift(piece, a, 0.0, 1),
      lift(piece, a, 0.0, 2),
      tolerance,
    )
  } else {
    (start, end) = (piece.start(), piece.end())
    prove every p: Fraction {
      every q: Fraction {
        if (inner(piece).0 - (start + (end - start) * p)).length_squared() <= tolerance * tolerance
            and (inner(piece).1 - (start + (end - start) * q)).length_squared()
              <= tolerance * tolerance {
          is_flat(piece, tolerance)
        }
      }
    } by {
      these_feet_will_do(piece, p, q, tolerance)
    }
  }
}

proof fn these_feet_will_do(piece: Curve, p: Fraction, q: Fraction, tolerance: F64) {
  require has_feet(piece, p, q, tolerance)

  claim is_flat(piece, tolerance)
}

proof fn start_is_its_own_foot(a: F64, b: F64) {
  require a.abs() <= 2e20, b.abs() <= 2e20

  claim a - step(a, b, 0.0) == 0.0
}

proof fn no_lift_is_within(x: F64, y: F64, z: F64, tolerance: F64) {
  require x == 0.0, y == 0.0, z == 0.0, 1e-20 <= tolerance <= 1e20

  claim x * x + y * y + z * z <= tolerance * tolerance
}

// The piece's point at u is the whole curve's point at t, but for this much rounding on each axis.
pub spec fn stands_for(piece: Curve, u: F64, whole: Curve, t: F64, drift: F64) -> Bool {
  every axis: Axis {
    coordinate(piece, axis, u).is_near(coordinate(whole, axis, t), drift)
  }
}

pub proof fn point_is_near_chord(
  whole: Curve,
  t: Fraction,
  piece: Curve,
  u: Fraction,
  p: Fraction,
  q: Fraction,
  from: Vector,
  share: Fraction,
  tolerance: F64,
  size: F64,
) {
  spec reach = 1.01 * size

  require 1e-20 <= size <= 1e20, 1e-20 <= tolerance <= 1e20
  require fits_all_axes(whole, reach), fits_all_axes(piece, reach), meet(from, piece.start())
  require has_feet(piece, p, q, tolerance), share.is_near(progress(piece, p, q, u), 1e-13)
  require stands_for(piece, u, whole, t, 7.1e-13 * reach)

  spec chord = Curve.line(from, piece.end())
  claim are_within(whole, t, chord, share, leeway(tolerance, size))

  prove 1e-20 <= reach <= 2e20
  gap_on_axis(whole, t, piece, u, p, q, from, share, 0, reach)
  gap_on_axis(whole, t, piece, u, p, q, from, share, 1, reach)
  gap_on_axis(whole, t, piece, u, p, q, from, share, 2, reach)
  (b, c) = inner(piece)
  (x1, y1, z1) =
    (square(lift(piece, b, p, 0)), square(lift(piece, b, p, 1)), square(lift(piece, b, p, 2)))
  (x2, y2, z2) =
    (square(lift(piece, c, q, 0)), square(lift(piece, c, q, 1)), square(lift(piece, c, q, 2)))
  squares.lifts_add_up(x1, y1, z1, x2, y2, z2, square(tolerance))
  x = square(coordinate(whole, 0, t) - coordinate(chord, 0, share))
  y = square(coordinate(whole, 1, t) - coordinate(chord, 1, share))
  z = square(coordinate(whole, 2, t) - coordinate(chord, 2, share))
  noise = square(1.1e-12 * reach)
  squares.gaps_add_up(x, y, z, x1 + x2, y1 + y2, z1 + z2, noise)
  squares.totals_compose(x + y + z, (x1 + x2) + (y1 + y2) + (z1 + z2), square(tolerance), noise)
  squares.leeway_is_enough(tolerance, size)
}

proof fn gap_on_axis(
  whole: Curve,
  t: Fraction,
  piece: Curve,
  u: Fraction,
  p: Fraction,
  q: Fraction,
  from: Vector,
  share: Fraction,
  axis: Axis,
  size: F64,
) {
  require 1e-20 <= size <= 2e20, fits(whole, axis, size), fits(piece, axis, size)
  require meet(from, piece.start()), share.is_near(progress(piece, p, q, u), 1e-13)
  require coordinate(piece, axis, u).is_near(coordinate(whole, axis, t), 7.1e-13 * size)

  spec gap = coordinate(whole, axis, t) - coordinate(Curve.line(from, piece.end()), axis, share)
  spec (first, second) =
    (lift(piece, inner(piece).0, p, axis), lift(piece, inner(piece).1, q, axis))
  claim is_gap_small(square(gap), square(first), square(second), square(1.1e-12 * size))

  weights.weights_are_shares(piece, u)
  weights.coordinate_is_weighted(piece, axis, u, size)
  weights.coordinate_is_weighted(whole, axis, t, size)
  feet.progress_is_a_share(piece, p, q, u)
  (a, d) = (piece.start().component(axis), piece.end().component(axis))
  (b, c) = (inner(piece).0.component(axis), inner(piece).1.component(axis))
  w = weights_at(piece, u)
  along = progress(piece, p, q, u)
  aside = offset(piece, p, q, u, axis)
  splits_in_two(a, b, c, d, w.first, w.second, w.end, p, q, size)
  parts_are_in_range(a, b, c, d, w.first, w.second, w.end, p, q, size)
  slides_along(from.component(axis), a, d, along, share, size)
  gap_is_the_offset(
    coordinate(whole, axis, t),
    coordinate(piece, axis, u),
    weighted(piece, axis, u),
    linear(a, d, along),
    aside,
    linear(from.component(axis), d, share),
    size,
  )
  squares.offset_is_short(first, second, w.first, w.second)
  squares.gap_is_small(gap, aside, square(first), square(second), size)
}

proof fn splits_in_two(
  a: F64,
  b: F64,
  c: F64,
  d: F64,
  v: Fraction,
  w: Fraction,
  z: Fraction,
  p: Fraction,
  q: Fraction,
  size: F64,
) {
  require 1e-20 <= size <= 2e20, a.abs() <= size, b.abs() <= size, c.abs() <= size, d.abs() <= size

  spec aside = v * (b - step(a, d, p)) + w * (c - step(a, d, q))
  claim pulled(a, b, c, d, v, w, z).is_near(linear(a, d, v * p + w * q + z) + aside, 5e-14 * size)
}

proof fn parts_are_in_range(
  a: F64,
  b: F64,
  c: F64,
  d: F64,
  v: Fraction,
  w: Fraction,
  z: Fraction,
  p: Fraction,
  q: Fraction,
  size: F64,
) {
  require 1e-20 <= size <= 2e20, a.abs() <= size, b.abs() <= size, c.abs() <= size, d.abs() <= size

  claim (b - step(a, d, p)).abs() <= 1e22 and (c - step(a, d, q)).abs() <= 1e22
  claim (v * (b - step(a, d, p)) + w * (c - step(a, d, q))).abs() <= 20.0 * size
  claim pulled(a, b, c, d, v, w, z).abs() <= 1e22
}

proof fn slides_along(from: F64, a: F64, d: F64, along: F64, share: Fraction, size: F64) {
  require 1e-20 <= size <= 2e20, a.abs() <= size, d.abs() <= size, 0.0 <= along <= 3.0
  require from.abs() <= size, from == a, share.is_near(along, 1e-13)

  claim linear(from, d, share).is_near(linear(a, d, along), 2.2e-13 * size)
  claim linear(from, d, share).abs() <= 20.0 * size and linear(a, d, along).abs() <= 20.0 * size
}

proof fn gap_is_the_offset(
  whole: F64,
  piece: F64,
  weighted: F64,
  along: F64,
  aside: F64,
  edge: F64,
  size: F64,
) {
  require 1e-20 <= size <= 2e20,
    whole.abs() <= 30.0 * size,
    piece.abs() <= 30.0 * size,
    weighted.abs() <= 1e22
  require along.abs() <= 20.0 * size, aside.abs() <= 20.0 * size, edge.abs() <= 20.0 * size
  require piece.is_near(whole, 7.1e-13 * size), piece.is_near(weighted, 3e-14 * size)
  require weighted.is_near(along + aside, 5e-14 * size), edge.is_near(along, 2.2e-13 * size)

  claim (whole - edge).is_near(aside, 1.1e-12 * size)
  claim (whole - edge).abs() <= 1e23 and aside.abs() <= 1e22
}
