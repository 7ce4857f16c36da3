// Why the curves touch their bounds. Each side is a computed point's coordinate, which has been
// rounded outward by a hair, though never past the control points.
import vectors { Axis }
import ../bounds { Extent, is_computed, of_controls, of_curve, of_extremes, rounded_outward }
import ../curve { Curve, Fraction }
import ../textbook { comes_to, coordinate, fits, touches }
import ./points { is_between }
import ./weights

// It's where the curves start, or a side of one curve's own bounds.
pub spec fn is_a_side(side: F64, curves: [Curve], axis: Axis) -> Bool {
  any curve in curves {
    identical(side, curve.start().component(axis))
      or identical(side, of_curve(curve).min.component(axis))
      or identical(side, of_curve(curve).max.component(axis))
  }
}

pub proof fn sides_touch(extent: Extent, curves: [Curve]) {
  require every axis: Axis {
    is_a_side(extent.min.component(axis), curves, axis)
      and is_a_side(extent.max.component(axis), curves, axis)
  }

  claim touches(extent.min, extent.max, curves)

  prove every axis: Axis {
    every size: F64 {
      every curve in curves {
        if 1e-20 <= size <= 1e20 and fits(curve, axis, size) {
          comes_to(curve, axis, curve.start().component(axis), size)
            and comes_to(curve, axis, of_curve(curve).min.component(axis), size)
            and comes_to(curve, axis, of_curve(curve).max.component(axis), size)
        }
      }
    }
  } by {
    curve_comes_to_its_sides(curve, axis, size)
  }
}

pub proof fn curve_comes_to_its_sides(curve: Curve, axis: Axis, size: F64) {
  require 1e-20 <= size <= 1e20, fits(curve, axis, size)

  spec (low, high) = (of_curve(curve).min.component(axis), of_curve(curve).max.component(axis))
  claim comes_to(curve, axis, curve.start().component(axis), size)
  claim comes_to(curve, axis, low, size) and comes_to(curve, axis, high, size)

  is_rounded_outward(curve, axis, size)
  point_comes_to(curve, axis, 0.0, size)
  prove every t: Fraction {
    point = curve.point_at(t).component(axis)
    comes_to(curve, axis, lowered(point, curve, axis), size)
      and comes_to(curve, axis, raised(point, curve, axis), size)
  } by {
    point_comes_to(curve, axis, t, size)
  }

  prove is_computed(of_extremes(curve).min.component(axis), curve, axis)
  prove is_computed(of_extremes(curve).max.component(axis), curve, axis)
}

pub spec fn lowest_control(curve: Curve, axis: Axis) -> F64 {
  of_controls(curve).min.component(axis)
}

pub spec fn highest_control(curve: Curve, axis: Axis) -> F64 {
  of_controls(curve).max.component(axis)
}

// One component of Vec3.max and Vec3.min.
pub spec fn greater(a: F64, b: F64) -> F64 {
  if a < b { b } else { a }
}

pub spec fn lesser(a: F64, b: F64) -> F64 {
  if b < a { b } else { a }
}

pub spec fn margin(low: F64, high: F64) -> F64 {
  greater(low.abs(), high.abs()) * 1e-14 + F64.smallest_normal()
}

pub spec fn lowered(side: F64, curve: Curve, axis: Axis) -> F64 {
  (low, high) = (lowest_control(curve, axis), highest_control(curve, axis))
  greater(side - margin(low, high), low)
}

pub spec fn raised(side: F64, curve: Curve, axis: Axis) -> F64 {
  (low, high) = (lowest_control(curve, axis), highest_control(curve, axis))
  lesser(side + margin(low, high), high)
}

pub proof fn is_rounded_outward(curve: Curve, axis: Axis, size: F64) {
  require 1e-20 <= size <= 1e20, fits(curve, axis, size)

  spec (extent, low, high) =
    (of_extremes(curve), lowest_control(curve, axis), highest_control(curve, axis))
  claim identical(
    of_curve(curve).min.component(axis),
    lowered(extent.min.component(axis), curve, axis),
  )
  claim identical(
    of_curve(curve).max.component(axis),
    raised(extent.max.component(axis), curve, axis),
  )
  claim low.abs() <= size and high.abs() <= size and is_between(curve, axis, low, high)
  claim 0.0 <= margin(low, high) <= 1.1e-14 * size

  rounds_each_axis(extent, of_controls(curve), axis)
  controls_are_inside(curve, axis, size)
  margin_is_small(greater(low.abs(), high.abs()), F64.smallest_normal(), size)
}

proof fn rounds_each_axis(extent: Extent, hull: Extent, axis: Axis) {
  spec (low, high) = (hull.min.component(axis), hull.max.component(axis))
  spec rounded = rounded_outward(extent, hull)
  claim identical(
    rounded.min.component(axis),
    greater(extent.min.component(axis) - margin(low, high), low),
  )
  claim identical(
    rounded.max.component(axis),
    lesser(extent.max.component(axis) + margin(low, high), high),
  )
}

proof fn controls_are_inside(curve: Curve, axis: Axis, size: F64) {
  require fits(curve, axis, size)

  spec (low, high) = (lowest_control(curve, axis), highest_control(curve, axis))
  claim low.abs() <= size and high.abs() <= size and is_between(curve, axis, low, high)
}

proof fn margin_is_small(largest: F64, floor: F64, size: F64) {
  require 1e-20 <= size <= 1e20, 0.0 <= largest <= size, 0.0 <= floor <= 1e-50

  claim 0.0 <= largest * 1e-14 + floor <= 1.1e-14 * size
}

proof fn point_comes_to(curve: Curve, axis: Axis, t: Fraction, size: F64) {
  require 1e-20 <= size <= 1e20, fits(curve, axis, size)

  spec point = curve.point_at(t).component(axis)
  claim comes_to(curve, axis, point, size)
  claim comes_to(curve, axis, lowered(point, curve, axis), size)
  claim comes_to(curve, axis, raised(point, curve, axis), size)

  (low, high) = (lowest_control(curve, axis), highest_control(curve, axis))
  is_rounded_outward(curve, axis, size)
  points.point_is_on_the_curve(curve, axis, t, size)
  points.curve_is_between_its_controls(curve, axis, t, low, high, size)
  weights.coordinate_is_weighted(curve, axis, t, size)
  is_in_range(point, coordinate(curve, axis, t), low, high, size)
  stays_near(point, coordinate(curve, axis, t), margin(low, high), low, high, size)
}

proof fn stays_near(point: F64, truth: F64, margin: F64, low: F64, high: F64, size: F64) {
  require 1e-20 <= size <= 1e20,
    truth.abs() <= 2.0 * size,
    point.abs() <= 2.0 * size,
    low.abs() <= size,
    high.abs() <= size
  require point.is_near(truth, 3e-14 * size), 0.0 <= margin <= 1.1e-14 * size
  require low - 5e-14 * size <= truth <= high + 5e-14 * size

  claim point.is_near(truth, 1e-13 * size)
  claim greater(point - margin, low).is_near(truth, 1e-13 * size)
  claim lesser(point + margin, high).is_near(truth, 1e-13 * size)

  shifts_a_hair(point, truth, margin, size)
  clamp_stays_near(point - margin, truth, low, high, size)
  clamp_stays_near(point + margin, truth, low, high, size)
}

proof fn shifts_a_hair(point: F64, truth: F64, margin: F64, size: F64) {
  require 1e-20 <= size <= 1e20, truth.abs() <= 2.0 * size, point.abs() <= 2.0 * size
  require point.is_near(truth, 3e-14 * size), 0.0 <= margin <= 1.1e-14 * size

  claim (point - margin).is_near(truth, 5e-14 * size) and (point - margin).abs() <= 3.0 * size
  claim (point + margin).is_near(truth, 5e-14 * size) and (point + margin).abs() <= 3.0 * size
}

proof fn clamp_stays_near(side: F64, truth: F64, low: F64, high: F64, size: F64) {
  require 1e-20 <= size <= 1e20, truth.abs() <= 2.0 * size, side.abs() <= 3.0 * size
  require low.abs() <= size, high.abs() <= size
  require side.is_near(truth, 5e-14 * size), low - 5e-14 * size <= truth <= high + 5e-14 * size

  claim side.is_near(truth, 1e-13 * size)
  claim if side < low { low.is_near(truth, 1e-13 * size) }
  claim if high < side { high.is_near(truth, 1e-13 * size) }
}

proof fn is_in_range(point: F64, truth: F64, low: F64, high: F64, size: F64) {
  require 1e-20 <= size <= 1e20, truth.abs() <= 30.0 * size, low.abs() <= size, high.abs() <= size
  require point.is_near(truth, 3e-14 * size), low - 5e-14 * size <= truth <= high + 5e-14 * size

  claim truth.abs() <= 2.0 * size and point.abs() <= 2.0 * size
}
