// Tight bounding boxes, with sides along the axes.
import vectors { Axis }
import ./chain { Chain }
import ./curve { Curve, Fraction, Vector }
import ./proofs/containing
import ./proofs/sides
import ./textbook { fits_all_axes }
import ./velocity { Velocity }

pub data Extent { min: Vector, max: Vector }

fn Extent.of(point: Vector) -> Extent { Extent { min: point, max: point } }

fn Extent.include(edit self, point: Vector) {
  @min = @min.min(point)
  @max = @max.max(point)
}

pub fn of_chain(chain: Chain) -> Extent {
  claim textbook.contains(result.min, result.max, chain.curves)
  claim textbook.touches(result.min, result.max, chain.curves)

  var extent = Extent.of(chain.start())
  for done, curve in chain.curves {
    invariant every each in chain.curves[..done] {
      extent.holds(of_curve(each).min) and extent.holds(of_curve(each).max)
    }

    invariant every axis: Axis {
      sides.is_a_side(extent.min.component(axis), chain.curves, axis)
        and sides.is_a_side(extent.max.component(axis), chain.curves, axis)
    }

    part = of_curve(curve)
    extent.include(part.min)
    extent.include(part.max)
  }

  proof sides.sides_touch(extent, chain.curves)
  proof containing.extent_contains(extent, chain.curves)
  extent
}

// Rounding moves a computed point by less than this fraction of its curve's largest coordinate.
const rounding_margin = 1e-14

pub inline fn of_curve(curve: Curve) -> Extent {
  rounded_outward(of_extremes(curve), of_controls(curve))
}

// A caller may size a bitmap by this box and then draw the curve in it. The curve can't pass its
// control points, so a side that none of them is beyond stays exact.
pub inline fn rounded_outward(extent: Extent, hull: Extent) -> Extent {
  margin = hull.min.abs().max(hull.max.abs()).map(x => x * rounding_margin + F64.smallest_normal())
  Extent { min: (extent.min - margin).max(hull.min), max: (extent.max + margin).min(hull.max) }
}

pub inline fn of_extremes(curve: Curve) -> Extent {
  claim result.is_reached_by(curve) and result.holds_turns(curve, 3)

  prove identical(curve.start(), curve.point_at(0.0))
    and identical(curve.end(), curve.point_at(1.0))
  var extent = Extent.of(curve.start())
  extent.include(curve.end())

  // Between its ends, a curve can only reach an extreme where it stops moving along that axis.
  velocity = Velocity.of(curve)
  for axis in 0..3 {
    invariant extent.is_reached_by(curve) and extent.holds_turns(curve, axis)

    stops = stops_along(velocity, axis)
    for done, t in stops {
      invariant extent.is_reached_by(curve) and extent.holds_turns(curve, axis)
      invariant every stop in stops[..done] {
        if 0.0 < stop < 1.0 { extent.holds(curve.point_at(stop)) }
      }

      if 0.0 < t < 1.0 { extent.include(curve.point_at(t)) }
    }
  }

  extent
}

pub fn stops_along(velocity: Velocity, axis: Axis) -> [F64; 2] {
  Velocity { constant, linear, quadratic } = velocity
  roots(quadratic.component(axis), linear.component(axis), constant.component(axis))
}

// A curve's turns on an axis are its two ends, and the stops between them.
pub spec fn is_turn(curve: Curve, axis: Axis, t: F64) -> Bool {
  stops = stops_along(Velocity.of(curve), axis)
  t == 0.0 or t == 1.0 or (0.0 < t < 1.0 and (identical(t, stops[0]) or identical(t, stops[1])))
}

spec fn Extent.holds_turns(self, curve: Curve, axes: Int) -> Bool {
  @holds(curve.point_at(0.0)) and @holds(curve.point_at(1.0)) and every axis: Axis {
    every t: F64 {
      if axis < axes and is_turn(curve, axis, t) { @holds(curve.point_at(t)) }
    }
  }
}

// It's worded so as to be true of NaN, which is ruled out later.
pub spec fn Extent.holds(self, point: Vector) -> Bool {
  every axis: Axis {
    not (point.component(axis) < @min.component(axis)
      or point.component(axis) > @max.component(axis))
  }
}

spec fn Extent.is_reached_by(self, curve: Curve) -> Bool {
  every axis: Axis {
    is_computed(@min.component(axis), curve, axis)
      and is_computed(@max.component(axis), curve, axis)
  }
}

pub spec fn is_computed(side: F64, curve: Curve, axis: Axis) -> Bool {
  any t: Fraction { identical(side, curve.point_at(t).component(axis)) }
}

pub fn of_controls(curve: Curve) -> Extent {
  var extent = Extent.of(curve.start())
  extent.include(curve.end())
  match curve {
    :line(_, _) => {}
    :quadratic(_, control, _) => extent.include(control)
    :cubic(_, first, second, _) => {
      extent.include(first)
      extent.include(second)
    }
  }

  extent
}

// Solves a t² + b t + c = 0. A root that doesn't exist comes out as NaN or infinite. This form
// loses no digits to cancellation, and still finds the one root when a is zero or nearly so.
fn roots(a: F64, b: F64, c: F64) -> [F64; 2] {
  // Scaling these first keeps their products from underflowing.
  size = max(a.abs(), max(b.abs(), c.abs()))
  (scaled_a, scaled_b, scaled_c) = (a / size, b / size, c / size)

  discriminant = scaled_b * scaled_b - 4.0 * scaled_a * scaled_c
  q = -0.5 * (scaled_b + discriminant.sqrt().copysign(scaled_b))
  [q / scaled_a, scaled_c / q]
}

// The size of the largest coordinate of any control point, which sets how coarse rounding is.
pub fn largest_coordinate(curves: [Curve]) -> F64 {
  require curves.size > 0

  // It's the least size that every curve fits. None does if a coordinate is NaN.
  claim every size: F64 {
    if all_fit(curves, size) { result <= size and all_fit(curves, result) }
  }

  var largest = 0.0
  for done, curve in curves {
    invariant every size: F64 {
      if all_fit(curves, size) { 0.0 <= largest <= size and all_fit(curves[..done], largest) }
    }

    largest = max(largest, largest_of(curve))
  }

  largest
}

fn largest_of(curve: Curve) -> F64 {
  claim every size: F64 {
    if fits_all_axes(curve, size) { 0.0 <= result <= size and fits_all_axes(curve, result) }
  }

  hull = of_controls(curve)
  hull.min.abs().max(hull.max.abs()).max_abs_component()
}

spec fn all_fit(curves: [Curve], size: F64) -> Bool {
  every curve in curves { fits_all_axes(curve, size) }
}
