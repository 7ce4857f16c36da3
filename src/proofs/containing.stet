// Why the bounds contain the curves. They hold the computed point at each turn, and a curve goes no
// further than its turns, or than its control points.
import vectors { Axis }
import ../bounds { Extent, is_computed, is_turn, of_curve, of_extremes }
import ../curve { Curve, Fraction }
import ../textbook { comes_to, contains, coordinate, fits, is_inside, touches }
import ./points
import ./sides { greater, highest_control, lesser, lowest_control, margin }
import ./turns { is_no_further }
import ./weights

pub proof fn extent_contains(extent: Extent, curves: [Curve]) {
  require touches(extent.min, extent.max, curves)
  require every curve in curves {
    extent.holds(of_curve(curve).min) and extent.holds(of_curve(curve).max)
  }

  claim contains(extent.min, extent.max, curves)

  prove every axis: Axis {
    every size: F64 {
      if 1e-20 <= size <= 1e20 and every curve in curves { fits(curve, axis, size) } {
        every curve in curves { is_all_inside(curve, extent, axis, size) }
      }
    }
  } by {
    (low, high) = (extent.min.component(axis), extent.max.component(axis))
    side_is_a_number(low, curves, axis, size)
    side_is_a_number(high, curves, axis, size)
    prove every each in curves { is_all_inside(each, extent, axis, size) } by {
      curve_is_all_inside(each, extent, axis, size)
    }
  }
}

proof fn side_is_a_number(side: F64, curves: [Curve], axis: Axis, size: F64) {
  require any curve in curves { comes_to(curve, axis, side, size) }

  claim side == side
}

spec fn is_all_inside(curve: Curve, extent: Extent, axis: Axis, size: F64) -> Bool {
  (low, high) = (extent.min.component(axis), extent.max.component(axis))
  every t: Fraction { is_inside(coordinate(curve, axis, t), low, high, size) }
}

proof fn curve_is_all_inside(curve: Curve, extent: Extent, axis: Axis, size: F64) {
  spec (low, high) = (extent.min.component(axis), extent.max.component(axis))

  require 1e-20 <= size <= 1e20, fits(curve, axis, size), low == low, high == high
  require extent.holds(of_curve(curve).min), extent.holds(of_curve(curve).max)

  claim is_all_inside(curve, extent, axis, size)

  prove every t: Fraction { is_inside(coordinate(curve, axis, t), low, high, size) } by {
    curve_is_inside(curve, axis, t, size)
  }
}

proof fn curve_is_inside(curve: Curve, axis: Axis, t: Fraction, size: F64) {
  require 1e-20 <= size <= 1e20, fits(curve, axis, size)

  spec (value, box) = (coordinate(curve, axis, t), of_curve(curve))
  claim is_inside(value, box.min.component(axis), box.max.component(axis), size)

  (low, high) = (lowest_control(curve, axis), highest_control(curve, axis))
  (least, most) = (of_extremes(curve).min.component(axis), of_extremes(curve).max.component(axis))
  sides.is_rounded_outward(curve, axis, size)
  points.curve_is_between_its_controls(curve, axis, t, low, high, size)
  weights.coordinate_is_weighted(curve, axis, t, size)
  extremes_are_passed_by_a_hair(curve, axis, t, size)
  controls_contain(value, low, high, size)
  margin_only_widens(least, most, margin(low, high), size)
}

proof fn extremes_are_passed_by_a_hair(curve: Curve, axis: Axis, t: Fraction, size: F64) {
  require 1e-20 <= size <= 1e20, fits(curve, axis, size)

  spec (least, most) =
    (of_extremes(curve).min.component(axis), of_extremes(curve).max.component(axis))
  spec value = coordinate(curve, axis, t)
  claim least.abs() <= 1e22 and most.abs() <= 1e22 and is_inside(value, least, most, size)

  // Each extreme is one of the curve's computed points, which are all in range.
  prove is_computed(least, curve, axis) and is_computed(most, curve, axis)
  prove every u: Fraction { curve.point_at(u).component(axis).abs() <= 1e22 } by {
    turn_contains(curve, axis, t, u, size)
  }

  prove least.abs() <= 1e22 and most.abs() <= 1e22
  turns.curve_is_between_turns(curve, axis, t, size)
  prove every turn: Fraction {
    if is_turn(curve, axis, turn) {
      (if is_no_further(curve, axis, turn, t, size) { least <= value + 5e-12 * size })
        and (if is_no_further(curve, axis, t, turn, size) { value - 5e-12 * size <= most })
    }
  } by {
    prove of_extremes(curve).holds(curve.point_at(turn))
  }
}

proof fn turn_contains(curve: Curve, axis: Axis, t: Fraction, turn: Fraction, size: F64) {
  require 1e-20 <= size <= 1e20, fits(curve, axis, size)

  spec (value, point) = (coordinate(curve, axis, t), curve.point_at(turn).component(axis))
  claim point.abs() <= 1e22
  claim if is_no_further(curve, axis, turn, t, size) { point <= value + 5e-12 * size }
  claim if is_no_further(curve, axis, t, turn, size) { value - 5e-12 * size <= point }

  points.point_is_on_the_curve(curve, axis, turn, size)
  weights.coordinate_is_weighted(curve, axis, t, size)
  weights.coordinate_is_weighted(curve, axis, turn, size)
  rounding_adds_up(value, coordinate(curve, axis, turn), point, size)
}

proof fn rounding_adds_up(value: F64, turn: F64, point: F64, size: F64) {
  require 1e-20 <= size <= 1e20, value.abs() <= 30.0 * size, turn.abs() <= 30.0 * size
  require point.is_near(turn, 3e-14 * size)

  claim point.abs() <= 1e22
  claim if turn <= value + 4e-12 * size { point <= value + 5e-12 * size }
  claim if value <= turn + 4e-12 * size { value - 5e-12 * size <= point }
}

proof fn controls_contain(value: F64, low: F64, high: F64, size: F64) {
  require 1e-20 <= size <= 1e20, value.abs() <= 30.0 * size, low.abs() <= size, high.abs() <= size
  require low - 5e-14 * size <= value <= high + 5e-14 * size

  claim is_inside(value, low, high, size)
}

proof fn margin_only_widens(least: F64, most: F64, margin: F64, size: F64) {
  require size <= 1e20, least.abs() <= 1e22, most.abs() <= 1e22, 0.0 <= margin <= 1.1e-14 * size

  claim least - margin <= least and most <= most + margin
}
