// Tight bounding boxes, with sides along the axes.
import ./chain { Chain }
import ./curve { Curve, Vector }
import ./velocity { Velocity }

pub data Extent { min: Vector, max: Vector }

fn Extent.of(point: Vector) -> Extent { Extent { min: point, max: point } }

fn Extent.include(edit self, point: Vector) {
  @min = @min.min(point)
  @max = @max.max(point)
}

pub fn of_chain(chain: Chain) -> Extent {
  var extent = Extent.of(chain.start())
  for curve in chain.curves {
    part = of_curve(curve)
    extent.include(part.min)
    extent.include(part.max)
  }

  extent
}

// Rounding moves a computed point by less than this fraction of its curve's largest coordinate.
const rounding_margin = 1e-14

fn of_curve(curve: Curve) -> Extent {
  var extent = Extent.of(curve.start())
  extent.include(curve.end())

  // Between its ends, a curve can only reach an extreme where it stops moving along that axis.
  Velocity { constant, linear, quadratic } = Velocity.of(curve)
  for axis in 0..3 {
    for t in roots(quadratic.component(axis), linear.component(axis), constant.component(axis)) {
      if 0.0 < t < 1.0 { extent.include(curve.point_at(t)) }
    }
  }

  // Round outward, since a caller may size a bitmap by this box and then draw the curve in it. The
  // curve can't pass its control points, so a side that none of them is beyond stays exact.
  hull = of_controls(curve)
  margin = hull.min.abs().max(hull.max.abs()).map(x => x * rounding_margin + F64.smallest_normal())
  Extent { min: (extent.min - margin).max(hull.min), max: (extent.max + margin).min(hull.max) }
}

fn of_controls(curve: Curve) -> Extent {
  var extent = Extent.of(curve.start())
  extent.include(curve.end())
  match curve {
    :line(_, _) => {}
    :quadratic(_, control, _) => extent.include(control)
    :cubic(_, first, second, _) => {
      extent.include(first)
      extent.include(second)
    }
  }

  extent
}

// Solves a t² + b t + c = 0. A root that doesn't exist comes out as NaN or infinite. This form
// loses no digits to cancellation, and still finds the one root when a is zero or nearly so.
fn roots(a: F64, b: F64, c: F64) -> [F64; 2] {
  // Scaling these first keeps their products from underflowing.
  size = max(a.abs(), max(b.abs(), c.abs()))
  (scaled_a, scaled_b, scaled_c) = (a / size, b / size, c / size)

  discriminant = scaled_b * scaled_b - 4.0 * scaled_a * scaled_c
  q = -0.5 * (scaled_b + discriminant.sqrt().copysign(scaled_b))
  [q / scaled_a, scaled_c / q]
}

// The size of the largest coordinate of any control point, which sets how coarse rounding is.
pub fn largest_coordinate(chain: Chain) -> F64 {
  var largest = 0.0
  for curve in chain.curves {
    hull = of_controls(curve)
    largest = max(largest, hull.min.abs().max(hull.max.abs()).max_abs_component())
  }

  largest
}
