// The true curve, and the package's promises about it. None of this is compiled, and none of it
// uses the code that it judges.
//
// Rounding goes with the size of the numbers, so each promise is for any `size` that no coordinate
// exceeds. The prover only follows rounding within a range, which is what limits that size.
import vectors { Axis }
import ./curve { Curve, Fraction, Vector }

// The definition of a Bézier curve: its control points, weighted by the Bernstein polynomials.
pub spec fn coordinate(curve: Curve, axis: Axis, t: F64) -> F64 {
  match curve {
    :line(a, b) => linear(a.component(axis), b.component(axis), t)
    :quadratic(a, b, c) => quadratic(a.component(axis), b.component(axis), c.component(axis), t)
    :cubic(a, b, c, d) =>
      cubic(a.component(axis), b.component(axis), c.component(axis), d.component(axis), t)
  }
}

pub spec fn linear(a: F64, b: F64, t: F64) -> F64 { (1.0 - t) * a + t * b }

pub spec fn quadratic(a: F64, b: F64, c: F64, t: F64) -> F64 {
  s = 1.0 - t
  s * s * a + 2.0 * s * t * b + t * t * c
}

pub spec fn cubic(a: F64, b: F64, c: F64, d: F64, t: F64) -> F64 {
  s = 1.0 - t
  s * s * s * a + 3.0 * s * s * t * b + 3.0 * s * t * t * c + t * t * t * d
}

// One curve's point at t is within the distance of another's point at u.
pub spec fn are_within(first: Curve, t: F64, second: Curve, u: F64, distance: F64) -> Bool {
  x = coordinate(first, 0, t) - coordinate(second, 0, u)
  y = coordinate(first, 1, t) - coordinate(second, 1, u)
  z = coordinate(first, 2, t) - coordinate(second, 2, u)
  x * x + y * y + z * z <= distance * distance
}

// On this axis, no control point is further from zero than the size.
pub spec fn fits(curve: Curve, axis: Axis, size: F64) -> Bool {
  match curve {
    :line(a, b) => a.component(axis).abs() <= size and b.component(axis).abs() <= size
    :quadratic(a, b, c) => a.component(axis).abs() <= size
      and b.component(axis).abs() <= size
      and c.component(axis).abs() <= size
    :cubic(a, b, c, d) => a.component(axis).abs() <= size
      and b.component(axis).abs() <= size
      and c.component(axis).abs() <= size
      and d.component(axis).abs() <= size
  }
}

pub spec fn fits_all_axes(curve: Curve, size: F64) -> Bool {
  fits(curve, 0, size) and fits(curve, 1, size) and fits(curve, 2, size)
}

pub spec fn is_point_of(point: Vector, curve: Curve, t: F64) -> Bool {
  every axis: Axis {
    every size: F64 {
      if 1e-20 <= size <= 1e20 and fits(curve, axis, size) {
        point.component(axis).is_near(coordinate(curve, axis, t), 3e-14 * size)
      }
    }
  }
}

// Every point of the part is the whole's point at the matching parameter, from low to high, to
// within the error as a fraction of the size.
pub spec fn traces(part: Curve, whole: Curve, low: F64, high: F64, error: F64) -> Bool {
  every axis: Axis {
    every size: F64 {
      every u: Fraction {
        if 1e-40 <= size <= 1e20 and fits(whole, axis, size) {
          coordinate(part, axis, u)
            .is_near(coordinate(whole, axis, low + (high - low) * u), error * size)
        }
      }
    }
  }
}

// The same kind of curve, with each control point times the scale, plus the offset.
pub spec fn placed(curve: Curve, scale: F64, offset: Vector) -> Curve {
  match curve {
    :line(a, b) => :line(a * scale + offset, b * scale + offset)
    :quadratic(a, b, c) => :quadratic(a * scale + offset, b * scale + offset, c * scale + offset)
    :cubic(a, b, c, d) =>
      :cubic(a * scale + offset, b * scale + offset, c * scale + offset, d * scale + offset)
  }
}

// On this axis, the curve fits the size. Once scaled, it fits the new size, as do the offset and
// the placed curve.
pub spec fn placing_fits(
  curve: Curve,
  scale: F64,
  offset: Vector,
  axis: Axis,
  size: F64,
  new_size: F64,
) -> Bool {
  1e-20 <= size <= 1e20
    and 1e-20 <= new_size <= 1e20
    and 1e-20 <= scale <= 1e20
    and fits(curve, axis, size)
    and size * scale <= new_size
    and offset.component(axis).abs() <= new_size
    and fits(placed(curve, scale, offset), axis, new_size)
}

// No point of the curves is outside the box.
pub spec fn contains(low: Vector, high: Vector, curves: [Curve]) -> Bool {
  every axis: Axis {
    every size: F64 {
      if 1e-20 <= size <= 1e20 and every curve in curves { fits(curve, axis, size) } {
        every curve in curves {
          every t: Fraction {
            is_inside(coordinate(curve, axis, t), low.component(axis), high.component(axis), size)
          }
        }
      }
    }
  }
}

pub spec fn is_inside(value: F64, low: F64, high: F64, size: F64) -> Bool {
  low <= value + 5e-12 * size and value - 5e-12 * size <= high
}

// On every axis, the curves come to each side of the box.
pub spec fn touches(low: Vector, high: Vector, curves: [Curve]) -> Bool {
  every axis: Axis {
    every size: F64 {
      if 1e-20 <= size <= 1e20 and every curve in curves { fits(curve, axis, size) } {
        (any curve in curves { comes_to(curve, axis, low.component(axis), size) })
          and any curve in curves { comes_to(curve, axis, high.component(axis), size) }
      }
    }
  }
}

pub spec fn comes_to(curve: Curve, axis: Axis, side: F64, size: F64) -> Bool {
  any t: Fraction { side.is_near(coordinate(curve, axis, t), 1e-13 * size) }
}

// No point of the curves is further than the tolerance from the polyline through the corners, and
// no point of that polyline is further than it from the curves.
pub spec fn keeps_tolerance(corners: [Vector], curves: [Curve], tolerance: F64) -> Bool {
  every size: F64 {
    if 1e-20 <= size <= 1e20
        and 1e-20 <= tolerance <= 1e20
        and every curve in curves { fits_all_axes(curve, size) } {
      distance = leeway(tolerance, size)
      (every curve in curves {
        every t: Fraction { is_near_outline(curve, t, corners, distance) }
      })
        and every i in 1..corners.size {
          any curve in curves {
            is_near_curve(:line(corners[i - 1], corners[i]), curve, distance)
          }
        }
    }
  }
}

pub spec fn is_near_outline(curve: Curve, t: F64, corners: [Vector], distance: F64) -> Bool {
  any i in 1..corners.size {
    any share: Fraction {
      are_within(curve, t, :line(corners[i - 1], corners[i]), share, distance)
    }
  }
}

pub spec fn is_near_curve(edge: Curve, curve: Curve, distance: F64) -> Bool {
  every share: Fraction {
    any t: Fraction { are_within(curve, t, edge, share, distance) }
  }
}

// How far an outline can be from the curve. Only the very finest tolerances need room for rounding.
pub spec fn leeway(tolerance: F64, size: F64) -> F64 {
  if tolerance >= 1e-10 * size { tolerance } else { tolerance + 5e-12 * size }
}
