// Why a curve goes no further along an axis than it does at its turns, which are its two ends and
// the roots of its velocity. From one turn to the next, the velocity keeps its sign.
import vectors { Axis }
import ../bounds
import ../curve { Curve, Fraction }
import ../textbook { coordinate, cubic, fits, linear, quadratic }
import ../velocity { Velocity }
import ./roots { Quadratic, noise }
import ./weights

// The area under the quadratic from 0 to t, which for a velocity is how far the curve has moved.
spec fn area(p: Quadratic, t: F64) -> F64 { (p.c + (p.b * 0.5 + p.a * t / 3.0) * t) * t }

spec fn turn_before(p: Quadratic, t: F64) -> F64 {
  first = if 0.0 < p.first_root() <= t { p.first_root() } else { 0.0 }
  if first < p.second_root() <= t { p.second_root() } else { first }
}

spec fn turn_after(p: Quadratic, t: F64) -> F64 {
  first = if t <= p.first_root() < 1.0 { p.first_root() } else { 1.0 }
  if t <= p.second_root() < first { p.second_root() } else { first }
}

// The area at x is no more than at y, but for rounding.
spec fn is_no_higher(p: Quadratic, x: F64, y: F64) -> Bool { area(p, x) <= area(p, y) + 9e-14 }

proof fn area_is_between_turns(p: Quadratic, t: Fraction) {
  require p.is_scaled()

  spec (before, after) = (turn_before(p, t), turn_after(p, t))
  claim 0.0 <= before <= t <= after <= 1.0
  claim (is_no_higher(p, before, t) and is_no_higher(p, t, after))
    or (is_no_higher(p, t, before) and is_no_higher(p, after, t))

  prove 0.0 <= before <= t <= after <= 1.0
  prove every x: Fraction {
    every y: Fraction {
      if before <= x <= after and before <= y <= after {
        not (p.at(x) > noise and p.at(y) < -noise)
      }
    }
  } by {
    roots.sign_change_has_a_root(p, x, y)
  }

  area_follows_the_sign(p, before, t)
  area_follows_the_sign(p, t, after)
}

proof fn area_follows_the_sign(p: Quadratic, x: Fraction, y: Fraction) {
  require p.is_small(), x <= y

  claim is_no_higher(p, x, y) or any t: Fraction { x <= t <= y and p.at(t) < -noise }
  claim is_no_higher(p, y, x) or any t: Fraction { x <= t <= y and p.at(t) > noise }

  middle = ((x + y) * 0.5).clamp(x, y)
  middle_is_halfway(x, y)
  simpsons_rule_is_exact(p.a, p.b, p.c, x, middle, y)
  rule_follows_the_sign(y - x, p.at(x), p.at(middle), p.at(y))
  areas_are_ordered(area(p, x), area(p, y), simpson(y - x, p.at(x), p.at(middle), p.at(y)))
}

proof fn middle_is_halfway(x: F64, y: F64) {
  require 0.0 <= x <= 1.0, 0.0 <= y <= 1.0, x <= y

  spec middle = ((x + y) * 0.5).clamp(x, y)
  claim x <= middle <= y and middle.is_near((x + y) * 0.5, 1e-15) and 0.0 <= y - x <= 1.0
}

spec fn simpson(width: F64, first: F64, middle: F64, last: F64) -> F64 {
  width * (first + 4.0 * middle + last) / 6.0
}

proof fn simpsons_rule_is_exact(
  a: F64,
  b: F64,
  c: F64,
  x: Fraction,
  middle: Fraction,
  y: Fraction,
) {
  require a.abs() <= 1.001, b.abs() <= 1.001, c.abs() <= 1.001, middle.is_near((x + y) * 0.5, 1e-15)

  spec p = Quadratic { a, b, c }
  claim (area(p, y) - area(p, x)).is_near(simpson(y - x, p.at(x), p.at(middle), p.at(y)), 2e-14)
  claim p.at(x).abs() <= 4.0 and p.at(middle).abs() <= 4.0 and p.at(y).abs() <= 4.0
  claim area(p, x).abs() <= 2.0 and area(p, y).abs() <= 2.0
}

proof fn rule_follows_the_sign(width: Fraction, first: F64, middle: F64, last: F64) {
  require first.abs() <= 4.0, middle.abs() <= 4.0, last.abs() <= 4.0

  spec total = simpson(width, first, middle, last)
  claim total.abs() <= 5.0
  claim if first >= -noise and middle >= -noise and last >= -noise { total >= -6.5e-14 }
  claim if first <= noise and middle <= noise and last <= noise { total <= 6.5e-14 }
}

proof fn areas_are_ordered(x: F64, y: F64, gain: F64) {
  require x.abs() <= 2.0, y.abs() <= 2.0, gain.abs() <= 5.0, (y - x).is_near(gain, 2e-14)

  claim if gain >= -6.5e-14 { x <= y + 9e-14 }
  claim if gain <= 6.5e-14 { y <= x + 9e-14 }
}

spec fn velocity(curve: Curve, axis: Axis) -> Quadratic {
  Velocity { constant, linear: slope, quadratic: bend } = Velocity.of(curve)
  Quadratic { a: bend.component(axis), b: slope.component(axis), c: constant.component(axis) }
}

spec fn largest(p: Quadratic) -> F64 { max(p.a.abs(), max(p.b.abs(), p.c.abs())) }

spec fn scaled(p: Quadratic, size: F64) -> Quadratic {
  Quadratic { a: p.a / size, b: p.b / size, c: p.c / size }
}

// The curve's point at x is no further along the axis than at y, but for rounding.
pub spec fn is_no_further(curve: Curve, axis: Axis, x: F64, y: F64, size: F64) -> Bool {
  coordinate(curve, axis, x) <= coordinate(curve, axis, y) + 4e-12 * size
}

pub proof fn curve_is_between_turns(curve: Curve, axis: Axis, t: Fraction, size: F64) {
  require 1e-20 <= size <= 1e20, fits(curve, axis, size)

  claim any turn: Fraction {
    bounds.is_turn(curve, axis, turn) and is_no_further(curve, axis, turn, t, size)
  }

  claim any turn: Fraction {
    bounds.is_turn(curve, axis, turn) and is_no_further(curve, axis, t, turn, size)
  }

  v = velocity(curve, axis)
  start = curve.start().component(axis)
  moves_by_its_velocity(curve, axis, t, size)
  if largest(v) <= 1e-14 * size {
    moves_by_its_velocity(curve, axis, 0.0, size)
    area_is_negligible(v.a, v.b, v.c, t, size)
    area_is_negligible(v.a, v.b, v.c, 0.0, size)
    hardly_moves(coordinate(curve, axis, t), start, area(v, t), size)
    hardly_moves(coordinate(curve, axis, 0.0), start, area(v, 0.0), size)
    are_level(coordinate(curve, axis, t), coordinate(curve, axis, 0.0), start, size)
    prove bounds.is_turn(curve, axis, 0.0)
    prove is_no_further(curve, axis, 0.0, t, size) and is_no_further(curve, axis, t, 0.0, size)
    return
  }

  p = scaled(v, largest(v))
  scales(v.a, v.b, v.c, size)
  area_is_between_turns(p, t)
  (before, after) = (turn_before(p, t), turn_after(p, t))
  stops = bounds.stops_along(Velocity.of(curve), axis)
  prove identical(stops[0], p.first_root()) and identical(stops[1], p.second_root())
  prove bounds.is_turn(curve, axis, before) and bounds.is_turn(curve, axis, after)
  follows_the_area(curve, axis, before, t, size)
  follows_the_area(curve, axis, t, before, size)
  follows_the_area(curve, axis, after, t, size)
  follows_the_area(curve, axis, t, after, size)
}

proof fn follows_the_area(curve: Curve, axis: Axis, x: Fraction, y: Fraction, size: F64) {
  spec v = velocity(curve, axis)

  require 1e-20 <= size <= 1e20, fits(curve, axis, size), largest(v) > 1e-14 * size

  spec p = scaled(v, largest(v))
  claim if is_no_higher(p, x, y) { is_no_further(curve, axis, x, y, size) }

  (start, scale) = (curve.start().component(axis), largest(v))
  moves_by_its_velocity(curve, axis, x, size)
  moves_by_its_velocity(curve, axis, y, size)
  scales(v.a, v.b, v.c, size)
  area_scales(v.a, v.b, v.c, x, scale)
  area_scales(v.a, v.b, v.c, y, scale)
  is_placed(coordinate(curve, axis, x), start, area(v, x), area(p, x) * scale, scale, size)
  is_placed(coordinate(curve, axis, y), start, area(v, y), area(p, y) * scale, scale, size)
  order_scales(area(p, x), area(p, y), scale, size)
  order_carries_over(
    coordinate(curve, axis, x),
    coordinate(curve, axis, y),
    start,
    area(p, x) * scale,
    area(p, y) * scale,
    size,
  )
}

spec fn is_moved_by(point: F64, start: F64, v: Quadratic, t: F64, size: F64) -> Bool {
  v.a.abs() <= 25.0 * size
    and v.b.abs() <= 25.0 * size
    and v.c.abs() <= 25.0 * size
    and point.is_near(start + area(v, t), 1e-13 * size)
}

proof fn moves_by_its_velocity(curve: Curve, axis: Axis, t: Fraction, size: F64) {
  require 1e-20 <= size <= 1e20, fits(curve, axis, size)

  spec (point, start) = (coordinate(curve, axis, t), curve.start().component(axis))
  claim is_moved_by(point, start, velocity(curve, axis), t, size)
  claim point.abs() <= 30.0 * size and start.abs() <= size

  weights.coordinate_is_weighted(curve, axis, t, size)
  match curve {
    :line(a, b) => line_moves(a.component(axis), b.component(axis), t, size)
    :quadratic(a, b, c) =>
      quadratic_moves(a.component(axis), b.component(axis), c.component(axis), t, size)
    :cubic(a, b, c, d) => {
      (p, q, r, s) = (a.component(axis), b.component(axis), c.component(axis), d.component(axis))
      cubic_moves(p, q, r, s, t, size)
    }
  }
}

proof fn line_moves(a: F64, b: F64, t: Fraction, size: F64) {
  require 1e-20 <= size <= 1e20, a.abs() <= size, b.abs() <= size

  claim is_moved_by(linear(a, b, t), a, Quadratic { a: 0.0, b: 0.0, c: b - a }, t, size)
}

proof fn quadratic_moves(a: F64, b: F64, c: F64, t: Fraction, size: F64) {
  require 1e-20 <= size <= 1e20, a.abs() <= size, b.abs() <= size, c.abs() <= size

  spec v = Quadratic { a: 0.0, b: ((c - b) - (b - a)) * 2.0, c: (b - a) * 2.0 }
  claim is_moved_by(quadratic(a, b, c, t), a, v, t, size)
}

proof fn cubic_moves(a: F64, b: F64, c: F64, d: F64, t: Fraction, size: F64) {
  require 1e-20 <= size <= 1e20, a.abs() <= size, b.abs() <= size, c.abs() <= size, d.abs() <= size

  spec (first, second) = ((c - b) - (b - a), (d - c) - (c - b))
  spec v = Quadratic { a: (second - first) * 3.0, b: first * 6.0, c: (b - a) * 3.0 }
  claim is_moved_by(cubic(a, b, c, d, t), a, v, t, size)
}

proof fn area_is_negligible(a: F64, b: F64, c: F64, t: Fraction, size: F64) {
  require 1e-20 <= size <= 1e20
  require a.abs() <= 1e-14 * size, b.abs() <= 1e-14 * size, c.abs() <= 1e-14 * size

  claim area(Quadratic { a, b, c }, t).abs() <= 3e-14 * size
}

proof fn hardly_moves(point: F64, start: F64, moved: F64, size: F64) {
  require 1e-20 <= size <= 1e20, point.abs() <= 30.0 * size, start.abs() <= size
  require moved.abs() <= 3e-14 * size, point.is_near(start + moved, 1e-13 * size)

  claim point.is_near(start, 2e-13 * size)
}

proof fn are_level(x: F64, y: F64, start: F64, size: F64) {
  require 1e-20 <= size <= 1e20, x.abs() <= 30.0 * size, y.abs() <= 30.0 * size, start.abs() <= size
  require x.is_near(start, 2e-13 * size), y.is_near(start, 2e-13 * size)

  claim x <= y + 4e-12 * size and y <= x + 4e-12 * size
}

proof fn scales(a: F64, b: F64, c: F64, size: F64) {
  spec v = Quadratic { a, b, c }

  require 1e-20 <= size <= 1e20, largest(v) > 1e-14 * size
  require a.abs() <= 25.0 * size, b.abs() <= 25.0 * size, c.abs() <= 25.0 * size

  claim 1e-35 <= largest(v) <= 1e22 and largest(v) <= 25.0 * size
  claim scaled(v, largest(v)).is_scaled()

  divides(a, largest(v))
  divides(b, largest(v))
  divides(c, largest(v))
}

proof fn divides(x: F64, scale: F64) {
  require 1e-35 <= scale <= 1e22, x.abs() <= scale

  claim (x / scale).abs() <= 1.001 and (x - (x / scale) * scale).abs() <= 1e-15 * scale
  claim if x.abs() == scale { (x / scale).abs() >= 0.99 }
}

proof fn area_scales(a: F64, b: F64, c: F64, t: Fraction, scale: F64) {
  require 1e-35 <= scale <= 1e22, a.abs() <= scale, b.abs() <= scale, c.abs() <= scale

  spec (v, p) = (Quadratic { a, b, c }, scaled(Quadratic { a, b, c }, scale))
  claim area(v, t).is_near(area(p, t) * scale, 1.5e-14 * scale)
  claim area(v, t).abs() <= 2.0 * scale
    and area(p, t).abs() <= 2.0
    and (area(p, t) * scale).abs() <= 2.1 * scale

  // Dividing and multiplying back leaves only a tiny remainder of each coefficient.
  divides(a, scale)
  divides(b, scale)  // So too for b.
  divides(c, scale)  // And for c.
  area_is_linear(a, b, c, p.a, p.b, p.c, t, scale)
  (x, y, z) = (a - p.a * scale, b - p.b * scale, c - p.c * scale)
  area_is_tiny(x, y, z, t, scale)
  remainder_is_lost(area(v, t), area(p, t) * scale, area(Quadratic { a: x, b: y, c: z }, t), scale)
}

proof fn area_is_linear(a: F64, b: F64, c: F64, x: F64, y: F64, z: F64, t: Fraction, scale: F64) {
  require 1e-35 <= scale <= 1e22, a.abs() <= scale, b.abs() <= scale, c.abs() <= scale
  require x.abs() <= 1.001, y.abs() <= 1.001, z.abs() <= 1.001

  spec (v, p) = (Quadratic { a, b, c }, Quadratic { a: x, b: y, c: z })
  spec remainder = Quadratic { a: a - x * scale, b: b - y * scale, c: c - z * scale }
  claim (area(v, t) - area(p, t) * scale).is_near(area(remainder, t), 1e-14 * scale)
  claim area(v, t).abs() <= 2.0 * scale
    and area(p, t).abs() <= 2.0
    and (area(p, t) * scale).abs() <= 2.1 * scale
}

proof fn area_is_tiny(a: F64, b: F64, c: F64, t: Fraction, scale: F64) {
  require 1e-35 <= scale <= 1e22
  require a.abs() <= 1e-15 * scale, b.abs() <= 1e-15 * scale, c.abs() <= 1e-15 * scale

  claim area(Quadratic { a, b, c }, t).abs() <= 3e-15 * scale
}

proof fn remainder_is_lost(x: F64, y: F64, remainder: F64, scale: F64) {
  require 1e-35 <= scale <= 1e22, x.abs() <= 2.0 * scale, y.abs() <= 2.1 * scale
  require remainder.abs() <= 3e-15 * scale, (x - y).is_near(remainder, 1e-14 * scale)

  claim x.is_near(y, 1.5e-14 * scale)
}

proof fn is_placed(point: F64, start: F64, moved: F64, estimate: F64, scale: F64, size: F64) {
  require 1e-20 <= size <= 1e20,
    1e-35 <= scale <= 25.0 * size,
    point.abs() <= 30.0 * size,
    start.abs() <= size
  require moved.abs() <= 2.0 * scale, estimate.abs() <= 2.1 * scale
  require point.is_near(start + moved, 1e-13 * size), moved.is_near(estimate, 1.5e-14 * scale)

  claim point.is_near(start + estimate, 6e-13 * size) and estimate.abs() <= 60.0 * size
}

proof fn order_scales(x: F64, y: F64, scale: F64, size: F64) {
  require 1e-20 <= size <= 1e20, 1e-35 <= scale <= 25.0 * size, x.abs() <= 2.0, y.abs() <= 2.0

  claim if x <= y + 9e-14 { x * scale <= y * scale + 2.5e-12 * size }
}

proof fn order_carries_over(x: F64, y: F64, start: F64, x_moved: F64, y_moved: F64, size: F64) {
  require 1e-20 <= size <= 1e20, x.abs() <= 30.0 * size, y.abs() <= 30.0 * size, start.abs() <= size
  require x_moved.abs() <= 60.0 * size, y_moved.abs() <= 60.0 * size
  require x.is_near(start + x_moved, 6e-13 * size), y.is_near(start + y_moved, 6e-13 * size)

  claim if x_moved <= y_moved + 2.5e-12 * size { x <= y + 4e-12 * size }
}
