// A curve's derivative, which gives its direction, its extremes and its length.
import ./chain { Chain, Position }
import ./curve { Curve, Vector }

// The velocity at t is constant + linear * t + quadratic * t². It's made from the differences
// between control points, so it keeps its precision however far the curve is from the origin.
pub data Velocity { constant: Vector, linear: Vector, quadratic: Vector }

pub fn Velocity.of(curve: Curve) -> Velocity {
  zero = Vector.zero()
  match curve {
    :line(a, b) => Velocity { constant: b - a, linear: zero, quadratic: zero }
    :quadratic(a, b, c) => {
      Velocity { constant: (b - a) * 2.0, linear: ((c - b) - (b - a)) * 2.0, quadratic: zero }
    }
    :cubic(a, b, c, d) => {
      (first, second) = ((c - b) - (b - a), (d - c) - (c - b))
      Velocity { constant: (b - a) * 3.0, linear: first * 6.0, quadratic: (second - first) * 3.0 }
    }
  }
}

pub fn Velocity.is_constant(self) -> Bool {
  @linear == Vector.zero() and @quadratic == Vector.zero()
}

pub fn Velocity.at(self, t: F64) -> Vector { @constant + (@linear + @quadratic * t) * t }
pub fn Velocity.acceleration_at(self, t: F64) -> Vector { @linear + @quadratic * (2.0 * t) }

// A velocity this small, beside its coefficients, may be nothing but rounding.
const negligible_velocity = 1e-14

// A curve can seem to be at a standstill for this much of t, since its speed may fall off as t².
const standstill_width = 1e-6

// Returns the unit tangent, or none if the curve is a single point. Where the curve is at a
// standstill, the first derivative that isn't zero says which way it goes.
fn Velocity.direction_at(self, t: F64) -> Vector? {
  size = @constant.abs().max(@linear.abs()).max(@quadratic.abs()).max_abs_component()
  if size == 0.0 { return none }

  // Scaling these first keeps their squares from underflowing.
  velocity = @at(t).map(x => x / size)
  if velocity.length() > negligible_velocity { return velocity.normalize() }

  acceleration = @acceleration_at(t).map(x => x / size)
  if acceleration.length() > standstill_width {
    is_braking = t > 1.0 - standstill_width
    return (if is_braking { -acceleration } else { acceleration }).normalize()
  }

  @quadratic.map(x => x / size).normalize()
}

// A segment of no length borrows the direction of the next one that has any, or else of the last.
pub fn direction_at(chain: Chain, position: Position) -> Vector? {
  require chain.has(position)

  pause = chain.pause_at(position.segment)
    else return Velocity.of(chain.curves[position.segment]).direction_at(position.t)

  if chain.curves.get(pause.end) is some(next) { return Velocity.of(next).direction_at(0.0) }
  Velocity.of(try chain.curves.get(pause.first - 1)).direction_at(1.0)
}
