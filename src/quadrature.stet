// The length of a stretch of one curve, and a limit on how wrong it can be.
import ./velocity { Velocity }

// The 8-point Gauss-Legendre rule on -1 to 1, as (node, weight). Each node has a mirror image.
const rule = [
  (0.1834346424956498, 0.362683783378362),
  (0.525532409916329, 0.31370664587788727),
  (0.7966664774136267, 0.22238103445337448),
  (0.9602898564975363, 0.10122853629037626),
]

// Integrates the speed from t = low to t = high.
pub fn length(velocity: Velocity, low: F64, high: F64) -> F64 {
  // The rule's weights would add rounding to a line's length.
  if velocity.is_constant() { return velocity.constant.length() * (high - low) }

  (middle, half) = ((low + high) / 2.0, (high - low) / 2.0)
  var sum = 0.0
  for (node, weight) in rule {
    (before, after) = (velocity.at(middle - half * node), velocity.at(middle + half * node))
    sum += weight * (before.length() + after.length())
  }

  sum * half
}

// The most that `length` can be wrong by for each unit of t, on this stretch or on any part of it.
//
// The usual test, that two estimates agree, can be fooled near a cusp. This is a true bound.
pub fn error_rate(velocity: Velocity, low: F64, high: F64) -> F64 {
  // With u running from -1 to 1 over the stretch, the velocity is a quadratic in u. These are the
  // sizes of its three coefficients.
  (middle, half) = ((low + high) / 2.0, (high - low) / 2.0)
  speed = velocity.at(middle).length()
  slope = velocity.acceleration_at(middle).length() * half
  bend = velocity.quadratic.length() * half * half

  // The estimate and the truth both lie between zero and the top speed. That's what settles the
  // last sliver around a cusp, where the curve is barely moving.
  top_speed = speed + slope + bend

  // For complex u within this radius, the velocity changes by at most 0.7 * speed. That's less than
  // speed / √2, so the speed is analytic there, and no more than 1.7 * speed.
  radius = 1.4 * speed / (slope + (slope * slope + 2.8 * bend * speed).sqrt())
  if not (radius >= 1.25) { return top_speed }

  // That disk holds the Bernstein ellipse of size rho, which is at least 2. The bound then follows
  // from Trefethen, "Approximation Theory and Approximation Practice", theorem 19.3.
  rho = radius + (radius * radius - 1.0).sqrt()
  5.0 * speed / rho.powi(16)
}
