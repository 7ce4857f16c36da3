// Why `roots` misses no place where a quadratic changes sign, whatever the rounding.
//
// The quadratic is a t² + b t + c, scaled so that its largest coefficient is 1 or -1.
import ../curve { Fraction }

pub spec data Quadratic { a: F64, b: F64, c: F64 }

pub spec fn Quadratic.at(self, t: F64) -> F64 { @c + (@b + @a * t) * t }

pub spec fn Quadratic.is_small(self) -> Bool {
  @a.abs() <= 1.001 and @b.abs() <= 1.001 and @c.abs() <= 1.001
}

pub spec fn Quadratic.is_scaled(self) -> Bool {
  @is_small() and (@a.abs() >= 0.99 or @b.abs() >= 0.99 or @c.abs() >= 0.99)
}

spec fn Quadratic.discriminant(self) -> F64 { @b * @b - 4.0 * @a * @c }
spec fn Quadratic.spread(self) -> F64 { @discriminant().sqrt().copysign(@b) }
spec fn Quadratic.q(self) -> F64 { -0.5 * (@b + @spread()) }

pub spec fn Quadratic.first_root(self) -> F64 { @q() / @a }
pub spec fn Quadratic.second_root(self) -> F64 { @c / @q() }

// A value that's no further from zero than this may have either sign.
pub const noise = 6e-14

pub spec fn lies_between(root: F64, x: F64, y: F64) -> Bool { x < root < y or y < root < x }

pub proof fn sign_change_has_a_root(p: Quadratic, x: Fraction, y: Fraction) {
  require p.is_scaled()

  claim not (p.at(x) > noise and p.at(y) < -noise)
    or lies_between(p.first_root(), x, y)
    or lies_between(p.second_root(), x, y)

  Quadratic { a, b, c } = p
  if not (p.discriminant() >= 0.0) {
    an_end_is_large(a, b, c)
    keeps_sign_of_a(a, b, c, x)
    keeps_sign_of_a(a, b, c, y)
    keeps_sign_of_c(a, b, c, x)
    keeps_sign_of_c(a, b, c, y)
    return
  }

  (spread, q) = (p.spread(), p.q())
  spread_squares(a, b, c)
  nothing_cancels(b, spread)
  if q.abs() <= 1e-15 and c.abs() <= 4e-15 {
    a_dominates(a, b, c, q, x)
    a_dominates(a, b, c, q, y)
  } else if not (q.abs() > 1e-15 and c.abs() <= 3.0 * q.abs()) {
    c_is_largest(b, c, spread, q)
    a_is_small(a, b, c, spread)
    c_dominates(a, b, c, x)
    c_dominates(a, b, c, y)
  } else {
    q_solves(a, b, c, spread, q.abs())
    second_root_solves(a, b, c, q)
    factors(a, b, c, q, c / q, x)
    factors(a, b, c, q, c / q, y)
    factors_have_signs(p.at(x), a * x - q, x - c / q)
    factors_have_signs(p.at(y), a * y - q, y - c / q)
    first_factor_has_its_root(a, q, x, y)
    first_factor_has_its_root(a, q, y, x)
  }
}

// With no real roots, it has the sign of a and of c throughout, and one of those is large.
proof fn an_end_is_large(a: F64, b: F64, c: F64) {
  require a.abs() <= 1.001, b.abs() <= 1.001, c.abs() <= 1.001, not (b * b - 4.0 * a * c >= 0.0)

  claim b * b - 4.0 * a * c < 0.0
  claim b.abs() < 0.99 or a.abs() >= 0.4 or c.abs() >= 0.4
}

spec fn at(a: F64, b: F64, c: F64, t: F64) -> F64 { Quadratic { a, b, c }.at(t) }

proof fn keeps_sign_of_a(a: F64, b: F64, c: F64, t: Fraction) {
  require a.abs() <= 1.001, b.abs() <= 1.001, c.abs() <= 1.001, b * b - 4.0 * a * c < 0.0

  claim if a >= 0.4 { at(a, b, c, t) >= -noise }
  claim if a <= -0.4 { at(a, b, c, t) <= noise }

  prove (2.0 * a * t + b) * (2.0 * a * t + b) >= 0.0
}

proof fn keeps_sign_of_c(a: F64, b: F64, c: F64, t: Fraction) {
  require a.abs() <= 1.001, b.abs() <= 1.001, c.abs() <= 1.001, b * b - 4.0 * a * c < 0.0

  claim if c >= 0.4 { at(a, b, c, t) >= -noise }
  claim if c <= -0.4 { at(a, b, c, t) <= noise }

  prove (2.0 * c + b * t) * (2.0 * c + b * t) >= 0.0
}

spec fn is_spread(spread: F64, a: F64, b: F64, c: F64) -> Bool {
  (spread * spread).is_near(b * b - 4.0 * a * c, 1e-15 * (spread * spread) + 1e-50)
}

proof fn spread_squares(a: F64, b: F64, c: F64) {
  require a.abs() <= 1.001, b.abs() <= 1.001, c.abs() <= 1.001, b * b - 4.0 * a * c >= 0.0

  spec root = (b * b - 4.0 * a * c).sqrt()
  spec spread = root.copysign(b)
  claim spread.abs() <= 3.0 and is_spread(spread, a, b, c)
  claim (b >= 0.0 and spread >= 0.0) or (b <= 0.0 and spread <= 0.0)

  prove 0.0 <= root <= 3.0
  prove is_spread(root, a, b, c)
  takes_the_sign(root, b)
}

proof fn takes_the_sign(root: F64, b: F64) {
  require 0.0 <= root <= 3.0, b.abs() <= 1.001

  spec signed = root.copysign(b)
  claim (b >= 0.0 and signed == root) or (b <= 0.0 and signed == -root)
  claim signed * signed == root * root
}

// The two terms of q have the same sign, so it's at least half of each.
proof fn nothing_cancels(b: F64, spread: F64) {
  require b.abs() <= 1.001, spread.abs() <= 3.0
  require (b >= 0.0 and spread >= 0.0) or (b <= 0.0 and spread <= 0.0)

  spec q = -0.5 * (b + spread)
  claim q.abs() <= 2.1
    and b.abs() <= 2.001 * q.abs() + 1e-50
    and spread.abs() <= 2.001 * q.abs() + 1e-50
}

proof fn a_dominates(a: F64, b: F64, c: F64, q: F64, t: Fraction) {
  require a.abs() <= 1.001, c.abs() <= 4e-15, q.abs() <= 1e-15, b.abs() <= 2.001 * q.abs() + 1e-50

  claim if a > 0.0 { at(a, b, c, t) >= -noise } else { at(a, b, c, t) <= noise }

  prove b.abs() <= 4e-15
}

proof fn c_is_largest(b: F64, c: F64, spread: F64, q: F64) {
  require c.abs() <= 1.001, q.abs() <= 2.1
  require b.abs() <= 2.001 * q.abs() + 1e-50, spread.abs() <= 2.001 * q.abs() + 1e-50
  require if q.abs() <= 1e-15 { c.abs() > 4e-15 } else { c.abs() > 3.0 * q.abs() }

  claim c.abs() >= 2e-15 and b.abs() <= 0.67 * c.abs() and spread.abs() <= 0.67 * c.abs()
}

proof fn a_is_small(a: F64, b: F64, c: F64, spread: F64) {
  require a.abs() <= 1.001, 2e-15 <= c.abs() <= 1.001, is_spread(spread, a, b, c)
  require b.abs() <= 0.67 * c.abs(), spread.abs() <= 0.67 * c.abs()

  claim a.abs() <= 0.3 * c.abs()

  large_factor_shows(a, c)
}

proof fn large_factor_shows(a: F64, c: F64) {
  require a.abs() <= 1.001, 2e-15 <= c.abs() <= 1.001

  claim (4.0 * a * c).abs() <= 5.0
  claim a.abs() <= 0.3 * c.abs() or (4.0 * a * c).abs() > c.abs() * c.abs()
}

proof fn c_dominates(a: F64, b: F64, c: F64, t: Fraction) {
  require 2e-15 <= c.abs() <= 1.001, b.abs() <= 0.67 * c.abs(), a.abs() <= 0.3 * c.abs()

  claim if c > 0.0 { at(a, b, c, t) >= 0.0 } else { at(a, b, c, t) <= 0.0 }
}

proof fn q_solves(a: F64, b: F64, c: F64, spread: F64, size: F64) {
  require 1e-15 <= size <= 2.1, a.abs() <= 1.001, b.abs() <= 2.1 * size, c.abs() <= 3.0 * size
  require spread.abs() <= 2.1 * size, is_spread(spread, a, b, c)

  spec q = -0.5 * (b + spread)
  claim (q * q + b * q + a * c).abs() <= 2e-14 * size
}

proof fn second_root_solves(a: F64, b: F64, c: F64, q: F64) {
  require 1e-15 <= q.abs() <= 2.1, a.abs() <= 1.001, b.abs() <= 1.001, c.abs() <= 3.0 * q.abs()
  require (q * q + b * q + a * c).abs() <= 2e-14 * q.abs()

  claim (c / q).abs() <= 3.01 and (q * (c / q)).is_near(c, 3e-15)
  claim (q + b + a * (c / q)).abs() <= 3e-14
}

proof fn factors(a: F64, b: F64, c: F64, q: F64, root: F64, t: Fraction) {
  require a.abs() <= 1.001, b.abs() <= 1.001, c.abs() <= 1.001, q.abs() <= 2.1, root.abs() <= 3.01
  require (q + b + a * root).abs() <= 3e-14, (q * root).is_near(c, 3e-15)

  claim at(a, b, c, t).is_near((a * t - q) * (t - root), 5e-14)
  claim at(a, b, c, t).abs() <= 4.0 and (a * t - q).abs() <= 3.2 and (t - root).abs() <= 4.1
  claim if t - root > 0.0 { t > root }
  claim if t - root < 0.0 { t < root }
}

proof fn factors_have_signs(value: F64, f: F64, g: F64) {
  require value.abs() <= 4.0, f.abs() <= 3.2, g.abs() <= 4.1, value.is_near(f * g, 5e-14)

  claim if value > noise { (f >= 1e-15 and g > 0.0) or (f <= -1e-15 and g < 0.0) }
  claim if value < -noise { (f >= 1e-15 and g < 0.0) or (f <= -1e-15 and g > 0.0) }
}

proof fn first_factor_has_its_root(a: F64, q: F64, x: Fraction, y: Fraction) {
  require a.abs() <= 1.001, q.abs() <= 2.1

  claim if a * x - q >= 1e-15 and a * y - q <= -1e-15 { lies_between(q / a, x, y) } by {
    prove a.abs() >= 1e-16
    cases a > 0.0
  }
}
