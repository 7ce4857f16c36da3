// The algebra of squared distances that chords.stet needs, on plain numbers.
//
// The prover only combines about three inequalities at a time, and needs a range for each number,
// so the steps are small. The constants near 1e-47 allow for underflow.
import ../textbook { leeway }

pub spec fn square(x: F64) -> F64 { x * x }

// The square of the gap on one axis, given the squares of the control points' lifts on that axis.
pub spec fn is_gap_small(gap: F64, first: F64, second: F64, noise: F64) -> Bool {
  0.0 <= gap <= 1e47
    and 0.0 <= first <= 1e45
    and 0.0 <= second <= 1e45
    and gap <= 0.481 * (first + second) + 6.32 * noise + 1e-46
}

pub proof fn offset_is_short(x: F64, y: F64, v: F64, w: F64) {
  require x.abs() <= 1e22, y.abs() <= 1e22, 0.0 <= v <= 0.445, 0.0 <= w <= 0.445

  claim square(v * x + w * y) <= 0.4 * (square(x) + square(y)) + 1e-47
  claim 0.0 <= square(x) <= 1e45 and 0.0 <= square(y) <= 1e45

  squares_add_up(square(v * x + w * y), square(v * x), square(w * y), square(x), square(y))
}

proof fn squares_add_up(sum: F64, a: F64, b: F64, x: F64, y: F64) {
  require 0.0 <= sum <= 1e45, 0.0 <= x <= 1e45, 0.0 <= y <= 1e45
  require 0.0 <= a <= 0.199 * x + 1e-50,
    0.0 <= b <= 0.199 * y + 1e-50,
    sum <= 2.001 * (a + b) + 1e-48

  claim sum <= 0.4 * (x + y) + 1e-47
}

pub proof fn gap_is_small(gap: F64, aside: F64, first: F64, second: F64, size: F64) {
  require 1e-20 <= size <= 2e20,
    gap.abs() <= 1e23,
    aside.abs() <= 1e22,
    0.0 <= first <= 1e45,
    0.0 <= second <= 1e45
  require gap.is_near(aside, 1.1e-12 * size), square(aside) <= 0.4 * (first + second) + 1e-47

  claim is_gap_small(square(gap), first, second, square(1.1e-12 * size))

  square_of_near(gap, aside, 1.1e-12 * size)
}

proof fn square_of_near(x: F64, y: F64, error: F64) {
  require 1e-40 <= error <= 1e20, x.abs() <= 1e23, y.abs() <= 1e22, x.is_near(y, error)

  claim square(x) <= 1.2 * square(y) + 6.31 * square(error) + 1e-47

  squares_are_ordered(x, 1.0001 * (y.abs() + error))
  square_of_uneven_sum(y.abs(), error)
}

proof fn squares_are_ordered(x: F64, limit: F64) {
  require x.abs() <= limit <= 1e24

  claim square(x) <= square(limit)
}

proof fn square_of_uneven_sum(x: F64, y: F64) {
  require 0.0 <= x <= 1e23, 0.0 <= y <= 1e23

  claim square(1.0001 * (x + y)) <= 1.2 * square(x) + 6.3 * square(y) + 1e-48

  product_is_below_squares(0.44 * x, 2.28 * y)
}

proof fn product_is_below_squares(x: F64, y: F64) {
  require x.abs() <= 1e24, y.abs() <= 1e24

  claim x * y <= 0.501 * (x * x + y * y) + 1e-50
}

// In these three, every argument is a square, or a sum of them.
pub proof fn lifts_add_up(x1: F64, y1: F64, z1: F64, x2: F64, y2: F64, z2: F64, tolerance: F64) {
  require 0.0 <= x1 <= 1e45, 0.0 <= y1 <= 1e45, 0.0 <= z1 <= 1e45
  require 0.0 <= x2 <= 1e45, 0.0 <= y2 <= 1e45, 0.0 <= z2 <= 1e45
  require x1 + y1 + z1 <= tolerance, x2 + y2 + z2 <= tolerance, tolerance <= 1e41

  claim (x1 + x2) + (y1 + y2) + (z1 + z2) <= 2.001 * tolerance + 1e-47
  claim 0.0 <= x1 + x2 <= 1e46 and 0.0 <= y1 + y2 <= 1e46 and 0.0 <= z1 + z2 <= 1e46
}

pub proof fn gaps_add_up(
  x: F64,
  y: F64,
  z: F64,
  x_lifts: F64,
  y_lifts: F64,
  z_lifts: F64,
  noise: F64,
) {
  require 0.0 <= x <= 1e47, 0.0 <= y <= 1e47, 0.0 <= z <= 1e47, 0.0 <= noise <= 1e20
  require 0.0 <= x_lifts <= 1e46, 0.0 <= y_lifts <= 1e46, 0.0 <= z_lifts <= 1e46
  require x <= 0.481 * x_lifts + 6.32 * noise + 1e-46
  require y <= 0.481 * y_lifts + 6.32 * noise + 1e-46
  require z <= 0.481 * z_lifts + 6.32 * noise + 1e-46

  claim x + y + z <= 0.482 * (x_lifts + y_lifts + z_lifts) + 18.98 * noise + 1e-45
  claim 0.0 <= x + y + z <= 1e48 and 0.0 <= x_lifts + y_lifts + z_lifts <= 1e47
}

pub proof fn totals_compose(gaps: F64, lifts: F64, tolerance: F64, noise: F64) {
  require 0.0 <= gaps <= 1e48, 0.0 <= lifts <= 1e47, 0.0 <= tolerance <= 1e41, 0.0 <= noise <= 1e20
  require gaps <= 0.482 * lifts + 18.98 * noise + 1e-45, lifts <= 2.001 * tolerance + 1e-47

  claim gaps <= 0.97 * tolerance + 19.0 * noise + 1e-44
}

pub proof fn leeway_is_enough(tolerance: F64, size: F64) {
  require 1e-20 <= tolerance <= 1e20, 1e-20 <= size <= 1e20

  claim 0.97 * square(tolerance) + 19.0 * square(1.1e-12 * (1.01 * size)) + 1e-44
    <= square(leeway(tolerance, size))
}
