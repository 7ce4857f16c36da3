// Put feet, which are p and q of the way along a curve's chord, in place of its inner control
// points. It then runs along the chord from one end to the other, and misses no part of it.
import ../curve { Curve, Fraction }
import ./weights { weights_at }

// How far along the chord the curve has got at u.
pub spec fn progress(piece: Curve, p: F64, q: F64, u: F64) -> F64 {
  weights_at(piece, u).first * p + weights_at(piece, u).second * q + weights_at(piece, u).end
}

// Each point of the curve has a place on the chord.
pub proof fn progress_is_a_share(piece: Curve, p: Fraction, q: Fraction, u: Fraction) {
  claim 0.0 <= progress(piece, p, q, u) <= 1.0 + 2e-14
  claim min(progress(piece, p, q, u), 1.0).is_near(progress(piece, p, q, u), 1e-13)

  weights.weights_are_shares(piece, u)
  sum_is_a_share(
    weights_at(piece, u).first,
    weights_at(piece, u).second,
    weights_at(piece, u).end,
    p,
    q,
  )
}

proof fn sum_is_a_share(v: Fraction, w: Fraction, z: Fraction, p: Fraction, q: Fraction) {
  require v + w + z <= 1.0 + 1e-14

  spec sum = v * p + w * q + z
  claim 0.0 <= sum <= 1.0 + 2e-14
  claim min(sum, 1.0).is_near(sum, 1e-13)
}

// Each place on the chord is reached. This is the intermediate value theorem, on a grid of 2^53.
pub proof fn every_share_is_reached(piece: Curve, p: Fraction, q: Fraction, share: Fraction) {
  claim any u: Fraction { share.is_near(progress(piece, p, q, u), 1e-13) }

  prove identical(on_grid(grid_size), 1.0)
  prove progress(piece, p, q, 1.0) >= share - 1e-15

  is_reached_by(piece, p, q, share, grid_size)
}

const grid_size = 1 << 53

spec fn on_grid(n: Int) -> F64 { F64(n) / 9007199254740992.0 }

proof fn is_reached_by(piece: Curve, p: Fraction, q: Fraction, share: Fraction, n: Int) {
  require 0 <= n <= grid_size, progress(piece, p, q, on_grid(n)) >= share - 1e-15
  decreases n

  claim any u: Fraction { share.is_near(progress(piece, p, q, u), 1e-13) }

  if n == 0 {
    prove identical(on_grid(0), 0.0)
    prove share.is_near(progress(piece, p, q, 0.0), 1e-13)
  } else if progress(piece, p, q, on_grid(n - 1)) >= share - 1e-15 {
    is_reached_by(piece, p, q, share, n - 1)
  } else {
    grid_is_fine(n)
    (t, u) = (on_grid(n - 1), on_grid(n))
    weights.weights_are_shares(piece, t)
    weights.weights_are_shares(piece, u)
    weights.weights_change_slowly(piece, t, u)
    (a, b) = (weights_at(piece, t), weights_at(piece, u))
    small_step(a.first, a.second, a.end, b.first, b.second, b.end, p, q)
    is_caught(progress(piece, p, q, t), progress(piece, p, q, u), share)
  }
}

proof fn grid_is_fine(n: Int) {
  require 0 < n <= grid_size

  claim 0.0 <= on_grid(n - 1) <= 1.0 and 0.0 <= on_grid(n) <= 1.0
  claim on_grid(n - 1).is_near(on_grid(n), 1e-15)
}

proof fn small_step(
  v: Fraction,
  w: Fraction,
  z: Fraction,
  v2: Fraction,
  w2: Fraction,
  z2: Fraction,
  p: Fraction,
  q: Fraction,
) {
  require v.is_near(v2, 3e-14), w.is_near(w2, 3e-14), z.is_near(z2, 3e-14)

  spec (before, after) = (v * p + w * q + z, v2 * p + w2 * q + z2)
  claim before.is_near(after, 9.5e-14) and 0.0 <= before <= 4.0 and 0.0 <= after <= 4.0
}

proof fn is_caught(before: F64, after: F64, share: Fraction) {
  require 0.0 <= before <= 4.0, 0.0 <= after <= 4.0, before.is_near(after, 9.5e-14)
  require not (before >= share - 1e-15), after >= share - 1e-15

  claim share.is_near(after, 1e-13)
}
