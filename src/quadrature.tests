import random
import vectors { vec3 }
import ./curve { Vector }

fn random_vector(edit rng: random.Rng) -> Vector { vec3(rng.normal(), rng.normal(), rng.normal()) }

test "the error rate is a true bound, however close a cusp is" (seed: u64) {
  share = each(1.0, 0.6)
  var rng = random.new(seed)
  for _ in 0..20 {
    // The velocity all but vanishes at t = turn.
    (linear, quadratic) = (random_vector(edit rng), random_vector(edit rng))
    turn = rng.float()
    miss = random_vector(edit rng) * 10.0.pow(-8.0 * rng.float())
    velocity = Velocity { constant: miss - (linear + quadratic * turn) * turn, linear, quadratic }

    low = rng.float()
    width = (1.0 - low) * 10.0.pow(-2.0 * rng.float())
    part = width * share
    finely = List.filled_by(64, i => {
      length(velocity, low + part * F64(i) / 64.0, low + part * F64(i + 1) / 64.0)
    })

    allowed = error_rate(velocity, low, low + width) * part + 1e-14
    expect length(velocity, low, low + part).is_near(finely.sum(), allowed)
  }
}
