import random
import vectors { vec3 }
import ./curve { Vector }

fn random_vector(edit rng: random.Rng) -> Vector { vec3(rng.normal(), rng.normal(), rng.normal()) }

test "the error rate is a true bound, however close a cusp is" (seed: u64) {
  share = each(1.0, 0.6)
  var rng = random.new(seed)
  for _ in 0..20 {
    // The velocity all but vanishes at t = turn.
    (linear, quadratic) = (random_vector(edit rng), random_vector(edit rng))
    turn = rng.float()
    miss = random_vector(edit rng) * 10.0.pow(-8.0 * rng.float())
    velocity = Velocity { constant: miss - (linear + quadratic * turn) * turn, linear, quadratic }

    low = rng.float()
    width = (1.0 - low) * 10.0.pow(-2.0 * rng.float())
    part = width * share
    finely = List.filled_by(64, i => {
      length(velocity, low + part * F64(i) / 64.0, low + part * F64(i + 1) / 64.0)
    })

    allowed = error_rate(velocity, low, low + width) * part + 1e-14
    expect length(velocity, low, low + part).is_near(finely.sum(), allowed)
  }
}

// The bound is loose, so one that shrank too fast would only be untrue below what rounding can
// show.
test "the error rate falls no faster than an 8-point rule's error can" {
  velocity = Velocity {
    constant: vec3(1.0, 0.0, 0.0),
    linear: vec3(0.0, 1.0, 0.0),
    quadratic: Vector.zero(),
  }

  width = each(1e-2, 1e-3)
  fall = error_rate(velocity, 0.0, width) / error_rate(velocity, 0.0, width / 2.0)
  expect fall.log2().is_near(16.0, 0.01)
}
