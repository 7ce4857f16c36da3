import random

// This is t + t², with noise that's always the same for the same t.
fn noisy_length(t: F64, noise: F64) -> F64 {
  var rng = random.new(t.bits())
  t + t * t + noise * (rng.float() - 0.5)
}

test "a larger goal never gives a smaller t, however much the lengths dip" (seed: u64) {
  var rng = random.new(seed)
  (noise, step) = (0.1.powi(rng.between(0, 16)), 0.1.powi(rng.between(3, 16)))
  whole = Bracket { low: Mark { t: 0, length: 0 }, high: Mark { t: 1, length: 2 } }
  first = 0.1 + 1.5 * rng.float()
  goals = List.filled_by(50, i => first + step * F64(i))
  answers = goals.map(goal => solve(whole, goal, 2, 1e-15, t => noisy_length(t, noise)))
  expect answers.is_sorted()
  for i, t in answers { expect (t + t * t).is_near(goals[i], noise + 2e-15) }
}

test "a smooth length is only worked out a few times" {
  whole = Bracket { low: Mark { t: 0, length: 0 }, high: Mark { t: 1, length: 2 } }
  var calls = 0
  for i in 1..=1000 {
    _ = solve(whole, F64(i) / 500.0, 2, 1e-15, t => {
      calls += 1
      t + t * t
    })
  }

  expect calls <= 12 * 1000
}
