import random
import vectors { vec2, vec3 }

fn cubic(points: [(F64, F64)], unit: F64 = 1.0, offset: F64 = 0.0) -> Curve {
  [a, b, c, d] = points.map(((x, y)) => vec3(x * unit + offset, y * unit + offset, 0.0))
    else panic("a cubic has four points")
  :cubic(a, b, c, d)
}

// Whether each piece starts and ends going up or down. The curve is drawn exactly, and with
// rounding.
fn ups_and_downs(points: [(F64, F64)], low: F64 = 0.0, high: F64 = 1.0) -> List<(F64, F64)> {
  (unit, offset) = each((1.0, 0.0), (0.1, 0.7), (1.3, -1e5), (1e-200, 0.0), (1e99, 0.0))
  between_standstills(cubic(points, unit, offset), low, high)
    .map(piece => (piece.start_direction().y.sign(), piece.end_direction().y.sign()))
}

test "a curve is cut at each cusp" {
  expect ups_and_downs([(0.0, 0.0), (3.0, 3.0), (0.0, 3.0), (3.0, 0.0)])
    == [(1.0, 1.0), (-1.0, -1.0)]
}

test "a straight curve can turn back twice" {
  expect ups_and_downs([(0.0, 0.0), (3.0, 6.0), (-2.0, -4.0), (1.0, 2.0)])
    == [(1.0, 1.0), (-1.0, -1.0), (1.0, 1.0)]
}

test "a curve that only stops goes on the same way" {
  expect ups_and_downs([(0.0, 0.0), (1.0, 2.0), (-1.0, -2.0), (3.0, 6.0)])
    == [(1.0, 1.0), (1.0, 1.0)]
}

test "a standstill at an end isn't a cut" {
  expect ups_and_downs([(0.0, 0.0), (1.0, 2.0), (1.0, 2.0), (1.0, 2.0)]) == [(1.0, 1.0)]
}

test "a stretch that starts at a cusp leaves it" {
  expect ups_and_downs([(0.0, 0.0), (3.0, 3.0), (0.0, 3.0), (3.0, 0.0)], 0.5) == [(-1.0, -1.0)]
}

test "a straight curve is simple, however uneven its speed" {
  curve = cubic([(0.0, 0.0), (0.0, 0.0), (0.3, 0.4), (30.0, 40.0)])
  expect between_standstills(curve, 0, 1) is [piece] and piece.is_simple(1.0, 1e-9)
}

// These are the hardest curves: ones with a cusp or a stop, that are then nudged by any amount.
test "halving reaches the finest tolerance, with halvings to spare" (seed: u64) {
  var rng = random.new(seed)
  for _ in 0..40 {
    // The velocity is (t - first) times either (t - second) along a line, or a moving vector.
    first = if rng.below(2) == 0 { F64(rng.between(0, 4)) / 4.0 } else { rng.float() }
    second = if rng.below(2) == 0 { first } else { rng.float() }
    along = vec2(rng.float() - 0.5, rng.float() - 0.5)
    aside = along.perpendicular() * F64(rng.below(2)) * 0.1.powi(rng.between(0, 16))
    blossom = [(0.0, 0.0), (0.0, 1.0), (1.0, 1.0)].map(((s, t)) => {
      along * ((s - first) * (t - second) + (t - first) * (s - second))
        + aside * (s + t - 2.0 * first)
    })

    var points: List<(F64, F64)> = [(0.0, 0.0)], at = Vector2.zero()
    for step in blossom {
      nudge = vec2(rng.float() - 0.5, rng.float() - 0.5) * 0.1.powi(rng.between(8, 18))
      at += step + nudge
      points.push((at.x, at.y))
    }

    curve = cubic(points, 1.0, F64(rng.below(2)) * 10.0.powi(rng.between(0, 12)))
    for whole in between_standstills(curve, 0, 1) {
      // This follows the half that turns more.
      var piece = whole, halvings = 0
      while not piece.is_simple(1.0, 1e-9) {
        (before, after) = piece.halves()
        piece = if turning(before) > turning(after) { before } else { after }
        halvings += 1
        expect halvings <= max_halvings - 20
      }
    }
  }
}

fn turning(piece: Piece) -> F64 {
  middle = piece.hodograph.middle.normalize() else piece.start_direction()
  (middle - piece.start_direction()).length() + (piece.end_direction() - middle).length()
}
